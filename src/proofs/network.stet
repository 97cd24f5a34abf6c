// Why a search of each place's neighbors finds just the places that can be reached.
part of network

spec fn lists_neighbors(neighbors: Map<Text, List<Text>>, roads: [Road]) -> Bool {
  every a: Text {
    every b: Text {
      (neighbors.has(a) and neighbors[a].has(b)) == are_neighbors(roads, a, b)
    }
  }
}

// No journey leads out of a set of places that has all of their neighbors.
proof fn stays_within(roads: [Road], found: Set<Text>, places: [Text], from: Text, to: Text) {
  require leads(roads, places, from, to) and found.has(from)
  require every a: Text {
    every b: Text {
      if found.has(a) and are_neighbors(roads, a, b) { found.has(b) }
    }
  }

  claim found.has(to)

  if places.size > 1 {
    stays_within(roads, found, places[..places.size - 1], from, places[places.size - 2])
  }
}

// If each place that was found is next to an earlier one, they can all be reached from the start.
proof fn leads_back(roads: [Road], start: Text, found: [Text], at: Int) {
  require 0 <= at < found.size
  require every later, place in found {
    place == start or found[..later].any(earlier => are_neighbors(roads, earlier, place))
  }

  claim is_reachable(roads, start, found[at])
  decreases at

  if found[..at].find_where(earlier => are_neighbors(roads, earlier, found[at])) is some(before) {
    leads_back(roads, start, found, before)
    prove every journey: Journey {
      if leads(roads, journey.places, start, found[before]) {
        is_reachable(roads, start, found[at])
      }
    } by {
      reaches(roads, Journey { places: journey.places + [found[at]] }, start, found[at])
    }
  } else {
    reaches(roads, Journey { places: [start] }, start, start)
  }
}

proof fn reaches(roads: [Road], journey: Journey, from: Text, to: Text) {
  require leads(roads, journey.places, from, to)
  claim is_reachable(roads, from, to)
}
