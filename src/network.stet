// Works out which places the week's roads join, so that Python's routes can be held to that.
part proofs/network

import graph
import ./week { Road }

// A truck can get from one place to the other by road, however long that takes.
pub spec fn is_reachable(roads: [Road], from: Str, to: Str) -> Bool {
  opaque
  any journey: Journey { leads(roads, journey.places, from, to) }
}

// A proof can't extend a plain List, which has a limit on its size.
spec data Journey { places: List<Text> }

spec fn leads(roads: [Road], places: [Text], from: Str, to: Str) -> Bool {
  places.size > 0
    and places[0] == from
    and places[places.size - 1] == to
    and every at in 1..places.size { are_neighbors(roads, places[at - 1], places[at]) }
}

spec fn are_neighbors(roads: [Road], a: Str, b: Str) -> Bool {
  any road in roads {
    (road.from == a and road.to == b) or (road.from == b and road.to == a)
  }
}

pub type Network { pub readonly roads: [Road], neighbors: Map<Text, List<Text>> }
  claim lists_neighbors(@neighbors, @roads)

pub fn Network.new(roads: [Road]) -> Network {
  from roads
  claim result.roads == roads

  var neighbors = Map<Text, List<Text>>()
  for at, road in roads {
    invariant lists_neighbors(neighbors, roads[..at])

    neighbors.get_or_insert(road.from, []).push(road.to)
    neighbors.get_or_insert(road.to, []).push(road.from)
  }

  Network { roads, neighbors }
}

pub fn Network.reachable_from(self, start: Text) -> Set<Text> {
  claim every place: Text { result.has(place) == is_reachable(@roads, start, place) }

  reached = graph.reachable([start], place => @neighbors_of(place))
  prove every journey: Journey {
    every end: Text {
      if leads(@roads, journey.places, start, end) { reached.has(end) }
    }
  } by {
    stays_within(@roads, reached, journey.places, start, end)
  }

  prove every at in 0..reached.size { is_reachable(@roads, start, reached.keys()[at]) } by {
    leads_back(@roads, start, reached.keys(), at)
  }

  reached
}

fn Network.neighbors_of(self, place: Text) -> List<Text> {
  claim every other: Text { result.has(other) == are_neighbors(@roads, place, other) }

  @neighbors.get(place) else []
}
