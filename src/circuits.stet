// Lists the circuits of two or three hauls that are worth driving.
//
// There are millions to try in a large week, so this works on tables of numbers, with an order's
// position standing for its haul and distances in tenths of a kilometre.
part proofs/circuits

import ./road_times { RouteLength, distance, is_joined }
import ./sequencing
import ./tours {
  MeasuredTour, Region, Tour, empty_after, empty_distance, is_drivable, minutes_after,
  takes_in_turn,
}
import ./trips { are_best_trips }
import ./week { Name }

// One load from each of these orders in turn, which runs `saving` less empty than separate trips.
pub data Circuit { orders: List<Size>, saving: Int }

// A truck can drive this tour, which takes a load of each of these orders in turn.
spec fn is_tour_of(region: Region, tour: Tour, sequence: [Size]) -> Bool {
  takes_in_turn(tour, region.week.orders, sequence) and is_drivable(region, tour)
}

// None of the orders is asked for more loads than it has.
spec fn has_loads(region: Region, loads: [Size]) -> Bool {
  every order in loads {
    order < region.week.orders.size and loads.count_of(order) <= region.week.orders[order].loads
  }
}

// What a tour of these loads saves over their trips.
spec fn saving_of(region: Region, trips: [MeasuredTour], loads: [Size], tour: Tour) -> Int {
  loads.sum(order => trips.get(order)?.empty.units else 0) - empty_distance(region.times, tour)
}

// There's nothing to save, or a circuit of two or more of these loads saves at least as much.
spec fn is_matched(circuits: [Circuit], loads: [Size], saving: Int) -> Bool {
  saving <= 0 or any circuit in circuits {
    circuit.orders.size >= 2 and is_among(circuit.orders, loads) and circuit.saving >= saving
  }
}

spec fn is_among(some_loads: [Size], loads: [Size]) -> Bool {
  every order in some_loads { some_loads.count_of(order) <= loads.count_of(order) }
}

// Returns a circuit for each set of loads that runs empty less together than split up in any way.
// So a third load isn't added to a pair if it's as well off on a trip of its own. An order may be
// in a circuit more than once, and a circuit's loads are in their best sequence.
pub fn list(region: Region, best_trips: [MeasuredTour]) -> List<Circuit> {
  proved require are_best_trips(region, best_trips)

  // No useful circuit is missed.
  claim every loads: List<Size> {
    every tour: Tour {
      if 2 <= loads.size <= 3 and has_loads(region, loads) and is_tour_of(region, tour, loads) {
        is_matched(result, loads, saving_of(region, best_trips, loads, tour))
      }
    }
  }

  tables = Tables.new(region, best_trips)
  var circuits = List<Circuit>()
  pair_savings = tables.add_pairs(edit circuits)
  for a in 0..best_trips.size {
    invariant are_pair_savings(tables, circuits, pair_savings)
    invariant has_triples_before(tables, circuits, a, a)

    for b in a..best_trips.size {
      invariant are_pair_savings(tables, circuits, pair_savings)
      invariant has_triples_before(tables, circuits, a, b)

      tables.add_triples(edit circuits, pair_savings, a, b)
    }
  }

  proof in_any_sequence(tables, circuits, pair_savings)
  circuits
}

// Returns what each two loads save together, which may be nothing. It's none if they don't fit in a
// tour.
fn Tables.add_pairs(self, edit circuits: List<Circuit>) -> List<List<Int?>> {
  claim are_pair_savings(self, circuits, result)

  var savings = List.filled(@trips.size, List<Int?>.filled(@trips.size, none))
  for a in 0..@trips.size {
    for b in a..@trips.size {
      invariant has_pairs_before(self, circuits, savings, a, b)

      savings[a][b] = @add_pair(edit circuits, a, b)
    }
  }

  savings
}

fn Tables.add_pair(self, edit circuits: List<Circuit>, a: Size, b: Size) -> Int? {
  proved require a <= b < @trips.size
  claim is_pair_saving(self, circuits, a, b, result) and keeps_all(old circuits, circuits)

  if a == b and @region.week.orders[a].loads < 2 { return none }
  proof pair_sequences(@region, a, b)
  (sequence, empty) = try @best_sequence(sequencing.of_two(a, b), Int.max_value())
  saving = max(@alone(a) + @alone(b) - empty, 0)
  if saving > 0 { circuits.push(Circuit { orders: copy sequence[..], saving }) }
  saving
}

// Adds the circuits that take a load of `a`, one of `b`, and one of `b` or a later order.
fn Tables.add_triples(
  self,
  edit circuits: List<Circuit>,
  pair_savings: [List<Int?>],
  a: Size,
  b: Size,
) {
  proved require a <= b < @trips.size and are_pair_savings(self, circuits, pair_savings)
  claim every c in b..@trips.size { has_triple(self, circuits, a, b, c) }
  claim keeps_all(old circuits, circuits)

  // Three loads only fit in a tour if each two of them do.
  prove every c in b..@trips.size {
    if pair_savings[a][b] is none or pair_savings[a][c] is none or pair_savings[b][c] is none {
      has_no_tour(@region, [a, b, c])
    }
  } by {
    pairs_fit(@region, a, b, c)
  }

  saving_ab = pair_savings[a][b] else return
  for c in b..@trips.size {
    invariant every done in b..c { has_triple(self, circuits, a, b, done) }

    saving_ac = pair_savings[a][c] else continue
    saving_bc = pair_savings[b][c] else continue
    @add_triple(edit circuits, a, b, c, max(saving_ab, max(saving_ac, saving_bc)))
  }
}

// Adds a circuit of three loads if it saves more than the best two of them, which save `to_beat`.
fn Tables.add_triple(self, edit circuits: List<Circuit>, a: Size, b: Size, c: Size, to_beat: Int) {
  proved require a <= b <= c < @trips.size and is_matched(circuits, [a, b, c], to_beat)
  claim has_triple(self, circuits, a, b, c) and keeps_all(old circuits, circuits)

  if a == c and @region.week.orders[a].loads < 3 { return }
  separate = @alone(a) + @alone(b) + @alone(c)
  sequences = sequencing.of_three(a, b, c)
  proof triple_sequences(@region, a, b, c)
  (sequence, empty) = @best_sequence(sequences, separate - to_beat) else return
  circuits.push(Circuit { orders: copy sequence[..], saving: separate - empty })
}

type Tables {
  region: read Region,
  trips: [MeasuredTour],
  shift_minutes: Int,
  haul_minutes: List<Int>,          // loading, driving to the mill and unloading
  links: List<List<Drive?>>,        // from one order's mill to another's forest
  trucks: List<List<YardRoutes?>>,  // for each yard's each trailer, the orders that it can haul
}
  claim @trips.size == @region.week.orders.size and @shift_minutes == @region.week.shift_minutes
  claim are_haul_minutes(@region, @haul_minutes) and are_links(@region, @links)
  claim are_trucks(@region, @trucks)

// A route that has been checked. Its narrow types keep the tables small and their sums unguarded.
type Drive { minutes: u32, km: RouteLength }

// The ways between a yard and the two ends of a haul.
type YardRoutes { to_forest: Drive, from_mill: Drive }

fn Tables.new(region: Region, trips: [MeasuredTour]) -> Tables {
  from region, trips
  proved require trips.size == region.week.orders.size
  claim identical(result.region, region) and identical(result.trips, trips)

  week = region.week
  haul_minutes = week.orders.map(order => {
    route = region.route(order.forest, order.mill) else panic("every order has a trip")
    week.loading_minutes + route.minutes + week.unloading_minutes
  })

  links = week.orders.map(from => week.orders.map(to => drive(region, from.mill, to.forest)))
  trucks = week.yards.flat_map(yard => yard.trailers.map(trailer => {
    week.orders.map(order => yard_routes(region, Tour {
      yard: yard.name,
      trailer,
      hauls: [order.haul()],
    }))
  }))

  Tables { region, trips, shift_minutes: week.shift_minutes, haul_minutes, links, trucks }
}

fn drive(region: Region, from: Str, to: Str) -> Drive? {
  region.route(from, to).map(route => Drive { minutes: u32(route.minutes), km: route.km })
}

fn yard_routes(region: Region, trip: Tour) -> YardRoutes? {
  if not tours.is_suitable(region.week, trip) { return none }
  YardRoutes {
    to_forest: try drive(region, trip.yard, trip.hauls[0].forest),
    from_mill: try drive(region, trip.hauls[0].mill, trip.yard),
  }
}

// How far a load of this order runs empty on a trip of its own.
fn Tables.alone(self, order: Size) -> Int { @trips[order].empty.units }

// Returns the sequence that runs empty least, and how far, if a truck can do it in under `to_beat`.
fn Tables.best_sequence<n>(self, sequences: [[Size; n]], to_beat: Int) -> ([Size; n], Int)? {
  claim if result is some((sequence, _)) { sequences.has(sequence) }
  claim every sequence in sequences {
    every tour: Tour {
      if is_tour_of(@region, tour, sequence) and empty_distance(@region.times, tour) < to_beat {
        result is some((_, empty)) and empty <= empty_distance(@region.times, tour)
      }
    }
  }

  var best: ([Size; n], Int)? = none, least = to_beat
  for sequence in sequences {
    invariant match best {
      some((found, empty)) => sequences.has(found) and empty == least and least < to_beat
      none => least == to_beat
    }

    least = @least_empty(sequence, least) else continue
    best = (sequence, least)
  }

  best
}

fn Tables.least_empty(self, sequence: [Size], to_beat: Int) -> Int? {
  claim if result is some(empty) { empty < to_beat }
  claim every tour: Tour {
    if is_tour_of(@region, tour, sequence) and empty_distance(@region.times, tour) < to_beat {
      result is some(empty) and empty <= empty_distance(@region.times, tour)
    }
  }

  first = sequence[0]
  last = sequence[sequence.size - 1]
  var minutes = @haul_minutes[first], empty = 0
  for at in 1..sequence.size {
    invariant every tour: Tour {
      if is_tour_of(@region, tour, sequence) { has_reached(@region, tour, at, minutes, empty) }
    }

    link = try @links[sequence[at - 1]][sequence[at]]
    minutes += link.minutes + @haul_minutes[sequence[at]]
    empty += link.km.units
  }

  prove every tour: Tour {
    if is_tour_of(@region, tour, sequence) {
      minutes <= @shift_minutes
        and empty <= empty_distance(@region.times, tour)
        and any truck in @trucks {
          drives(@region, truck, sequence, minutes, empty_distance(@region.times, tour) - empty)
        }
    }
  } by {
    finish_tour(self, tour, sequence, minutes, empty)
  }

  if minutes > @shift_minutes or empty >= to_beat { return none }

  var least = to_beat
  for at, truck in @trucks {
    invariant every tour: Tour {
      every tried in @trucks[..at] {
        if drives(@region, tried, sequence, minutes, empty_distance(@region.times, tour) - empty) {
          least <= empty_distance(@region.times, tour)
        }
      }
    }

    out = truck[first]?.to_forest else continue
    home = truck[last]?.from_mill else continue
    if minutes + out.minutes + home.minutes > @shift_minutes { continue }
    if sequence.all(order => truck[order] is not none) {
      least = min(least, empty + out.km.units + home.km.units)
    }
  }

  if least < to_beat { least } else { none }
}
