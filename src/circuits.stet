// Lists the circuits of two or three hauls that are worth driving.
//
// There are millions to try in a large week, so this works on tables of numbers, with an order's
// position standing for its haul and distances in tenths of a kilometre.
import ./old_planner { Route }
import ./tours { MeasuredTour, Region, Tour }

// One load from each of these orders in turn, which runs `saving` less empty than separate trips.
pub data Circuit { orders: List<Size>, saving: Int }

// Returns a circuit for each set of loads that runs empty less together than split up in any way.
// So a third load isn't added to a pair if it's as well off on a trip of its own. An order may be
// in a circuit more than once, and a circuit's loads are in their best sequence.
pub fn list(region: Region, best_trips: [MeasuredTour]) -> List<Circuit> {
  tables = Tables.new(region)
  orders = region.week.orders
  alone = best_trips.map(trip => trip.empty.units)
  var circuits = List<Circuit>()

  // What each two loads save together, which may be nothing. It's none if they don't fit in a tour.
  var pair_savings = List.filled(orders.size, List<Int?>.filled(orders.size, none))
  for a in 0..orders.size {
    for b in a..orders.size {
      if a == b and orders[a].loads < 2 { continue }
      (sequence, empty) = tables.best_sequence([[a, b], [b, a]], Int.max_value()) else continue
      saving = max(alone[a] + alone[b] - empty, 0)
      pair_savings[a][b] = saving
      if saving > 0 { circuits.push(Circuit { orders: copy sequence[..], saving }) }
    }
  }

  // Three loads only fit in a tour if each two of them do.
  for a in 0..orders.size {
    for b in a..orders.size {
      saving_ab = pair_savings[a][b] else continue
      for c in b..orders.size {
        saving_ac = pair_savings[a][c] else continue
        saving_bc = pair_savings[b][c] else continue
        if a == c and orders[a].loads < 3 { continue }

        separate = alone[a] + alone[b] + alone[c]
        best_split = separate - max(saving_ab, max(saving_ac, saving_bc))
        sequences: [[Size; 3]; 6] = [
          [a, b, c],
          [a, c, b],
          [b, a, c],
          [b, c, a],
          [c, a, b],
          [c, b, a],
        ]
        (sequence, empty) = tables.best_sequence(sequences, best_split) else continue
        circuits.push(Circuit { orders: copy sequence[..], saving: separate - empty })
      }
    }
  }

  circuits
}

type Tables {
  shift_minutes: Int,
  haul_minutes: List<Int>,          // loading, driving to the mill and unloading
  links: List<List<Route?>>,        // from one order's mill to another's forest
  trucks: List<List<YardRoutes?>>,  // for each yard's each trailer, the orders that it can haul
}

// The ways between a yard and the two ends of a haul.
type YardRoutes { to_forest: Route, from_mill: Route }

fn Tables.new(region: Region) -> Tables {
  week = region.week
  haul_minutes = week.orders.map(order => {
    route = region.route(order.forest, order.mill) else panic("every order has a trip")
    week.loading_minutes + route.minutes + week.unloading_minutes
  })

  links = week.orders.map(from => week.orders.map(to => region.route(from.mill, to.forest)))
  trucks = week.yards.flat_map(yard => yard.trailers.map(trailer => {
    week.orders.map(order => yard_routes(region, Tour {
      yard: yard.name,
      trailer,
      hauls: [order.haul()],
    }))
  }))

  Tables { shift_minutes: week.shift_minutes, haul_minutes, links, trucks }
}

fn yard_routes(region: Region, trip: Tour) -> YardRoutes? {
  if not tours.is_suitable(region.week, trip) { return none }
  YardRoutes {
    to_forest: try region.route(trip.yard, trip.hauls[0].forest),
    from_mill: try region.route(trip.hauls[0].mill, trip.yard),
  }
}

// Returns the sequence that runs empty least, and how far, if a truck can do it in under `to_beat`.
fn Tables.best_sequence<n>(self, sequences: [[Size; n]], to_beat: Int) -> ([Size; n], Int)? {
  var best: ([Size; n], Int)? = none, least = to_beat
  for sequence in sequences {
    least = @least_empty(sequence, least) else continue
    best = (sequence, least)
  }

  best
}

fn Tables.least_empty(self, sequence: [Size], to_beat: Int) -> Int? {
  first = sequence[0]
  last = sequence[sequence.size - 1]
  var minutes = @haul_minutes[first], empty = 0
  for at in 1..sequence.size {
    link = try @links[sequence[at - 1]][sequence[at]]
    minutes += link.minutes + @haul_minutes[sequence[at]]
    empty += link.km.units
  }

  if minutes > @shift_minutes or empty >= to_beat { return none }

  var least = to_beat
  for truck in @trucks {
    out = truck[first]?.to_forest else continue
    home = truck[last]?.from_mill else continue
    if minutes + out.minutes + home.minutes > @shift_minutes { continue }
    if sequence.all(order => truck[order] is not none) {
      least = min(least, empty + out.km.units + home.km.units)
    }
  }

  if least < to_beat { least } else { none }
}
