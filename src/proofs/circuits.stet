// What the tables of circuits.stet hold, and why a search of them finds every tour.
part of circuits

spec fn is_route(region: Region, route: Drive, from: Str, to: Str) -> Bool {
  route.minutes == road_times.minutes(region.times.routes, from, to)
    and route.km.units == distance(region.times.routes, from, to)
}

spec fn are_haul_minutes(region: Region, haul_minutes: [Int]) -> Bool {
  haul_minutes.size == region.week.orders.size and every at, order in region.week.orders {
    haul_minutes[at]
      == region.week.loading_minutes
        + road_times.minutes(region.times.routes, order.forest, order.mill)
        + region.week.unloading_minutes
  }
}

spec fn are_links(region: Region, links: [List<Drive?>]) -> Bool {
  orders = region.week.orders
  links.size == orders.size and every from, row in links {
    row.size == orders.size and every to, link in row {
      if is_joined(region.times.routes, orders[from].mill, orders[to].forest) {
        link is some(route) and is_route(region, route, orders[from].mill, orders[to].forest)
      }
    }
  }
}

spec fn are_trucks(region: Region, trucks: [List<YardRoutes?>]) -> Bool {
  opaque
  every yard in region.week.yards {
    every trailer in yard.trailers {
      any truck in trucks { is_truck(region, truck, yard.name, trailer) }
    }
  }
}

spec fn is_truck(region: Region, truck: [YardRoutes?], yard: Name, trailer: Name) -> Bool {
  truck.size == region.week.orders.size and every at, order in region.week.orders {
    if is_drivable(region, Tour { yard, trailer, hauls: [order.haul()] }) {
      truck[at] is some(routes)
        and is_route(region, routes.to_forest, yard, order.forest)
        and is_route(region, routes.from_mill, order.mill, yard)
    }
  }
}

// These are the minutes and the empty distance from the first forest until `done` loads are in.
spec fn has_reached(region: Region, tour: Tour, done: Int, minutes: Int, empty: Int) -> Bool {
  first = tour.hauls.first() else return false
  minutes_after(region, tour, done)
      == road_times.minutes(region.times.routes, tour.yard, first.forest) + minutes
    and empty_after(region.times, tour, done)
      == distance(region.times.routes, tour.yard, first.forest) + empty
}

// The truck can haul these orders in `minutes`, and the drives from its yard and back add `added`.
spec fn drives(
  region: Region,
  truck: [YardRoutes?],
  sequence: [Size],
  minutes: Int,
  added: Int,
) -> Bool {
  sequence.size > 0
    and (every order in sequence { order < truck.size and truck[order] is not none })
    and truck[sequence[0]] is some(first)
    and truck[sequence[sequence.size - 1]] is some(last)
    and minutes + first.to_forest.minutes + last.from_mill.minutes <= region.week.shift_minutes
    and first.to_forest.km.units + last.from_mill.km.units == added
}

proof fn finish_tour(tables: Tables, tour: Tour, sequence: [Size], minutes: Int, empty: Int) {
  require is_tour_of(tables.region, tour, sequence)
  require has_reached(tables.region, tour, sequence.size, minutes, empty)
  claim minutes <= tables.region.week.shift_minutes
    and empty <= empty_distance(tables.region.times, tour)
  claim any truck in tables.trucks {
    drives(
      tables.region,
      truck,
      sequence,
      minutes,
      empty_distance(tables.region.times, tour) - empty,
    )
  }

  region = tables.region
  prove any truck in tables.trucks { is_truck(region, truck, tour.yard, tour.trailer) }
  prove every order in sequence {
    is_drivable(region, Tour { ..tour, hauls: [region.week.orders[order].haul()] })
  } by {
    if sequence.find(order) is some(at) { tours.drivable_alone(region, tour, at) }
  }
}

// The tour takes these loads in some sequence, and the orders have that many.
spec fn takes(region: Region, tour: Tour, loads: [Size]) -> Bool {
  opaque
  has_loads(region, loads) and any sequence: List<Size> {
    is_permutation(sequence, loads) and is_tour_of(region, tour, sequence)
  }
}

spec fn has_no_tour(region: Region, loads: [Size]) -> Bool {
  every tour: Tour { not takes(region, tour, loads) }
}

// No tour of these loads saves more than a circuit does.
spec fn is_covered(tables: Tables, circuits: [Circuit], loads: [Size]) -> Bool {
  every tour: Tour {
    if takes(tables.region, tour, loads) {
      is_matched(circuits, loads, saving_of(tables.region, tables.trips, loads, tour))
    }
  }
}

spec fn keeps_all(before: [Circuit], after: [Circuit]) -> Bool {
  every circuit in before { after.has(circuit) }
}

spec fn is_pair_saving(
  tables: Tables,
  circuits: [Circuit],
  a: Size,
  b: Size,
  saving: Int?,
) -> Bool {
  most = saving else return has_no_tour(tables.region, [a, b])
  is_matched(circuits, [a, b], most) and every tour: Tour {
    if takes(tables.region, tour, [a, b]) {
      saving_of(tables.region, tables.trips, [a, b], tour) <= most
    }
  }
}

spec fn are_pair_savings(tables: Tables, circuits: [Circuit], savings: [List<Int?>]) -> Bool {
  has_pairs_before(tables, circuits, savings, tables.trips.size, 0)
}

// The search has been through the pairs that come before `next_a` and `next_b`.
spec fn has_pairs_before(
  tables: Tables,
  circuits: [Circuit],
  savings: [List<Int?>],
  next_a: Int,
  next_b: Int,
) -> Bool {
  size = tables.trips.size
  savings.size == size and (every row in savings { row.size == size }) and every a in 0..size {
    every b in a..size {
      if a < next_a or (a == next_a and b < next_b) {
        is_pair_saving(tables, circuits, a, b, savings[a][b])
      }
    }
  }
}

spec fn has_triple(tables: Tables, circuits: [Circuit], a: Size, b: Size, c: Size) -> Bool {
  is_covered(tables, circuits, [a, b, c])
}

spec fn has_triples_before(tables: Tables, circuits: [Circuit], next_a: Int, next_b: Int) -> Bool {
  size = tables.trips.size
  every a in 0..size {
    every b in a..size {
      every c in b..size {
        if a < next_a or (a == next_a and b < next_b) { has_triple(tables, circuits, a, b, c) }
      }
    }
  }
}

proof fn pair_sequences(region: Region, a: Size, b: Size) {
  claim every tour: Tour {
    if takes(region, tour, [a, b]) {
      (is_tour_of(region, tour, [a, b]) or is_tour_of(region, tour, [b, a]))
        and empty_distance(region.times, tour) < Int.max_value()
    }
  }
}

proof fn triple_sequences(region: Region, a: Size, b: Size, c: Size) {
  claim every tour: Tour {
    if takes(region, tour, [a, b, c]) {
      is_tour_of(region, tour, [a, b, c])
        or is_tour_of(region, tour, [a, c, b])
        or is_tour_of(region, tour, [b, a, c])
        or is_tour_of(region, tour, [b, c, a])
        or is_tour_of(region, tour, [c, a, b])
        or is_tour_of(region, tour, [c, b, a])
    }
  }
}

proof fn pairs_fit(region: Region, a: Size, b: Size, c: Size) {
  claim if has_no_tour(region, [a, b])
      or has_no_tour(region, [a, c])
      or has_no_tour(region, [b, c]) {
    has_no_tour(region, [a, b, c])
  }

  prove every tour: Tour {
    if takes(region, tour, [a, b, c]) {
      not has_no_tour(region, [a, b])
        and not has_no_tour(region, [a, c])
        and not has_no_tour(region, [b, c])
    }
  } by {
    takes_fewer(region, tour, [a, b, c], 2, [a, b])
    takes_fewer(region, tour, [a, b, c], 1, [a, c])
    takes_fewer(region, tour, [a, b, c], 0, [b, c])
  }
}

proof fn takes_fewer(region: Region, tour: Tour, loads: [Size], dropped: Int, fewer: [Size]) {
  require takes(region, tour, loads)
    and 0 <= dropped < loads.size
    and fewer == loads.without(dropped)
  claim not has_no_tour(region, fewer)

  prove every sequence: List<Size> {
    if is_permutation(sequence, loads) and is_tour_of(region, tour, sequence) {
      not has_no_tour(region, fewer)
    }
  } by {
    if sequence.find(loads[dropped]) is some(at) {
      shorter = Tour { ..tour, hauls: tour.hauls.without(at) }
      tours.drivable_without(region, tour, at, shorter)
      prove is_permutation(sequence.without(at), fewer)
      prove takes(region, shorter, fewer)
    }
  }
}

// The search only tries sorted sets of loads, and that covers them in any sequence.
proof fn in_any_sequence(tables: Tables, circuits: [Circuit], savings: [List<Int?>]) {
  require are_pair_savings(tables, circuits, savings)
  require has_triples_before(tables, circuits, tables.trips.size, 0)
  claim every loads: List<Size> {
    every tour: Tour {
      if 2 <= loads.size <= 3
          and has_loads(tables.region, loads)
          and is_tour_of(tables.region, tour, loads) {
        is_matched(circuits, loads, saving_of(tables.region, tables.trips, loads, tour))
      }
    }
  } by {
    if loads.size == 2 {
      a = min(loads[0], loads[1])
      b = max(loads[0], loads[1])
      prove is_pair_saving(tables, circuits, a, b, savings[a][b])
      prove is_permutation(loads, [a, b])
      reordered(tables, circuits, tour, loads, [a, b])
    } else {
      a = min(loads[0], min(loads[1], loads[2]))
      b = max(min(loads[0], loads[1]), min(max(loads[0], loads[1]), loads[2]))
      c = max(loads[0], max(loads[1], loads[2]))
      prove has_triple(tables, circuits, a, b, c)
      prove loads == [loads[0], loads[1], loads[2]]
      prove is_permutation(loads, [a, b, c])
      reordered(tables, circuits, tour, loads, [a, b, c])
    }
  }
}

proof fn reordered(
  tables: Tables,
  circuits: [Circuit],
  tour: Tour,
  loads: List<Size>,
  sorted: [Size],
) {
  require has_loads(tables.region, loads) and is_tour_of(tables.region, tour, loads)
  require is_permutation(loads, sorted) and is_covered(tables, circuits, sorted)
  claim is_matched(circuits, loads, saving_of(tables.region, tables.trips, loads, tour))

  prove takes(tables.region, tour, sorted)
}
