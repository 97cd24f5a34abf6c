// Lemmas about plans.
part of plan

spec fn are_same_hauls(left: [Order], orders: [Order]) -> Bool {
  left.size == orders.size and every at, order in left { order.haul() == orders[at].haul() }
}

proof fn one_order_changed(trips: [MeasuredTour], before: [Order], after: [Order], changed: Int) {
  require 0 <= changed < before.size and after.size == before.size
  require every at, order in after { at == changed or order.loads == before[at].loads }
  claim if trips.size == before.size {
    total_empty_uncombined(trips, before) - total_empty_uncombined(trips, after)
      == (before[changed].loads - after[changed].loads) * trips[changed].empty.units
  }

  if trips.size == before.size {
    sum_differs_at(
      range_list(0, trips.size),
      changed,
      at => before[at].loads * trips[at].empty.units,
      at => after[at].loads * trips[at].empty.units,
    )
  }
}

// A tour that beats its loads' best trips beats any others. Those include its own yard's, since
// each of its loads could go alone on the same truck.
proof fn beats_best_trips(region: Region, tour: Tour, best: [MeasuredTour]) {
  require is_drivable(region, tour) and 2 <= tour.hauls.size <= 3 and best.size == tour.hauls.size
  require every at, trip in best { is_best_trip(region, trip, tour.hauls[at]) }
  require empty_distance(region.times, tour) < best.sum(trip => trip.empty.units)
  claim beats_separate_trips(region, tour)

  prove beats_any_trips(region, tour)
  prove every at, haul in tour.hauls {
    best[at].empty.units <= trip_distance(region.times, tour.yard, haul)
  } by {
    tours.drivable_alone(region, tour, at)
    prove empty_distance(region.times, Tour { ..tour, hauls: [haul] })
      == trip_distance(region.times, tour.yard, haul)
  }
}
