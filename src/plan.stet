// A week's tours, and the rules that they keep. Only this module can make a Plan, so every plan
// that's printed keeps them. The three ways to make one are in plan/.
part plan/out_and_back, plan/combining, plan/assigning, plan/loads, proofs/plan

import ./old_planner { Truck }
import ./sequencing { is_circuit_of }
import ./tours {
  MeasuredTour, Region, Tour, empty_distance, is_drivable, is_from_best_yard, own_trips_distance,
  takes_in_turn, trip_distance,
}
import ./trips { are_best_trips, is_best_trip, is_measured_trip, is_trip_for }
import ./week { Haul, Km, Name, Order, Yard }

// A tour that's driven `times` times in the week, and runs `empty` each time.
pub data Run { tour: Tour, times: Size, empty: Km }

pub type Plan { pub readonly region: read Region, pub readonly runs: List<Run> }
  // Every mill receives exactly its ordered loads of each kind of wood, in all and from each
  // forest.
  claim every delivery: Delivery {
    received(@runs, delivery) == ordered(@region.week.orders, delivery)
  }

  claim every run in @runs { is_sound(@region, run) }

// A tour has a suitable trailer, is home within the shift, and only combines loads if that saves.
spec fn is_sound(region: Region, run: Run) -> Bool {
  1 <= run.tour.hauls.size <= 3
    and is_drivable(region, run.tour)
    and run.empty.units == empty_distance(region.times, run.tour)
    and (run.tour.hauls.size == 1 or beats_separate_trips(region, run.tour))
}

// The tour runs empty less than any separate trips for its loads would, from whichever yards. With
// trucks, a nearer yard may be full, so it only has to beat those from its own.
spec fn beats_separate_trips(region: Region, tour: Tour) -> Bool {
  if region.week.days is none {
    beats_any_trips(region, tour)
  } else {
    empty_distance(region.times, tour) < own_trips_distance(region.times, tour)
  }
}

spec fn beats_any_trips(region: Region, tour: Tour) -> Bool {
  every separate: List<Tour> {
    if are_trips_for(region, separate, tour.hauls) {
      empty_distance(region.times, tour) < separate.sum(trip => empty_distance(region.times, trip))
    }
  }
}

spec fn are_trips_for(region: Region, separate: [Tour], hauls: [Haul]) -> Bool {
  separate.size == hauls.size
    and every at, trip in separate { is_trip_for(region, trip, hauls[at]) }
}

// A mill and a kind of wood, from one forest, or from any if that's none.
pub data Delivery { mill: Name, wood: Name, forest: Name? }

spec fn is_part_of(haul: Haul, delivery: Delivery) -> Bool {
  haul.mill == delivery.mill
    and haul.wood == delivery.wood
    and (delivery.forest is none or delivery.forest == haul.forest)
}

pub spec fn received(runs: [Run], delivery: Delivery) -> Int {
  runs.sum(run => run.times * run.tour.hauls.count(haul => is_part_of(haul, delivery)))
}

pub spec fn ordered(orders: [Order], delivery: Delivery) -> Int {
  orders.sum(order => if asks_for(order, delivery) { Int(order.loads) } else { 0 })
}

// This reads the order itself, so that a slip in `Order.haul` can't be in the claim too.
spec fn asks_for(order: Order, delivery: Delivery) -> Bool {
  order.mill == delivery.mill
    and order.wood == delivery.wood
    and (delivery.forest is none or delivery.forest == order.forest)
}

pub spec fn total_empty(runs: [Run]) -> Int { runs.sum(run => run.times * run.empty.units) }

// How far the orders' loads run empty if each goes on its order's trip.
pub spec fn total_empty_uncombined(trips: [MeasuredTour], orders: [Order]) -> Int {
  range_list(0, min(trips.size, orders.size)).sum(at => orders[at].loads * trips[at].empty.units)
}

pub fn Plan.empty(self) -> Km {
  claim result.units == total_empty(@runs)

  @runs.sum(run => run.empty * run.times)
}
