// A week's tours. Only this module can make a Plan, so every plan that's printed keeps the rules.
import ./old_planner { Truck }
import ./sequencing { is_circuit_of }
import ./tours {
  MeasuredTour, Region, Tour, empty_distance, is_drivable, is_from_best_yard, own_trips_distance,
  takes_in_turn, trip_distance,
}
import ./trips { are_best_trips, is_best_trip, is_measured_trip, is_trip_for }
import ./week { Haul, Km, Name, Order, Yard }

// A tour that's driven `times` times in the week, and runs `empty` each time.
pub data Run { tour: Tour, times: Size, empty: Km }

pub type Plan { pub readonly region: read Region, pub readonly runs: List<Run> }
  // Every mill receives exactly its ordered loads of each kind of wood, in all and from each
  // forest.
  claim every delivery: Delivery {
    received(@runs, delivery) == ordered(@region.week.orders, delivery)
  }

  claim every run in @runs { is_sound(@region, run) }

// A tour has a suitable trailer, is home within the shift, and only combines loads if that saves.
spec fn is_sound(region: Region, run: Run) -> Bool {
  1 <= run.tour.hauls.size <= 3
    and is_drivable(region, run.tour)
    and run.empty.units == empty_distance(region.times, run.tour)
    and (run.tour.hauls.size == 1 or beats_separate_trips(region, run.tour))
}

// The tour runs empty less than any separate trips for its loads would, from whichever yards. With
// trucks, a nearer yard may be full, so it only has to beat those from its own.
spec fn beats_separate_trips(region: Region, tour: Tour) -> Bool {
  if region.week.days is none {
    beats_any_trips(region, tour)
  } else {
    empty_distance(region.times, tour) < own_trips_distance(region.times, tour)
  }
}

spec fn beats_any_trips(region: Region, tour: Tour) -> Bool {
  every separate: List<Tour> {
    if are_trips_for(region, separate, tour.hauls) {
      empty_distance(region.times, tour) < separate.sum(trip => empty_distance(region.times, trip))
    }
  }
}

spec fn are_trips_for(region: Region, separate: [Tour], hauls: [Haul]) -> Bool {
  separate.size == hauls.size
    and every at, trip in separate { is_trip_for(region, trip, hauls[at]) }
}

// A mill and a kind of wood, from one forest, or from any if that's none.
pub data Delivery { mill: Name, wood: Name, forest: Name? }

spec fn is_part_of(haul: Haul, delivery: Delivery) -> Bool {
  haul.mill == delivery.mill
    and haul.wood == delivery.wood
    and (delivery.forest is none or delivery.forest == haul.forest)
}

pub spec fn received(runs: [Run], delivery: Delivery) -> Int {
  runs.sum(run => run.times * run.tour.hauls.count(haul => is_part_of(haul, delivery)))
}

pub spec fn ordered(orders: [Order], delivery: Delivery) -> Int {
  orders.sum(order => if asks_for(order, delivery) { Int(order.loads) } else { 0 })
}

// This reads the order itself, so that a slip in `Order.haul` can't be in the claim too.
spec fn asks_for(order: Order, delivery: Delivery) -> Bool {
  order.mill == delivery.mill
    and order.wood == delivery.wood
    and (delivery.forest is none or delivery.forest == order.forest)
}

pub spec fn total_empty(runs: [Run]) -> Int { runs.sum(run => run.times * run.empty.units) }

// How far the orders' loads run empty if each goes on its order's trip.
pub spec fn total_empty_uncombined(trips: [MeasuredTour], orders: [Order]) -> Int {
  range_list(0, min(trips.size, orders.size)).sum(at => orders[at].loads * trips[at].empty.units)
}

spec fn are_same_hauls(left: [Order], orders: [Order]) -> Bool {
  left.size == orders.size and every at, order in left { order.haul() == orders[at].haul() }
}

// All of each order's loads go one at a time on that order's truck.
pub spec fn is_out_and_back(plan: Plan, trucks: [Truck]) -> Bool {
  orders = plan.region.week.orders
  trucks.size == orders.size and every at, order in orders {
    order.loads == 0 or any run in plan.runs {
      run.times == order.loads
        and run.tour.hauls == [order.haul()]
        and run.tour.yard == trucks[at].yard
        and run.tour.trailer == trucks[at].trailer
    }
  }
}

pub data WrongOldPlan {}

// Sends each order's loads out and back on the truck that the old module gave it.
pub fn Plan.out_and_back(region: Region, trucks: [Truck]) -> Plan {
  from region
  claim if succeeds {
    identical(result.region, region) and is_out_and_back(result, trucks)
  }

  claim every best: List<MeasuredTour> {
    if succeeds and are_best_trips(region, best) {
      total_empty(result.runs) >= total_empty_uncombined(best, region.week.orders)
    }
  }

  if trucks.size != region.week.orders.size { fail WrongOldPlan {} }
  var trips = List<MeasuredTour>()
  for at, truck in trucks {
    haul = region.week.orders[at].haul()
    tour = Tour { yard: truck.yard, trailer: truck.trailer, hauls: [haul] }
    empty = region.empty_if_drivable(tour) else fail WrongOldPlan {}
    trips.push(MeasuredTour { tour, empty })
  }

  prove every best: List<MeasuredTour> {
    if are_best_trips(region, best) {
      every at, trip in trips { best[at].empty.units <= trip.empty.units }
    }
  }

  Plan { region, runs: separate_runs(region, trips, region.week.orders) }
}

// Says to chain one load of each of these orders, given by their positions, `times` times over.
pub data Pick { orders: List<Size>, times: Size }

// Drives the picked circuits, and sends each load that's left on its best separate trip. Whatever
// chose the picks needs no proof, since one that would break a rule is a panic here.
pub fn Plan.combining(region: Region, best_trips: [MeasuredTour], picks: [Pick]) -> Plan {
  from region
  proved require are_best_trips(region, best_trips)
  claim identical(result.region, region)
  claim total_empty(result.runs) <= total_empty_uncombined(best_trips, region.week.orders)
  claim every run in result.runs { is_from_best_yard(region, run.tour) }

  var runs = List<Run>(), left = copy region.week.orders
  for pick in picks {
    invariant every run in runs {
      is_sound(region, run) and is_from_best_yard(region, run.tour)
    }

    invariant every delivery: Delivery {
      received(runs, delivery) + ordered(left, delivery) == ordered(region.week.orders, delivery)
    }

    invariant total_empty(runs) + total_empty_uncombined(best_trips, left)
      <= total_empty_uncombined(best_trips, region.week.orders)

    (orders, best) = sequencing.best_circuit(region, pick.orders)
    driven = Pick { orders, times: pick.times }
    run = circuit_run(region, best_trips, driven, best)
    deduct(edit left, driven, run.tour)
    runs.push(run)
  }

  Plan { region, runs: runs + separate_runs(region, best_trips, left) }
}

// Says to drive a pick of one to three loads from the yard at this position.
pub data Assignment { yard: Size, pick: Pick }

// Drives just these tours, which have to carry all the loads. As above, one that would break a rule
// is a panic here.
pub fn Plan.assigning(region: Region, assignments: [Assignment]) -> Plan {
  from region
  require region.week.days is not none
  claim identical(result.region, region)

  var runs = List<Run>(), left = copy region.week.orders
  for assignment in assignments {
    invariant every delivery: Delivery {
      received(runs, delivery) + ordered(left, delivery) == ordered(region.week.orders, delivery)
    }

    run = assigned_run(region, region.week.yards[assignment.yard], assignment.pick)
    deduct(edit left, assignment.pick, run.tour)
    runs.push(run)
  }

  if left.any(order => order.loads > 0) { panic("the picks carry fewer loads than were ordered") }
  Plan { region, runs }
}

fn assigned_run(region: Region, yard: Yard, pick: Pick) -> Run {
  proved require region.week.days is not none
  claim is_sound(region, result) and result.times == pick.times
  claim takes_in_turn(result.tour, region.week.orders, pick.orders)

  if not (1 <= pick.orders.size <= 3) { panic("a tour takes one to three loads") }
  found = region.tour_from(yard, pick.orders.map(order => region.week.orders[order].haul()))
    else panic("the yard can't drive a tour that it was given")
  if pick.orders.size > 1 and found.empty >= region.empty_on_own_trips(found.tour) {
    panic("a circuit that was picked saves nothing")
  }

  Run { tour: found.tour, times: pick.times, empty: found.empty }
}

fn deduct(edit left: List<Order>, pick: Pick, tour: Tour) {
  proved require takes_in_turn(tour, left, pick.orders)
  claim are_same_hauls(left, old left)
  claim every trips: List<MeasuredTour> {
    if trips.size == left.size {
      total_empty_uncombined(trips, left)
          + pick.times * pick.orders.sum(order => trips[order].empty.units)
        == total_empty_uncombined(trips, old left)
    }
  }

  claim every delivery: Delivery {
    ordered(left, delivery) + pick.times * tour.hauls.count(haul => is_part_of(haul, delivery))
      == ordered(old left, delivery)
  }

  for order in pick.orders {
    if left[order].loads < pick.times { panic("the picks carry more loads than were ordered") }
    spec before = left
    left[order].loads -= pick.times
    prove every trips: List<MeasuredTour> {
      if trips.size == left.size {
        total_empty_uncombined(trips, left) + pick.times * trips[order].empty.units
          == total_empty_uncombined(trips, before)
      }
    } by {
      one_order_changed(trips, before, left, order)
    }
  }
}

proof fn one_order_changed(trips: [MeasuredTour], before: [Order], after: [Order], changed: Int) {
  require 0 <= changed < before.size and after.size == before.size
  require every at, order in after { at == changed or order.loads == before[at].loads }
  claim if trips.size == before.size {
    total_empty_uncombined(trips, before) - total_empty_uncombined(trips, after)
      == (before[changed].loads - after[changed].loads) * trips[changed].empty.units
  }

  if trips.size == before.size {
    sum_differs_at(
      range_list(0, trips.size),
      changed,
      at => before[at].loads * trips[at].empty.units,
      at => after[at].loads * trips[at].empty.units,
    )
  }
}

// Sends every load of each order on that order's trip.
fn separate_runs(region: Region, trips: [MeasuredTour], orders: [Order]) -> List<Run> {
  proved require trips.size == orders.size
  proved require every at, trip in trips { is_measured_trip(region, trip, orders[at].haul()) }
  claim every run in result { is_sound(region, run) and run.tour.hauls.size == 1 }
  claim every delivery: Delivery { received(result, delivery) == ordered(orders, delivery) }
  claim every run in result {
    any trip in trips { run.tour == trip.tour }
  }

  claim total_empty(result) == total_empty_uncombined(trips, orders)
  claim every at, order in orders {
    order.loads == 0
      or any run in result { run.tour == trips[at].tour and run.times == order.loads }
  }

  var runs = List<Run>()
  for at, order in orders {
    invariant every delivery: Delivery {
      received(runs, delivery) == ordered(orders[..at], delivery)
    }

    if order.loads == 0 { continue }
    runs.push(Run { tour: trips[at].tour, times: order.loads, empty: trips[at].empty })
  }

  runs
}

fn circuit_run(region: Region, best_trips: [MeasuredTour], pick: Pick, best: MeasuredTour) -> Run {
  proved require are_best_trips(region, best_trips) and is_circuit_of(region, pick.orders, best)
  claim is_sound(region, result) and result.tour == best.tour and result.times == pick.times
  claim result.empty.units < pick.orders.sum(order => best_trips[order].empty.units)

  if best.empty >= pick.orders.sum(order => best_trips[order].empty) {
    panic("a circuit that was picked saves nothing")
  }

  proof beats_best_trips(region, best.tour, pick.orders.map(order => best_trips[order]))
  Run { tour: best.tour, times: pick.times, empty: best.empty }
}

// A tour that beats its loads' best trips beats any others. Those include its own yard's, since
// each of its loads could go alone on the same truck.
proof fn beats_best_trips(region: Region, tour: Tour, best: [MeasuredTour]) {
  require is_drivable(region, tour) and 2 <= tour.hauls.size <= 3 and best.size == tour.hauls.size
  require every at, trip in best { is_best_trip(region, trip, tour.hauls[at]) }
  require empty_distance(region.times, tour) < best.sum(trip => trip.empty.units)
  claim beats_separate_trips(region, tour)

  prove beats_any_trips(region, tour)
  prove every at, haul in tour.hauls {
    best[at].empty.units <= trip_distance(region.times, tour.yard, haul)
  } by {
    tours.drivable_alone(region, tour, at)
    prove empty_distance(region.times, Tour { ..tour, hauls: [haul] })
      == trip_distance(region.times, tour.yard, haul)
  }
}

pub fn Plan.empty(self) -> Km {
  claim result.units == total_empty(@runs)

  @runs.sum(run => run.empty * run.times)
}
