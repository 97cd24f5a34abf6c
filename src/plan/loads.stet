// Keeps count of the orders' loads as a plan's tours take them.
part of plan

// Says to chain one load of each of these orders, given by their positions, `times` times over.
pub data Pick { orders: List<Size>, times: Size }

// Takes a pick's loads off the orders that are left.
fn deduct(edit left: List<Order>, pick: Pick, tour: Tour) {
  proved require takes_in_turn(tour, left, pick.orders)
  claim are_same_hauls(left, old left)
  claim every trips: List<MeasuredTour> {
    if trips.size == left.size {
      total_empty_uncombined(trips, left)
          + pick.times * pick.orders.sum(order => trips[order].empty.units)
        == total_empty_uncombined(trips, old left)
    }
  }

  claim every delivery: Delivery {
    ordered(left, delivery) + pick.times * tour.hauls.count(haul => is_part_of(haul, delivery))
      == ordered(old left, delivery)
  }

  for order in pick.orders {
    if left[order].loads < pick.times { panic("the picks carry more loads than were ordered") }
    spec before = left
    left[order].loads -= pick.times
    prove every trips: List<MeasuredTour> {
      if trips.size == left.size {
        total_empty_uncombined(trips, left) + pick.times * trips[order].empty.units
          == total_empty_uncombined(trips, before)
      }
    } by {
      one_order_changed(trips, before, left, order)
    }
  }
}

// Sends every load of each order on that order's trip.
fn separate_runs(region: Region, trips: [MeasuredTour], orders: [Order]) -> List<Run> {
  proved require trips.size == orders.size
  proved require every at, trip in trips { is_measured_trip(region, trip, orders[at].haul()) }
  claim every run in result { is_sound(region, run) and run.tour.hauls.size == 1 }
  claim every delivery: Delivery { received(result, delivery) == ordered(orders, delivery) }
  claim every run in result {
    any trip in trips { run.tour == trip.tour }
  }

  claim total_empty(result) == total_empty_uncombined(trips, orders)
  claim every at, order in orders {
    order.loads == 0
      or any run in result { run.tour == trips[at].tour and run.times == order.loads }
  }

  var runs = List<Run>()
  for at, order in orders {
    invariant every delivery: Delivery {
      received(runs, delivery) == ordered(orders[..at], delivery)
    }

    if order.loads == 0 { continue }
    runs.push(Run { tour: trips[at].tour, times: order.loads, empty: trips[at].empty })
  }

  runs
}
