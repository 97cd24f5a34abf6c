// Makes the old plan, from the Python module's choice of trucks.
part of plan

// All of each order's loads go one at a time on that order's truck.
pub spec fn is_out_and_back(plan: Plan, trucks: [Truck]) -> Bool {
  orders = plan.region.week.orders
  trucks.size == orders.size and every at, order in orders {
    order.loads == 0 or any run in plan.runs {
      run.times == order.loads
        and run.tour.hauls == [order.haul()]
        and run.tour.yard == trucks[at].yard
        and run.tour.trailer == trucks[at].trailer
    }
  }
}

pub data WrongOldPlan {}

// Sends each order's loads out and back on the truck that the old module gave it.
pub fn Plan.out_and_back(region: Region, trucks: [Truck]) -> Plan {
  from region
  claim if succeeds {
    identical(result.region, region) and is_out_and_back(result, trucks)
  }

  claim every best: List<MeasuredTour> {
    if succeeds and are_best_trips(region, best) {
      total_empty(result.runs) >= total_empty_uncombined(best, region.week.orders)
    }
  }

  if trucks.size != region.week.orders.size { fail WrongOldPlan {} }
  var trips = List<MeasuredTour>()
  for at, truck in trucks {
    haul = region.week.orders[at].haul()
    tour = Tour { yard: truck.yard, trailer: truck.trailer, hauls: [haul] }
    empty = region.empty_if_drivable(tour) else fail WrongOldPlan {}
    trips.push(MeasuredTour { tour, empty })
  }

  prove every best: List<MeasuredTour> {
    if are_best_trips(region, best) {
      every at, trip in trips { best[at].empty.units <= trip.empty.units }
    }
  }

  Plan { region, runs: separate_runs(region, trips, region.week.orders) }
}
