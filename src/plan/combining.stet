// Makes the plan that ignores the trucks, from a choice of circuits.
part of plan

// Drives the picked circuits, and sends each load that's left on its best separate trip. Whatever
// chose the picks needs no proof, since one that would break a rule is a panic here.
pub fn Plan.combining(region: Region, best_trips: [MeasuredTour], picks: [Pick]) -> Plan {
  from region
  proved require are_best_trips(region, best_trips)
  claim identical(result.region, region)
  claim total_empty(result.runs) <= total_empty_uncombined(best_trips, region.week.orders)
  claim every run in result.runs { is_from_best_yard(region, run.tour) }

  var runs = List<Run>(), left = copy region.week.orders
  for pick in picks {
    invariant every run in runs {
      is_sound(region, run) and is_from_best_yard(region, run.tour)
    }

    invariant every delivery: Delivery {
      received(runs, delivery) + ordered(left, delivery) == ordered(region.week.orders, delivery)
    }

    invariant total_empty(runs) + total_empty_uncombined(best_trips, left)
      <= total_empty_uncombined(best_trips, region.week.orders)

    (orders, best) = sequencing.best_circuit(region, pick.orders)
    driven = Pick { orders, times: pick.times }
    run = circuit_run(region, best_trips, driven, best)
    deduct(edit left, driven, run.tour)
    runs.push(run)
  }

  Plan { region, runs: runs + separate_runs(region, best_trips, left) }
}

fn circuit_run(region: Region, best_trips: [MeasuredTour], pick: Pick, best: MeasuredTour) -> Run {
  proved require are_best_trips(region, best_trips) and is_circuit_of(region, pick.orders, best)
  claim is_sound(region, result) and result.tour == best.tour and result.times == pick.times
  claim result.empty.units < pick.orders.sum(order => best_trips[order].empty.units)

  if best.empty >= pick.orders.sum(order => best_trips[order].empty) {
    panic("a circuit that was picked saves nothing")
  }

  proof beats_best_trips(region, best.tour, pick.orders.map(order => best_trips[order]))
  Run { tour: best.tour, times: pick.times, empty: best.empty }
}
