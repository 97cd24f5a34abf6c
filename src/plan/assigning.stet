// Makes the plan for a week with trucks, from the tours that each yard was given.
part of plan

// Says to drive a pick of one to three loads from the yard at this position.
pub data Assignment { yard: Size, pick: Pick }

// Drives just these tours, which have to carry all the loads. Whatever chose them needs no proof,
// since one that would break a rule is a panic here.
pub fn Plan.assigning(region: Region, assignments: [Assignment]) -> Plan {
  from region
  require region.week.days is not none
  claim identical(result.region, region)

  var runs = List<Run>(), left = copy region.week.orders
  for assignment in assignments {
    invariant every delivery: Delivery {
      received(runs, delivery) + ordered(left, delivery) == ordered(region.week.orders, delivery)
    }

    run = assigned_run(region, region.week.yards[assignment.yard], assignment.pick)
    deduct(edit left, assignment.pick, run.tour)
    runs.push(run)
  }

  if left.any(order => order.loads > 0) { panic("the picks carry fewer loads than were ordered") }
  Plan { region, runs }
}

fn assigned_run(region: Region, yard: Yard, pick: Pick) -> Run {
  proved require region.week.days is not none
  claim is_sound(region, result) and result.times == pick.times
  claim takes_in_turn(result.tour, region.week.orders, pick.orders)

  if not (1 <= pick.orders.size <= 3) { panic("a tour takes one to three loads") }
  found = region.tour_from(yard, pick.orders.map(order => region.week.orders[order].haul()))
    else panic("the yard can't drive a tour that it was given")
  if pick.orders.size > 1 and found.empty >= region.empty_on_own_trips(found.tour) {
    panic("a circuit that was picked saves nothing")
  }

  Run { tour: found.tour, times: pick.times, empty: found.empty }
}
