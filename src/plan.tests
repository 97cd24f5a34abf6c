import sim
import tasks
import ./old_planner { OldPlanner }
import ./samples { region_of, two_valleys }

fn summary(plan: Plan) -> List<Text> {
  plan.runs.map(run => {
    woods = run.tour.hauls.map(haul => haul.wood).join("+")
    "{run.times} {woods} {run.tour.yard}"
  })
}

test "loads that no circuit takes go on separate trips" {
  region = region_of(two_valleys())
  plan = Plan.combining(region, trips.best_trips(region), [Pick { orders: [0, 1], times: 4 }])
  expect summary(plan) == ["4 sawlogs+pulpwood Westby", "1 sawlogs Westby", "2 chips Easton"]
  expect plan.empty() == 572.5
}

test "a pick that would break a rule stops the program" {
  var week = two_valleys()
  week.shift_minutes = 2000
  region = region_of(week)
  best_trips = trips.best_trips(region)
  pick = each(
    Pick { orders: [0, 1], times: 5 },  // One load of pulpwood too many.
    Pick { orders: [0, 2], times: 1 },  // No trailer carries both.
    Pick { orders: [0, 0], times: 1 },  // This runs empty just as far as two trips.
    Pick { orders: [0, 1, 0, 1], times: 1 },
  )

  sim.allow_panics(1)
  expect tasks.isolated(
    () => Plan.combining(region, best_trips, [pick]).empty()
  ) fails tasks.StopReport { .. }
}

test "the old plan sends every load out and back" {
  region = region_of(two_valleys())
  plan = Plan.out_and_back(region, OldPlanner.out_and_back(region.week, region.times.routes))
  expect summary(plan) == ["5 sawlogs Westby", "4 pulpwood Westby", "2 chips Easton"]
  expect plan.empty() == 1532.5
}

test "an old plan that breaks a rule is refused" {
  region = region_of(two_valleys())
  bunk = Truck { yard: "Westby", trailer: "bunk" }
  expect Plan.out_and_back(region, [bunk, bunk]) fails WrongOldPlan {}
  expect Plan.out_and_back(region, [bunk, bunk, bunk]) fails WrongOldPlan {}
}

fn assignment(yard: Size, orders: List<Size>, times: Size) -> Assignment {
  Assignment { yard, pick: Pick { orders, times } }
}

test "assigned tours leave from the yards that they were given" {
  region = region_of(samples.with_trucks(two_valleys(), 5, [1, 1]))
  assignments = [assignment(1, [1, 0], 4), assignment(1, [0], 1), assignment(1, [2], 2)]
  plan = Plan.assigning(region, assignments)
  expect summary(plan) == ["4 pulpwood+sawlogs Easton", "1 sawlogs Easton", "2 chips Easton"]
  expect plan.runs.map(run => run.tour.trailer) == ["bunk", "bunk", "chip van"]
}

test "an assignment that would break a rule stops the program" {
  var week = samples.with_trucks(two_valleys(), 5, [1, 1])
  week.shift_minutes = 2000
  region = region_of(week)
  wrong = each(
    assignment(1, [2], 1),     // One load of chips too few.
    assignment(1, [2], 3),     // One too many.
    assignment(0, [2], 2),     // Westby has no chip van.
    assignment(1, [2, 2], 1),  // This runs empty just as far as two trips.
  )

  sim.allow_panics(1)
  expect tasks.isolated(() => {
    Plan.assigning(region, [assignment(0, [0], 5), assignment(0, [1], 4), wrong]).empty()
  }) fails tasks.StopReport { .. }
}
