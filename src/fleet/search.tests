import ../planner
import ../samples
import ../week { Order, Week }
import ./model

const brief = Effort { patience: 5 }

// Puts every load on a trip of its own, from the first yard that can take it.
fn poor_start(catalog: Catalog, job: Job) -> Found {
  var blocks = List<Block>()
  for order, times in job.loads {
    (yard, tour) = catalog.trips(order)[0]
    blocks += schedule.pack(catalog, yard, [schedule.Batch { tour, times }])
  }

  Found { blocks, least_empty: 0 }
}

test "a search that may stop early says nothing that the model doesn't bear out" (
  seed: u32,
  is_lopsided: Bool,
) {
  var region = samples.fleet_region(seed, 3, 8, is_lopsided)

  // Some trips then take no time at all.
  if each(false, true) {
    (region.week.loading_minutes, region.week.unloading_minutes) = (0, 0)
  }

  catalog = Catalog.new(region)
  job = model.job_of(region)
  found = run(catalog, job, poor_start(catalog, job), brief) catch shortage {
    if shortage.is_certain { expect model.least_empty(region) is none }
    expect model.least_empty(region, shortage.extra_trucks) is not none
    return
  }

  model.expect_delivers(catalog, job, found.blocks)
  expect job.free_shifts(found.blocks).all(free => free >= 0)
  best = model.least_empty(region) else panic("the model missed a plan")
  expect found.least_empty <= best <= schedule.empty(found.blocks)
}

test "a refused week is planned once it has the trucks that were named" (seed: u32) {
  region = samples.fleet_region(seed, 6, each(3, 40), true)
  catalog = Catalog.new(region)
  var job = model.job_of(region)
  for edit shifts in job.shifts { shifts /= 3 }
  start = poor_start(catalog, job)
  _ = run(catalog, job, start, brief) catch shortage {
    for yard, count in shortage.extra_trucks { job.shifts[yard] += count * catalog.days }
    expect run(catalog, job, start, brief) succeeds
    return
  }
}

// Plans these orders for one yard alone. Returns the shifts that it needs and its empty driving.
fn alone(week: Week, yard: Size, orders: [Order]) -> (Int, Int) {
  region = samples.region_of(Week { ..week, yards: [week.yards[yard]], orders })
  comparison = planner.compare(region)
  shifts = comparison.roster else panic("the week has trucks")
  (shifts[0].size, comparison.new_plan.empty().units)
}

test "where a nearer yard is full, the search comes within 5% of a split by hand" (seed: u32) {
  set_time_limit(120s)
  week = samples.short_hauls(seed, 18 + seed % 8, 9, 9)

  // Near takes orders until its one shift is full, and Far has just the shifts for the rest.
  var count = 8
  while count < week.orders.size - 1 and alone(week, 0, week.orders[..=count]).0 == 1 { count += 1 }
  (near_shifts, near_empty) = alone(week, 0, week.orders[..count])
  (far_shifts, far_empty) = alone(week, 1, week.orders[count..])

  region = samples.region_of(samples.with_trucks(week, 1, [near_shifts, far_shifts]))
  found = run(Catalog.new(region), model.job_of(region), none, brief)
  expect 100 * schedule.empty(found.blocks) <= 105 * (near_empty + far_empty)
}
