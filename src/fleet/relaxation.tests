import random
import ../samples
import ../week { Km }
import ./model

test "no plan that fits beats the limit, and none needs fewer extra trucks" (
  seed: u32,
  is_lopsided: Bool,
) {
  region = samples.fleet_region(seed, 3, 6, is_lopsided, has_turnaround: each(false, true))
  var known = List<Workday>(), work = 0
  least =
    solve(Catalog.new(region), model.job_of(region), each(Goal.all), edit known, edit work).least
  if model.least_empty(region) is some(empty) { expect least.empty <= empty }
  for first in 0..least.extra_trucks {
    expect model.least_empty(region, [first, least.extra_trucks - 1 - first]) is none
  }
}

// Shares that deliver the loads, and drive no more than the limit, must be the best.
test "the shares deliver the loads and meet the limit" (seed: u32, is_lopsided: Bool) {
  region = samples.fleet_region(seed, 8, 9, is_lopsided, has_turnaround: each(false, true))
  job = model.job_of(region)
  var known = List<Workday>(), work = 0, carried = List.filled(job.loads.size, 0.0), empty = 0.0
  relaxed = solve(Catalog.new(region), job, :limit, edit known, edit work)
  for share in relaxed.shares {
    empty += share.times * F64(share.workday.empty())
    for order, count in share.workday.loads() { carried[order] += share.times * F64(count) }
  }

  for order, count in job.loads { expect (carried[order] - F64(count)).abs() < 1e-3 }
  if relaxed.overflow.sum() == 0.0 { expect (F64(relaxed.least.empty) - empty).abs() < 1.1 }
  if relaxed.overflow.sum() > 0.02 { expect relaxed.least.extra_trucks > 0 }
}

// One shift may carry a million of the loads that take no time, which strains the solver's floats.
test "however huge the week, no share or lack of shifts is more than the loads" (seed: u32) {
  var week = samples.small_region(seed, 26, 1_000_000).week, rng = random.new(seed)
  for edit road in week.roads { road.km = Km.units(150 * max(rng.between(-2, 3), 0)) }
  (week.shift_minutes, week.loading_minutes, week.unloading_minutes) = (720, 0, 0)
  region = samples.region_of(samples.with_trucks(week, 1, [0, 0]))
  catalog = Catalog.new(region)
  var job = model.job_of(region), work = 0

  // As in a refusal, each solution adds the shifts that the last one lacked.
  for goal in [Goal.limit, :limit, :strict, :strict] {
    var known = List<Workday>()
    relaxed = solve(catalog, job, goal, edit known, edit work)
    for amount in relaxed.shares.map(share => share.times) + relaxed.overflow {
      expect 0.0 <= amount <= F64(job.loads.sum())
    }

    for yard, lacking in relaxed.overflow { job.shifts[yard] += lacking.to_int() else 0 }
  }
}

test "a yard that's left out of the job might as well not be listed" (seed: u32) {
  var region = samples.region_of(samples.short_hauls(seed, 8, 0, 1))
  loads = model.job_of(region).loads
  var known = List<Workday>(), work = 0, known_unlisted = List<Workday>(), work_unlisted = 0
  listed = solve(Catalog.new(region), Job.new(loads, [0, 1]), :limit, edit known, edit work)

  region.week.yards.remove(0)
  job = Job.new(loads, [1])
  unlisted = solve(Catalog.new(region), job, :limit, edit known_unlisted, edit work_unlisted)
  expect listed.least == unlisted.least and work == work_unlisted
  expect listed.overflow == [0.0, unlisted.overflow[0]]
  expect listed.shares.map(share => (share.workday.batches, share.times))
    == unlisted.shares.map(share => (share.workday.batches, share.times))
}
