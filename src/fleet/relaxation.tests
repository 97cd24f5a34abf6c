import ../samples
import ./model

test "no plan that fits beats the limit, and none needs fewer extra trucks" (
  seed: u32,
  is_lopsided: Bool,
) {
  region = samples.fleet_region(seed, 3, 6, is_lopsided)
  var known = List<Workday>(), work = 0
  least =
    solve(Catalog.new(region), model.job_of(region), each(Goal.all), edit known, edit work).least
  if model.least_empty(region) is some(empty) { expect least.empty <= empty }
  for first in 0..least.extra_trucks {
    expect model.least_empty(region, [first, least.extra_trucks - 1 - first]) is none
  }
}

// Shares that deliver the loads, and drive no more than the limit, must be the best.
test "the shares deliver the loads and meet the limit" (seed: u32, is_lopsided: Bool) {
  region = samples.fleet_region(seed, 8, 9, is_lopsided)
  job = model.job_of(region)
  var known = List<Workday>(), work = 0, carried = List.filled(job.loads.size, 0.0), empty = 0.0
  relaxed = solve(Catalog.new(region), job, :limit, edit known, edit work)
  for share in relaxed.shares {
    empty += share.times * F64(share.workday.empty())
    for order, count in share.workday.loads() { carried[order] += share.times * F64(count) }
  }

  for order, count in job.loads { expect (carried[order] - F64(count)).abs() < 1e-3 }
  if relaxed.overflow.sum() == 0.0 { expect (F64(relaxed.least.empty) - empty).abs() < 1.1 }
  if relaxed.overflow.sum() > 0.02 { expect relaxed.least.extra_trucks > 0 }
}
