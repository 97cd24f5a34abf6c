import ../samples
import ./hiring
import ./model

test "a few loads get the fewest extra trucks, and then the least empty driving" (
  seed: u32,
  is_lopsided: Bool,
) {
  (order_count, most) = each((5, 2), (3, 3), (7, 1))
  region =
    samples.fleet_region(seed, order_count, most, is_lopsided, has_turnaround: each(false, true))
  catalog = Catalog.new(region)
  job = model.job_of(region)
  var work = 0
  blocks = best(catalog, job, edit work)
  model.expect_delivers(catalog, job, blocks)

  extra = hiring.trucks_for(catalog, job.missing_shifts(blocks))
  expect model.least_empty(region, extra) == schedule.empty(blocks)
  for first in 0..extra.sum() {
    expect model.least_empty(region, [first, extra.sum() - 1 - first]) is none
  }
}
