import ../samples
import ./model

test "reworking keeps every load, and never makes a schedule worse" (seed: u32, is_lopsided: Bool) {
  region = samples.fleet_region(seed, 6, 6, is_lopsided)
  catalog = Catalog.new(region)
  job = model.job_of(region)
  var work = 0
  start = rounding.schedule_for(catalog, job, [], edit work)
  blocks = improved(catalog, job, start, 0, Effort { patience: 3 })
  model.expect_delivers(catalog, job, blocks)
  expect score(job, blocks) <= score(job, start)
}
