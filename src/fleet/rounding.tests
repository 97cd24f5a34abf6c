import ../samples
import ./model

test "a job is delivered in full, whether or not it has the shifts" (seed: u32, is_lopsided: Bool) {
  region =
    samples.fleet_region(seed, 8, each(4, 900), is_lopsided, has_turnaround: each(false, true))
  catalog = Catalog.new(region)
  job = model.job_of(region)
  var work = 0
  model.expect_delivers(catalog, job, schedule_for(catalog, job, [], edit work))
  model.expect_delivers(catalog, job, separate_trips(catalog, job))
}
