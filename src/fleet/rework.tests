import ../samples
import ./model

// The usual effort, but trading stops at its first failure, and rounding after this many in a row.
pub fn impatient(patience: Int) -> Effort {
  var effort = Effort {}
  (effort.trading.patience, effort.rounding.patience) = (1, patience)
  effort
}

test "reworking keeps every load, and never makes a schedule worse" (seed: u32, is_lopsided: Bool) {
  region = samples.fleet_region(seed, 6, 6, is_lopsided, has_turnaround: each(false, true))
  catalog = Catalog.new(region)
  job = model.job_of(region)
  var work = 0
  start = rounding.schedule_for(catalog, job, [], edit work)
  effort = impatient(3)
  for blocks in [
    cut_empty(catalog, job, start, 0, effort),
    fit_by_trading(catalog, job, start, effort),
    fit_by_rounding(catalog, job, start, effort),
  ] {
    model.expect_delivers(catalog, job, blocks)
    expect job.score(blocks) <= job.score(start)
  }
}
