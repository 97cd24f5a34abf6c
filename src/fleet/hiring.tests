import ../samples
import ./model
import ./search { brief, poor_start }

test "an extra truck works every day" {
  catalog = Catalog { shift_minutes: 600, days: 5, links: [], yards: [] }
  expect trucks_for(catalog, [0, 1, 5, 6]) == [0, 1, 1, 2]
}

test "a refused week is planned once it has the trucks that were named" (seed: u32) {
  region = samples.fleet_region(seed, 6, each(3, 40), true, has_turnaround: each(false, true))
  catalog = Catalog.new(region)
  loads = model.job_of(region).loads
  var shifts = model.job_of(region).shifts.map(count => count / 3)
  job = Job.new(loads, shifts)
  start = poor_start(catalog, job)
  _ = search.run(catalog, job, start, brief) catch shortage {
    for yard, count in enough_trucks(catalog, job, shortage, brief) {
      shifts[yard] += count * catalog.days
    }

    expect search.run(catalog, Job.new(loads, shifts), start, brief) succeeds
    return
  }
}
