import ../samples
import ./model
import ./rounding
import ./schedule { Job }

test "trading keeps every load, and adds no empty driving unless it closes a shift" (
  seed: u32,
  is_lopsided: Bool,
  closes_first: Bool,
) {
  region = samples.fleet_region(seed, 4, 3, is_lopsided, has_turnaround: each(false, true))
  catalog = Catalog.new(region)
  job = model.job_of(region)
  var rng = random.new(seed), work = 0
  start = rounding.schedule_for(catalog, job, [], edit work)
  var shifts = start.flat_map(block => List.filled(block.times, block.workday))
  shifts.push(Workday { yard: 1, batches: [] })

  blocks = if closes_first {
    close_shift(catalog, shifts[0], shifts[1..], edit rng, edit work) else return
  } else {
    cut_empty(catalog, shifts, edit rng, edit work)
  }

  model.expect_delivers(catalog, job, blocks)
  var offered = Job.new([], [0, 0])
  for workday in shifts[Int(closes_first)..] { offered.shifts[workday.yard] += 1 }
  expect offered.has_shifts_for(blocks.filter(block => block.workday.minutes() > 0))
  expect closes_first or schedule.empty(blocks) <= schedule.empty(start)
}

test "a tour that's driven a million times is traded without being listed" {
  var week = samples.short_hauls(0, 1, 1, 1)
  (week.loading_minutes, week.unloading_minutes) = (0, 0)
  (week.orders[0].forest, week.orders[0].mill, week.orders[0].loads) = ("Near", "Near", 1_000_000)
  region = samples.region_of(week)
  catalog = Catalog.new(region)
  tour = catalog.tour(0, [0]) else panic("it takes no time")
  var rng = random.new(0), work = 0
  workday = Workday { yard: 0, batches: [Batch { tour, times: 1_000_000 }] }
  expect cut_empty(catalog, [workday], edit rng, edit work) == [Block { workday, times: 1 }]
}

// A tie goes to the earlier sequence, so plans depend on this order.
test "the sequences for fewer loads come first" {
  expect sequences == [[0, 1, 2], [1, 0, 2], [0, 2, 1], [1, 2, 0], [2, 0, 1], [2, 1, 0]]
}
