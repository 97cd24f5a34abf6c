import ../choice
import ../circuits
import ../plan { Plan }
import ../roster
import ../samples
import ../tours { Region }
import ../trips
import ../week { Order, Week }
import ./catalog { Candidate }
import ./hiring
import ./model
import ./rework { impatient }

pub const brief = impatient(5)

// Puts every load on a trip of its own, from the first yard that can take it.
pub fn poor_start(catalog: Catalog, job: Job) -> Found {
  var blocks = List<Block>()
  for order, times in job.loads {
    (yard, tour) = catalog.trips(job.with_every_yard().yards, order)[0]
    blocks += schedule.pack(catalog, yard, [schedule.Batch { tour, times }])
  }

  Found { blocks, least_empty: 0 }
}

test "a search that may stop early says nothing that the model doesn't bear out" (
  seed: u32,
  is_lopsided: Bool,
) {
  var region = samples.fleet_region(seed, 3, 8, is_lopsided, has_turnaround: each(false, true))

  // Some trips then take no time at all.
  if each(false, true) {
    (region.week.loading_minutes, region.week.unloading_minutes) = (0, 0)
  }

  catalog = Catalog.new(region)
  job = Job.new(model.job_of(region).loads, model.job_of(region).shifts)
  found = run(catalog, job, poor_start(catalog, job), brief) catch shortage {
    if shortage.is_certain { expect model.least_empty(region) is none }
    extra = hiring.enough_trucks(catalog, job, shortage, brief)
    expect model.least_empty(region, extra) is not none
    return
  }

  model.expect_delivers(catalog, job, found.blocks)
  expect job.free_shifts(found.blocks).all(free => free >= 0)
  best = model.least_empty(region) else panic("the model missed a plan")
  expect found.least_empty <= best <= found.empty()
}

// Plans these orders for one yard alone, without the search for trucks. Returns the shifts that it
// needs and its empty driving.
fn alone(region: Region, yard: Size, orders: [Order]) -> (Int, Int) {
  own = Region { ..region, week: Week { ..region.week, yards: [region.week.yards[yard]], orders } }
  best_trips = trips.best_trips(own)
  chosen = choice.choose(circuits.list(own, best_trips), orders.map(order => Int(order.loads)), 1)
  plan = Plan.combining(own, best_trips, chosen.picks)
  minutes = roster.run_minutes(plan)
  batches = List.filled_by(minutes.size, at => schedule.Batch {
    tour: Candidate { orders: [], minutes: minutes[at], empty: 0 },
    times: plan.runs[at].times,
  })

  (schedule.shift_count(schedule.pack(Catalog.new(own), 0, batches)), plan.empty().units)
}

test "where a nearer yard is full, the search comes within 5% of a split by hand" (seed: u32) {
  region = samples.region_of(samples.short_hauls(seed, 18 + seed % 8, 0, 0))
  orders = region.week.orders

  // Near takes orders until its one shift is full, and Far has just the shifts for the rest.
  var count = 8
  while count < orders.size - 1 and alone(region, 0, orders[..=count]).0 == 1 { count += 1 }
  (near_shifts, near_empty) = alone(region, 0, orders[..count])
  (far_shifts, far_empty) = alone(region, 1, orders[count..])

  job = Job.new(model.job_of(region).loads, [near_shifts, far_shifts])
  found = run(Catalog.new(region), job, none, brief)
  expect 100 * found.empty() <= 105 * (near_empty + far_empty)
}
