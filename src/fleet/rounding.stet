// Turns fractions of workdays into a whole schedule, a few shifts at a time.
import ../basis { tolerance }
import ./catalog { Catalog }
import ./exact
import ./relaxation { Share }
import ./schedule { Batch, Block, Job, Workday }

// Drives the shares that are surest, and solves again for the loads that are left, until they're
// few enough to plan exactly. The result always delivers the job, but may need shifts that it
// doesn't have.
pub fn schedule_for(
  catalog: Catalog,
  take job: Job,
  take known: List<Workday>,
  edit work: Int,
) -> List<Block> {
  var blocks = List<Block>()
  while not exact.can_solve(job) {
    shares = relaxation.solve(catalog, job, :strict, edit known, edit work).shares

    // There's a share unless rounding errors stopped the solver.
    if shares.is_empty() { return blocks + separate_trips(catalog, job) }
    blocks += surest(edit job, shares)
  }

  blocks + exact.best(catalog, job, edit work)
}

// Takes the whole part of each share from the job, or else the largest fractions once each.
fn surest(edit job: Job, shares: [Share]) -> List<Block> {
  var blocks = List<Block>()
  for share in shares {
    whole = (share.times + tolerance).floor().to_int() else panic("the solver's numbers are finite")
    drive_up_to(edit job, edit blocks, share.workday, whole)
  }

  if not blocks.is_empty() { return blocks }
  for share in shares.sorted_by(share => -share.times).first_items(1 + shares.size / 40) {
    if blocks.is_empty() or job.shifts[share.workday.yard] > 0 {
      drive_up_to(edit job, edit blocks, share.workday, 1)
    }
  }

  blocks
}

fn drive_up_to(edit job: Job, edit blocks: List<Block>, workday: Workday, wanted: Int) {
  times = min(wanted, workday.times_possible(job.loads))
  if times == 0 { return }

  for order, count in workday.loads() { job.loads[order] -= times * count }
  job.shifts[workday.yard] = max(job.shifts[workday.yard] - times, 0)
  blocks.push(Block { workday, times })
}

fn separate_trips(catalog: Catalog, job: Job) -> List<Block> {
  var blocks = List<Block>()
  for order, times in job.loads {
    if times == 0 { continue }
    trips = catalog.trips(job.yards, order)
    (yard, tour) = trips.min_by(trip => trip.1.empty) else panic("every order has a trip")
    blocks += schedule.pack(catalog, yard, [Batch { tour, times }])
  }

  blocks
}
