// Looks for the schedule with the least empty driving that the yards have trucks for.
import ./catalog { Catalog }
import ./exact
import ./relaxation
import ./rework { Effort }
import ./rounding
import ./schedule { Block, Job, Workday }

// A schedule, and a limit: none that fits the trucks drives less empty than `least_empty`.
pub data Found { blocks: List<Block>, least_empty: Int }

// No schedule that fits was found, and `is_certain` says that there is none.
pub data Shortage { is_certain: Bool, extra_trucks: List<Int> }

// `start` is what's known without regard to the trucks. If it fits them, the result is no worse. If
// this fails, it succeeds from any start once the yards have the extra trucks that it names.
pub fn run(catalog: Catalog, job: Job, start: Found?, effort: Effort = Effort {}) -> Found {
  if job.loads.sum() <= exact.most_loads { return best_of_all(catalog, job.with_every_yard()) }

  first = if start is some(known) and job.has_shifts_for(known.blocks) {
    copy known
  } else {
    first_fit(catalog, job, effort, :full) catch shortage {
      fail Shortage { ..shortage, extra_trucks: enough_trucks(catalog, job, effort, shortage) }
    }
  }

  least_empty = max(first.least_empty, start?.least_empty else 0)
  Found { blocks: rework.improved(catalog, job, first.blocks, least_empty, effort), least_empty }
}

fn best_of_all(catalog: Catalog, job: Job) -> Found {
  var work = 0
  blocks = exact.best(catalog, job, edit work)
  extra_trucks = schedule.extra_trucks(catalog, job, blocks)
  if extra_trucks.sum() > 0 { fail Shortage { is_certain: true, extra_trucks } }
  Found { blocks: schedule.tightened(catalog, blocks), least_empty: schedule.empty(blocks) }
}

// Adds trucks until a quick search finds a fit. To know of a schedule that uses them wouldn't do,
// since a dispatcher who then found those trucks might be refused again.
fn enough_trucks(catalog: Catalog, job: Job, effort: Effort, first: Shortage) -> List<Int> {
  var extra = if first.is_certain { certainly_lacking(catalog, job) } else { first.extra_trucks }

  // A near miss takes seconds to give up on, so each one makes the next step larger.
  var near_misses = 0
  loop {
    _ = first_fit(catalog, with_trucks(catalog, job, extra), effort, :quick) catch shortage {
      if not shortage.is_certain { near_misses += 1 }
      for yard, count in shortage.extra_trucks { extra[yard] += count * max(near_misses, 1) }
      continue
    }

    return extra
  }
}

// Adds trucks until fractions of workdays would fit. This looks at every yard, as one that has no
// trucks may be the best place for them.
fn certainly_lacking(catalog: Catalog, job: Job) -> List<Int> {
  var extra = List.filled(job.shifts.size, 0), known = List<Workday>(), work = 0
  loop {
    enlarged = with_trucks(catalog, job, extra).with_every_yard()
    relaxed = relaxation.solve(catalog, enlarged, :limit, edit known, edit work)
    if not relaxed.is_short() { return extra }
    for yard, count in trucks_to_try(catalog, relaxed.overflow) { extra[yard] += count }
  }
}

fn with_trucks(catalog: Catalog, job: Job, extra: [Int]) -> Job {
  Job.new(
    job.loads,
    List.filled_by(extra.size, yard => job.shifts[yard] + extra[yard] * catalog.days),
  )
}

// A full search begins with just the steps of a quick one, so it succeeds wherever that does.
type Depth = quick | full

// The extra trucks in this function's failure are only the next ones to try.
fn first_fit(catalog: Catalog, job: Job, effort: Effort, depth: Depth) -> Found {
  if yard_to_open(catalog, job) is some(yard) {
    fail Shortage {
      is_certain: true,
      extra_trucks: List.filled_by(job.shifts.size, at => Int(at == yard)),
    }
  }

  var known = List<Workday>(), work = 0
  relaxed = relaxation.solve(catalog, job, :limit, edit known, edit work)
  is_certain = relaxed.least.extra_trucks > 0
  if relaxed.is_short() {
    fail Shortage { is_certain, extra_trucks: trucks_to_try(catalog, relaxed.overflow) }
  }

  blocks = rounded_to_fit(catalog, job, known, effort, depth)
  overflow = job.missing_shifts(blocks).map(count => F64(count))
  if overflow.sum() > 0.0 {
    fail Shortage { is_certain, extra_trucks: trucks_to_try(catalog, overflow) }
  }

  Found { blocks, least_empty: relaxed.least.empty }
}

// If only yards that have no shifts could deliver some order, returns the nearest of them.
fn yard_to_open(catalog: Catalog, job: Job) -> Size? {
  for order, count in job.loads {
    if count > 0 and catalog.trips(job.yards, order).is_empty() {
      trips = catalog.trips(job.with_every_yard().yards, order)
      return (trips.min_by(trip => trip.1.empty) else panic("every order has a trip")).0
    }
  }

  none
}

// Rounding may use up a yard's shifts, and then be left with loads that only that yard can take. If
// trading doesn't mend that, this starts again with more and more of those shifts held back for the
// end. A quick search only does so once.
fn rounded_to_fit(
  catalog: Catalog,
  job: Job,
  known: [Workday],
  effort: Effort,
  depth: Depth,
) -> List<Block> {
  var work = 0, reduced = copy job, tried = List<List<Block>>()
  for attempt in 1..=7 {
    rounded = rounding.schedule_for(catalog, reduced, known, edit work)
    blocks = rework.improved(catalog, job, rounded, Int.max_value(), effort, [:trading])
    if job.has_shifts_for(blocks) { return blocks }
    for yard, count in job.missing_shifts(blocks) {
      reduced.shifts[yard] = max(reduced.shifts[yard] - attempt * count, 0)
    }

    tried.push(blocks)
    if attempt >= 2 and (depth == :quick or work >= effort.steps) { break }
  }

  best = tried.min_by(blocks => rework.score(job, blocks)) else panic("there was an attempt")
  if depth == :quick {
    best
  } else {
    rework.improved(catalog, job, best, Int.max_value(), effort, [:rounding])
  }
}

// Returns the trucks that would be busy all week with the shifts that each yard lacks, or else one
// for the yard that lacks most. Its spare days may do for the other yards too.
fn trucks_to_try(catalog: Catalog, overflow: [F64]) -> List<Int> {
  var trucks = overflow.map(shifts => {
    (shifts / F64(catalog.days)).to_int() else panic("the solver's numbers are finite")
  })

  if trucks.sum() == 0 {
    trucks[overflow.find_max_by(shifts => shifts) else panic("some yard lacks shifts")] = 1
  }

  trucks
}
