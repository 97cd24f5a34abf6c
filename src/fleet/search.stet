// Looks for the schedule with the least empty driving that the yards have trucks for.
import ./catalog { Catalog }
import ./exact
import ./relaxation
import ./rework { Effort }
import ./rounding
import ./schedule { Block, Job, Workday }

// A schedule, and a limit: none that fits the trucks drives less empty than `least_empty`.
pub data Found { blocks: List<Block>, least_empty: Int }

pub fn Found.empty(self) -> Int { schedule.empty(@blocks) }

// No schedule that fits was found, and `is_certain` says that there is none. `overflow` is the
// shifts that each yard lacked for the closest one, which may have had fractions of workdays. It's
// all zeros if there was none, as the job's yards can't deliver some order.
pub data Shortage { is_certain: Bool, overflow: List<F64> }

// `start` is what's known without regard to the trucks. If it fits them, the result is no worse.
pub fn run(catalog: Catalog, job: Job, start: Found?, effort: Effort = Effort {}) -> Found {
  if exact.can_solve(job) { return best_of_all(catalog, job) }

  first = if start is some(known) and job.has_shifts_for(known.blocks) {
    copy known
  } else {
    first_fit(catalog, job, effort, :full)
  }

  least_empty = max(first.least_empty, start?.least_empty else 0)
  Found { blocks: rework.cut_empty(catalog, job, first.blocks, least_empty, effort), least_empty }
}

// Takes just the first steps of `run`, which succeeds from any start wherever this does.
pub fn run_quickly(catalog: Catalog, job: Job, effort: Effort) -> Found {
  first_fit(catalog, job, effort, :quick)
}

// If this fails, the closest schedule is one that needs the fewest extra trucks at any yards.
fn best_of_all(catalog: Catalog, job: Job) -> Found {
  var work = 0
  blocks = exact.best(catalog, job.with_every_yard(), edit work)
  check_fit(job, blocks, is_certain: true)
  Found { blocks: schedule.tightened(catalog, blocks), least_empty: schedule.empty(blocks) }
}

type Depth = quick | full

// Any search may round a solution this often, and a full one goes on while its steps last.
const quick_attempts = 2
const most_attempts = 7

fn first_fit(catalog: Catalog, job: Job, effort: Effort, depth: Depth) -> Found {
  if job.stranded_order(catalog) is not none {
    fail Shortage { is_certain: true, overflow: List.filled(job.shifts.size, 0.0) }
  }

  var known = List<Workday>(), work = 0
  relaxed = relaxation.solve(catalog, job, :limit, edit known, edit work)
  is_certain = relaxed.least.extra_trucks > 0
  if relaxed.is_short() { fail Shortage { is_certain, overflow: relaxed.overflow } }

  blocks = rounded_to_fit(catalog, job, known, effort, depth)
  check_fit(job, blocks, is_certain)
  Found { blocks, least_empty: relaxed.least.empty }
}

fn check_fit(job: Job, blocks: [Block], is_certain: Bool) {
  if job.has_shifts_for(blocks) { return }
  fail Shortage { is_certain, overflow: job.missing_shifts(blocks).map(count => F64(count)) }
}

// Rounding may use up a yard's shifts, and then be left with loads that only that yard can take. If
// trading doesn't mend that, this starts again with more and more of those shifts held back for the
// end.
fn rounded_to_fit(
  catalog: Catalog,
  job: Job,
  known: [Workday],
  effort: Effort,
  depth: Depth,
) -> List<Block> {
  var work = 0, reduced = copy job, tried = List<List<Block>>()
  for attempt in 1..=most_attempts {
    rounded = rounding.schedule_for(catalog, reduced, known, edit work)
    blocks = rework.fit_by_trading(catalog, job, rounded, effort)
    if job.has_shifts_for(blocks) { return blocks }
    for yard, count in job.missing_shifts(blocks) {
      reduced.shifts[yard] = max(reduced.shifts[yard] - attempt * count, 0)
    }

    tried.push(blocks)
    if attempt >= quick_attempts and (depth == :quick or work >= effort.rounding.steps) { break }
  }

  best = tried.min_by(blocks => job.score(blocks)) else panic("there was an attempt")
  if depth == :quick { best } else { rework.fit_by_rounding(catalog, job, best, effort) }
}
