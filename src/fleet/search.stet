// Looks for the schedule with the least empty driving that the yards have trucks for.
import ./catalog { Catalog }
import ./exact
import ./relaxation
import ./rework { Effort }
import ./rounding
import ./schedule { Block, Job, Workday }

// A schedule, and a limit: none that fits the trucks drives less empty than `least_empty`.
pub data Found { blocks: List<Block>, least_empty: Int }

// No schedule that fits was found, and `is_certain` says that there is none.
pub data Shortage { is_certain: Bool, extra_trucks: List<Int> }

// `start` is what's known without regard to the trucks. If it fits them, the result is no worse. If
// this fails, it succeeds once the yards have the extra trucks that it names.
pub fn run(catalog: Catalog, job: Job, start: Found, effort: Effort = Effort {}) -> Found {
  first = first_fit(catalog, job, start, effort) catch shortage {
    fail Shortage {
      is_certain: shortage.is_certain,
      extra_trucks: enough_trucks(catalog, job, start, effort, shortage.extra_trucks),
    }
  }

  Found { ..first, blocks: rework.improved(catalog, job, first.blocks, first.least_empty, effort) }
}

// Adds trucks until the search itself finds a fit. To know of a schedule that uses them wouldn't
// do, since a dispatcher who then found those trucks might be refused again.
fn enough_trucks(
  catalog: Catalog,
  job: Job,
  start: Found,
  effort: Effort,
  take extra: List<Int>,
) -> List<Int> {
  // A near miss takes seconds to give up on, so each one makes the next step larger.
  var near_misses = 0
  loop {
    shifts = List.filled_by(extra.size, yard => job.shifts[yard] + extra[yard] * catalog.days)
    _ = first_fit(catalog, Job { loads: copy job.loads, shifts }, start, effort) catch shortage {
      if not shortage.is_certain { near_misses += 1 }
      for yard, count in shortage.extra_trucks { extra[yard] += count * max(near_misses, 1) }
      continue
    }

    return extra
  }
}

// The extra trucks in this function's failure are only the next ones to try.
fn first_fit(catalog: Catalog, job: Job, start: Found, effort: Effort) -> Found {
  var work = 0
  if job.loads.sum() <= exact.most_loads {
    blocks = exact.best(catalog, job, edit work)
    extra_trucks = schedule.extra_trucks(catalog, job, blocks)
    if extra_trucks.sum() > 0 { fail Shortage { is_certain: true, extra_trucks } }
    return Found { least_empty: schedule.empty(blocks), blocks }
  }

  if job.missing_shifts(start.blocks).sum() == 0 { return start }

  var known: List<Workday> = start.blocks.map(block => block.workday)
  relaxed = relaxation.solve(catalog, job, :limit, edit known, edit work)
  is_certain = relaxed.least.extra_trucks > 0
  if is_certain and relaxed.overflow.sum() > 0.0 {
    fail Shortage { is_certain, extra_trucks: trucks_to_try(catalog, relaxed.overflow) }
  }

  rounded = rounded_to_fit(catalog, job, known, effort)
  blocks = rework.improved(catalog, job, rounded, Int.max_value(), effort)
  overflow = job.missing_shifts(blocks).map(count => F64(count))
  if overflow.sum() > 0.0 {
    fail Shortage { is_certain, extra_trucks: trucks_to_try(catalog, overflow) }
  }

  Found { blocks, least_empty: max(start.least_empty, relaxed.least.empty) }
}

// Rounding may use up a yard's shifts, and then be left with loads that only that yard can take. If
// so, this starts again with more and more of those shifts held back for the end.
fn rounded_to_fit(catalog: Catalog, job: Job, known: [Workday], effort: Effort) -> List<Block> {
  var work = 0, reduced = copy job
  var best = schedule.tightened(catalog, rounding.schedule_for(catalog, job, known, edit work))
  var missing = job.missing_shifts(best)
  for attempt in 1..=6 {
    if missing.sum() == 0 or work >= effort.steps { break }
    for yard, count in missing {
      reduced.shifts[yard] = max(reduced.shifts[yard] - attempt * count, 0)
    }

    next = schedule.tightened(catalog, rounding.schedule_for(catalog, reduced, known, edit work))
    missing = job.missing_shifts(next)
    if rework.score(job, next) < rework.score(job, best) { best = next }
  }

  best
}

// Returns the trucks that would be busy all week with the shifts that each yard lacks, or else one
// for the yard that lacks most. Its spare days may do for the other yards too.
fn trucks_to_try(catalog: Catalog, overflow: [F64]) -> List<Int> {
  var trucks = overflow.map(shifts => {
    (shifts / F64(catalog.days)).to_int() else panic("the solver's numbers are finite")
  })

  if trucks.sum() == 0 {
    trucks[overflow.find_max_by(shifts => shifts) else panic("some yard lacks shifts")] = 1
  }

  trucks
}
