// Improves a schedule by planning a few of its shifts afresh, again and again. Rounding makes its
// mistakes among the last loads, and this gives them other loads to be planned with.
import random
import ./catalog { Catalog }
import ./rounding
import ./schedule { Block, Job, Workday }

// It gives up after this many steps, which take a few seconds, or this many tries in a row that
// gain nothing. It counts steps and not time so that a week always gets the same plan.
pub data Effort { steps: Int = 4_000_000_000, patience: Int = 400 }

// Stops early once the schedule fits the job's shifts and drives at most `goal` empty. The result
// is never worse, and no two of a yard's shifts in it can be joined.
pub fn improved(
  catalog: Catalog,
  job: Job,
  start: [Block],
  goal: Int,
  effort: Effort,
) -> List<Block> {
  var best = schedule.tightened(catalog, start), rng = random.new(1), work = 0, failures = 0
  while score(job, best) > (0, goal) and work < effort.steps and failures < effort.patience {
    next = reworked(catalog, job, best, edit rng, edit work)
    failures = if score(job, next) < score(job, best) { 0 } else { failures + 1 }

    // A tie is taken too, as it may open the way to a gain.
    if score(job, next) <= score(job, best) { best = next }
  }

  best
}

// This counts the shifts that are missing and not the trucks, so that each one that's saved shows.
pub fn score(job: Job, blocks: [Block]) -> (Int, Int) {
  (job.missing_shifts(blocks).sum(), schedule.empty(blocks))
}

fn reworked(
  catalog: Catalog,
  job: Job,
  take kept: List<Block>,
  edit rng: random.Rng,
  edit work: Int,
) -> List<Block> {
  work += 2000 * kept.size
  var freed = List<Workday>()
  free = job.free_shifts(kept)
  positions = List.filled_by(kept.size, at => Size(at))
  if rng.choice(positions.filter(at => free[kept[at].workday.yard] < 0)) is some(at) {
    freed.push(take_shift(edit kept, at))
  }

  for _ in 0..rng.between(2, 20) {
    if kept.is_empty() { break }
    at = rng.below(kept.size)
    freed.push(take_shift(edit kept, at))
  }

  var loads = List.filled(job.loads.size, 0)
  for workday in freed {
    for order, count in workday.loads() { loads[order] += count }
  }

  part = Job { loads, shifts: job.free_shifts(kept).map(count => max(count, 0)) }
  schedule.tightened(catalog, kept + rounding.schedule_for(catalog, part, freed, edit work))
}

fn take_shift(edit blocks: List<Block>, at: Size) -> Workday {
  blocks[at].times -= 1
  if blocks[at].times == 0 { blocks.swap_remove(at).workday } else { blocks[at].workday }
}
