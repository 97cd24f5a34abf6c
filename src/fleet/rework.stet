// Improves a schedule by planning a few of its shifts afresh, again and again. Rounding makes its
// mistakes among the last loads, and this gives them other loads to be planned with.
import random
import ./catalog { Catalog }
import ./rounding
import ./schedule { Block, Job, Workday }
import ./trading

// It gives up after this many steps, which take a few seconds, or this many tries in a row that
// gain nothing. It counts steps and not time so that a week always gets the same plan.
pub data Effort { steps: Int = 4_000_000_000, patience: Int = 400 }

// Each way of planning shifts afresh gets one part in so many of the steps and of the patience.
pub table Method | steps_divisor: Int | patience_divisor: Int {
  trading        | 2                  | 20
  rounding       | 1                  | 1
}

// Stops early once the schedule fits the job's shifts and drives at most `goal` empty. The result
// is never worse, and no two of a yard's shifts in it can be joined.
pub fn improved(
  catalog: Catalog,
  job: Job,
  start: [Block],
  goal: Int,
  effort: Effort,
  methods: [Method] = Method.all,
) -> List<Block> {
  var best = schedule.tightened(catalog, start), rng = random.new(1)
  for method in methods {
    var work = 0, failures = 0
    while score(job, best) > (0, goal)
        and work * method.steps_divisor < effort.steps
        and failures * method.patience_divisor < effort.patience {
      next = reworked(catalog, job, best, method, edit rng, edit work)

      // A schedule that's this far from the best is worth starting the count again for.
      if method == :trading and 100 * schedule.empty(next) < 99 * schedule.empty(best) { work = 0 }
      failures = if score(job, next) < score(job, best) { 0 } else { failures + 1 }

      // A tie is taken too, as it may open the way to a gain.
      if score(job, next) <= score(job, best) { best = next }
    }
  }

  best
}

// This counts the shifts that are missing and not the trucks, so that each one that's saved shows.
pub fn score(job: Job, blocks: [Block]) -> (Int, Int) {
  (job.missing_shifts(blocks).sum(), schedule.empty(blocks))
}

fn reworked(
  catalog: Catalog,
  job: Job,
  take kept: List<Block>,
  method: Method,
  edit rng: random.Rng,
  edit work: Int,
) -> List<Block> {
  work += 2000 * kept.size
  var freed = List<Workday>()
  free = job.free_shifts(kept)
  positions = List.filled_by(kept.size, at => Size(at))
  if rng.choice(positions.filter(at => free[kept[at].workday.yard] < 0)) is some(at) {
    freed.push(take_shift(edit kept, at))
  }

  for _ in 0..rng.between(2, 20) {
    if kept.is_empty() { break }
    at = rng.below(kept.size)
    freed.push(take_shift(edit kept, at))
  }

  replanned = match method {
    :trading => traded(catalog, freed, free, edit rng, edit work)
    :rounding => rounded(catalog, job, freed, job.free_shifts(kept), edit work)
  }

  schedule.tightened(catalog, kept + replanned)
}

// A shift with more tours than this is seldom closed at one go.
const many_tours = 30

// `free` is each yard's spare shifts. If the first freed one's yard has too few, it tries to close
// that one.
fn traded(
  catalog: Catalog,
  freed: [Workday],
  free: [Int],
  edit rng: random.Rng,
  edit work: Int,
) -> List<Block> {
  var shifts = copy freed
  for yard, count in free {
    shifts.grow_by(count.clamp(0, 2), Workday { yard, batches: [] })
  }

  if free[freed[0].yard] >= 0 {
    return trading.cut_empty(catalog, shifts, edit rng, edit work)
  }

  if trading.close_shift(catalog, shifts[0], shifts[1..], edit rng, edit work) is some(blocks) {
    return blocks
  }

  if freed[0].batches.sum(batch => batch.times) <= many_tours {
    return freed.map(workday => Block { workday, times: 1 })
  }

  // It's kept for now, and so are the spare shifts. Less empty driving will make room to close it.
  trading.cut_empty(catalog, freed, edit rng, edit work)
}

fn rounded(
  catalog: Catalog,
  job: Job,
  freed: [Workday],
  free: [Int],
  edit work: Int,
) -> List<Block> {
  var loads = List.filled(job.loads.size, 0)
  for workday in freed {
    for order, count in workday.loads() { loads[order] += count }
  }

  rounding.schedule_for(
    catalog,
    Job { ..job, loads, shifts: free.map(count => max(count, 0)) },
    freed,
    edit work,
  )
}

fn take_shift(edit blocks: List<Block>, at: Size) -> Workday {
  blocks[at].times -= 1
  if blocks[at].times == 0 { blocks.swap_remove(at).workday } else { blocks[at].workday }
}
