// Improves a schedule by planning a few of its shifts afresh, again and again. Rounding makes its
// mistakes among the last loads, and this gives them other loads to be planned with.
//
// The result is never worse than the start, and no two of a yard's shifts in it can be joined.
import random
import ./catalog { Catalog }
import ./rounding
import ./schedule { Block, Job, Workday }
import ./trading

// Reworking gives up after this many steps, or this many tries in a row that gain nothing. It
// counts steps and not time so that a week always gets the same plan.
pub data Budget { steps: Int, patience: Int }

// There are two ways to plan shifts afresh, and each has its own budget, which lasts a few seconds.
pub data Effort {
  trading: Budget = Budget { steps: 2_000_000_000, patience: 20 },
  rounding: Budget = Budget { steps: 4_000_000_000, patience: 400 },
}

// What a try costs for each block of the schedule, which it copies and tightens.
const steps_per_block = 2000

// A try draws so many shifts at random: enough to mix their loads, and few enough to be quick.
const fewest_drawn = 2
const most_drawn = 20

// Trading may also use this many of each yard's idle shifts.
const most_idle_shifts = 2

// A shift with more tours than this is seldom closed at one go.
const many_tours = 30

// Trades until the schedule fits the job's shifts, or gives up.
pub fn fit_by_trading(catalog: Catalog, job: Job, start: [Block], effort: Effort) -> List<Block> {
  var rework = Rework.new(catalog, job, start, :fit)
  rework.trade(effort.trading)
  rework.best
}

// The same by rounding.
pub fn fit_by_rounding(catalog: Catalog, job: Job, start: [Block], effort: Effort) -> List<Block> {
  var rework = Rework.new(catalog, job, start, :fit)
  rework.round(effort.rounding)
  rework.best
}

// Cuts a schedule's empty driving in both ways, and stops early if it gets down to `least_empty`.
pub fn cut_empty(
  catalog: Catalog,
  job: Job,
  start: [Block],
  least_empty: Int,
  effort: Effort,
) -> List<Block> {
  var rework = Rework.new(catalog, job, start, :fit_within(least_empty))
  rework.trade(effort.trading)
  rework.round(effort.rounding)
  rework.best
}

type Goal = fit | fit_within(empty: Int)

type Rework { catalog: read Catalog, job: read Job, goal: Goal, best: List<Block>, rng: random.Rng }

// How much of a budget has been used.
data Spent { steps: Int = 0, failures: Int = 0 }

// The shifts that a try plans afresh, and the blocks that it keeps. If a yard has more shifts in
// the schedule than it should, `surplus` is one of them.
data Draw { surplus: Workday?, others: List<Workday>, kept: List<Block> }

fn Rework.new(catalog: Catalog, job: Job, start: [Block], goal: Goal) -> Rework {
  from catalog, job

  Rework { catalog, job, goal, best: schedule.tightened(catalog, start), rng: random.new(1) }
}

fn Rework.trade(edit self, budget: Budget) {
  var spent = Spent {}
  while @goes_on(budget, spent) {
    draw = @draw(edit spent.steps)
    traded = @traded(draw, edit spent.steps)
    next = schedule.tightened(@catalog, draw.kept + traded)

    // A try that saves over 1% shows that there's much more to gain, so the steps start again.
    if 100 * schedule.empty(next) < 99 * schedule.empty(@best) { spent.steps = 0 }
    @consider(next, edit spent)
  }
}

fn Rework.round(edit self, budget: Budget) {
  var spent = Spent {}
  while @goes_on(budget, spent) {
    draw = @draw(edit spent.steps)
    rounded = @rounded(draw, edit spent.steps)
    @consider(schedule.tightened(@catalog, draw.kept + rounded), edit spent)
  }
}

fn Rework.goes_on(self, budget: Budget, spent: Spent) -> Bool {
  score = @job.score(@best)
  is_done = match @goal {
    :fit => score.missing_shifts == 0
    :fit_within(empty) => score.missing_shifts == 0 and score.empty <= empty
  }

  not is_done and spent.steps < budget.steps and spent.failures < budget.patience
}

// A tie counts as a failure, but is taken too, as it may open the way to a gain.
fn Rework.consider(edit self, take next: List<Block>, edit spent: Spent) {
  (score, to_beat) = (@job.score(next), @job.score(@best))
  spent.failures = if score < to_beat { 0 } else { spent.failures + 1 }
  if score <= to_beat { @best = next }
}

fn Rework.draw(edit self, edit work: Int) -> Draw {
  work += steps_per_block * @best.size
  var draw = Draw { surplus: none, others: [], kept: @best }
  free = @job.free_shifts(@best)
  positions = List.filled_by(@best.size, at => Size(at))
  overbooked = positions.filter(at => free[@best[at].workday.yard] < 0)
  if @rng.choice(overbooked) is some(at) { draw.surplus = take_shift(edit draw.kept, at) }

  for _ in 0..@rng.between(fewest_drawn, most_drawn) {
    if draw.kept.is_empty() { break }
    at = @rng.below(draw.kept.size)
    draw.others.push(take_shift(edit draw.kept, at))
  }

  draw
}

fn take_shift(edit blocks: List<Block>, at: Size) -> Workday {
  blocks[at].times -= 1
  if blocks[at].times == 0 { blocks.swap_remove(at).workday } else { blocks[at].workday }
}

fn Draw.shifts(self) -> List<Workday> {
  if @surplus is some(surplus) { [surplus] + @others } else { @others }
}

// Closes the surplus shift if there is one, and otherwise cuts the drawn shifts' empty driving.
fn Rework.traded(edit self, draw: Draw, edit work: Int) -> List<Block> {
  open = draw.others + @idle_shifts()
  surplus = draw.surplus else return trading.cut_empty(@catalog, open, edit @rng, edit work)
  closed = trading.close_shift(@catalog, surplus, open, edit @rng, edit work)
  closed else @making_room(draw, surplus, edit work)
}

// Takes a draw whose surplus shift couldn't be closed. If that has many tours, less empty driving
// will make room to close it later, and the idle shifts are saved for then. Otherwise this isn't
// worth the steps, and the shifts stay as they are.
fn Rework.making_room(edit self, draw: Draw, surplus: Workday, edit work: Int) -> List<Block> {
  if surplus.batches.sum(batch => batch.times) > many_tours {
    trading.cut_empty(@catalog, draw.shifts(), edit @rng, edit work)
  } else {
    draw.shifts().map(workday => Block { workday, times: 1 })
  }
}

fn Rework.idle_shifts(self) -> List<Workday> {
  var shifts = List<Workday>()
  for yard, count in @job.free_shifts(@best) {
    shifts.grow_by(count.clamp(0, most_idle_shifts), Workday { yard, batches: [] })
  }

  shifts
}

// Plans the drawn shifts' loads as a job of their own, on the shifts that the kept blocks leave.
fn Rework.rounded(self, draw: Draw, edit work: Int) -> List<Block> {
  drawn = draw.shifts()
  var loads = List.filled(@job.loads.size, 0)
  for workday in drawn {
    for order, count in workday.loads() { loads[order] += count }
  }

  shifts = @job.free_shifts(draw.kept).map(count => max(count, 0))
  rounding.schedule_for(@catalog, Job { loads, shifts, yards: @job.yards }, drawn, edit work)
}
