// Looks for the schedule with the least empty driving that the yards have trucks for.
import ./catalog { Catalog }
import ./exact
import ./relaxation
import ./rework { Effort }
import ./rounding
import ./schedule { Block, Cost, Job, Workday }

// The best schedule that was found. None has fewer extra trucks than `least` does, and none that
// needs no extra trucks drives less empty than it does.
pub data Outcome { blocks: List<Block>, least: Cost }

// `start` is what's known without regard to the trucks. If it fits them, the result is no worse.
pub fn run(catalog: Catalog, job: Job, start: Outcome, effort: Effort = Effort {}) -> Outcome {
  var work = 0
  if job.loads.sum() <= exact.most_loads {
    blocks = schedule.tightened(catalog, exact.best(catalog, job, edit work))
    return Outcome { least: schedule.cost(catalog, job, blocks), blocks }
  }

  if schedule.cost(catalog, job, start.blocks).extra_trucks == 0 { return start }

  var known: List<Workday> = start.blocks.map(block => block.workday)
  least = max(start.least, relaxation.solve(catalog, job, :limit, edit known, edit work).least)
  rounded = rounding.schedule_for(catalog, job, known, edit work)
  Outcome { blocks: rework.improved(catalog, job, rounded, least.empty, effort), least }
}
