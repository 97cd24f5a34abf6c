// Looks for the schedule with the least empty driving that the yards have trucks for.
import ./catalog { Catalog }
import ./exact
import ./schedule { Block, Cost, Job }

// The best schedule that was found. None has fewer extra trucks than `least` does, and none that
// needs no extra trucks drives less empty than it does.
pub data Outcome { blocks: List<Block>, least: Cost }

// `start` is what's known without regard to the trucks. If it fits them, the result is no worse.
pub fn run(catalog: Catalog, job: Job, start: Outcome) -> Outcome {
  if job.loads.sum() <= exact.most_loads {
    blocks = schedule.tightened(catalog, exact.best(catalog, job))
    return Outcome { least: schedule.cost(catalog, job, blocks), blocks }
  }

  start
}
