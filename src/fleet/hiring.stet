// Works out which extra trucks to name when the search finds no schedule that fits.
import ./catalog { Catalog }
import ./exact
import ./relaxation
import ./rework { Effort }
import ./schedule { Job, Workday }
import ./search { Shortage }

// Takes the search's failure on this job, and returns extra trucks for each yard with which it
// succeeds from any start. For a few loads, they're the fewest that would do.
pub fn enough_trucks(
  catalog: Catalog,
  job: Job,
  shortage: Shortage,
  effort: Effort = Effort {},
) -> List<Int> {
  if exact.can_solve(job) {
    return trucks_for(catalog, shortage.overflow.map(whole_part))
  }

  var extra = if shortage.is_certain {
    certainly_lacking(catalog, job)
  } else {
    trucks_to_try(catalog, shortage.overflow)
  }

  while yard_to_open(catalog, with_trucks(catalog, job, extra)) is some(yard) { extra[yard] += 1 }

  // The search itself has to find a fit. To know of a schedule that uses the trucks wouldn't do,
  // since a dispatcher who then found them might be refused again. A near miss takes seconds to
  // give up on, so each one makes the next step larger.
  var near_misses = 0
  loop {
    _ = search.run_quickly(catalog, with_trucks(catalog, job, extra), effort) catch miss {
      if not miss.is_certain { near_misses += 1 }
      for yard, count in trucks_to_try(catalog, miss.overflow) {
        extra[yard] += count * max(near_misses, 1)
      }

      continue
    }

    return extra
  }
}

// How many trucks each yard needs for these shifts.
pub fn trucks_for(catalog: Catalog, shifts: [Int]) -> List<Int> {
  shifts.map(count => count.ceil_div(catalog.days))
}

// Adds trucks, at any yards, until fractions of workdays would fit.
fn certainly_lacking(catalog: Catalog, job: Job) -> List<Int> {
  var extra = List.filled(job.shifts.size, 0), known = List<Workday>(), work = 0
  loop {
    enlarged = with_trucks(catalog, job, extra).with_every_yard()
    relaxed = relaxation.solve(catalog, enlarged, :limit, edit known, edit work)
    if not relaxed.is_short() { return extra }
    for yard, count in trucks_to_try(catalog, relaxed.overflow) { extra[yard] += count }
  }
}

// If only yards that the job leaves out could deliver some order, returns the nearest of them.
fn yard_to_open(catalog: Catalog, job: Job) -> Size? {
  trips = catalog.trips(job.with_every_yard().yards, try job.stranded_order(catalog))
  (trips.min_by(trip => trip.1.empty) else panic("every order has a trip")).0
}

// Returns the trucks that would be busy all week with the shifts that each yard lacks, or else one
// for the yard that lacks most. Its spare days may do for the other yards too.
fn trucks_to_try(catalog: Catalog, overflow: [F64]) -> List<Int> {
  var trucks = overflow.map(shifts => whole_part(shifts / F64(catalog.days)))
  if trucks.sum() == 0 {
    trucks[overflow.find_max_by(shifts => shifts) else panic("some yard lacks shifts")] = 1
  }

  trucks
}

fn with_trucks(catalog: Catalog, job: Job, extra: [Int]) -> Job {
  shifts = List.filled_by(extra.size, yard => job.shifts[yard] + extra[yard] * catalog.days)
  Job.new(job.loads, shifts)
}

fn whole_part(number: F64) -> Int {
  number.to_int() else panic("the solver's numbers are finite")
}
