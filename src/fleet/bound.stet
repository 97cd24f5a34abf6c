// Turns prices for the loads into limits that no schedule can beat.
//
// A schedule's empty driving is the price of all the loads, less what its shifts make at those
// prices. No shift makes more than its yard's best, so that gives a limit whatever the prices are.
// This uses only whole numbers, so the solver's rounding errors can weaken it but can't make it
// wrong.
import ./catalog { Catalog }
import ./offers { scale }
import ./schedule { Cost, Job }

// No schedule drives farther empty than this, since no tour does worse than its yard's own trips.
pub fn most_empty(catalog: Catalog, job: Job) -> Int {
  var most = 0
  for order, count in job.loads {
    if count == 0 { continue }
    longest = catalog.trips(job.yards, order).map(trip => trip.1.empty).max()
      else panic("every order has a trip")
    most += count * longest
  }

  most
}

// Takes the most that a shift from each yard makes. No schedule for the job's yards has fewer extra
// trucks than the result, and none without extra trucks drives less empty.
pub fn at_prices(catalog: Catalog, job: Job, prices: [Int], profits: [i128]) -> Cost {
  var least = i128(0)
  for order, count in job.loads { least += i128(prices[order]) * count }
  for yard, count in job.shifts { least -= profits[yard] * count }

  // If the limit is beyond any schedule's empty driving, extra trucks have to make up the
  // difference.
  most = most_empty(catalog, job)
  excess = least - i128(most) * scale
  if excess <= 0 {
    return Cost { extra_trucks: 0, empty: divided_up(max(least, 0), scale) }
  }

  per_truck = (profits.max() else panic("a load has a yard")) * catalog.days
  Cost { extra_trucks: divided_up(excess, per_truck), empty: most }
}

fn divided_up(amount: i128, divisor: i128) -> Int { Int((amount + divisor - 1) / divisor) }
