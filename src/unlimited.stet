// Plans a week as if every yard had all the trucks that it could use.
import ./choice
import ./circuits
import ./plan { Plan }
import ./tours { MeasuredTour, Region }
import ./trips { are_best_trips }
import ./week { Km }

// The best possible plan saves at most `shortfall` more than this one.
pub data Unlimited { plan: Plan, shortfall: Km }

pub fn Unlimited.new(region: Region, best_trips: [MeasuredTour]) -> Unlimited {
  from region
  proved require are_best_trips(region, best_trips)

  loads = region.week.orders.map(order => Int(order.loads))
  chosen = choice.choose(circuits.list(region, best_trips), loads)
  plan = Plan.combining(region, best_trips, chosen.picks)

  // The shortfall is measured from the search's own figure, so the plan has to save just that.
  separate = Plan.combining(region, best_trips, []).empty()
  if (separate - plan.empty()).units != chosen.saving { panic("the search misjudged its saving") }

  Unlimited { plan, shortfall: Km.units(chosen.shortfall) }
}
