// Plans a week twice: as the old module would, and with combined tours.
import ./fleet/dispatch
import ./network { is_reachable }
import ./old_planner
import ./plan { Plan, is_out_and_back, total_empty }
import ./road_times { RoadTimes, is_joined }
import ./roster { Roster, is_roster_of }
import ./tours { Region, is_from_best_yard }
import ./trips { has_undeliverable_order }
import ./unlimited { Unlimited }
import ./week { Km, Week, is_site }

// The best possible plan saves at most `shortfall` more than the new one, which has a roster if the
// week has trucks.
pub data Comparison { old_plan: Plan, new_plan: Plan, roster: Roster?, shortfall: Km }

pub fn with_road_times(take week: Week) -> Region {
  claim if succeeds { identical(result.week, old week) }

  // No order is blamed for a route that was left out, and no truck is sent where no road goes.
  claim every from: Text {
    every to: Text {
      if succeeds and is_site(result.week, from) and is_site(result.week, to) {
        is_joined(result.times.routes, from, to) == is_reachable(result.week.roads, from, to)
      }
    }
  }

  sites = week.sites()
  times = RoadTimes.checked(old_planner.road_times(week), sites)
  times.check_against(week.roads, sites)
  Region { times, week }
}

pub fn compare(region: Region) -> Comparison {
  claim (fails trips.Undeliverable(_)) == has_undeliverable_order(region)
  claim if succeeds {
    identical(result.old_plan.region, region) and identical(result.new_plan.region, region)
  }

  // The plan to beat is the one that the old module made.
  claim if succeeds {
    any old_planner.out_and_back(_, _) returned trucks { is_out_and_back(result.old_plan, trucks) }
  }

  // Without trucks, nobody is worse off for switching: the new plan never drives farther empty than
  // the old, and there always is one.
  claim if fails dispatch.NoPlan(_) { region.week.days is not none }
  claim if succeeds and region.week.days is none {
    total_empty(result.new_plan.runs) <= total_empty(result.old_plan.runs)
  }

  // A dispatcher can prefer a yard by listing it first.
  claim if succeeds and region.week.days is none {
    every run in result.new_plan.runs { is_from_best_yard(region, run.tour) }
  }

  // With trucks, every tour is on a shift that its yard has.
  claim if succeeds { (result.roster is none) == (region.week.days is none) }
  claim if succeeds and result.roster is some(shifts) { is_roster_of(result.new_plan, shifts) }

  best_trips = trips.best_trips(region)
  old_plan = Plan.out_and_back(region, old_planner.out_and_back(region.week, region.times.routes))
  unlimited = Unlimited.new(region, best_trips)
  if region.week.days is none {
    return Comparison {
      old_plan,
      new_plan: unlimited.plan,
      roster: none,
      shortfall: unlimited.shortfall,
    }
  }

  fitted = dispatch.fit(region, unlimited)
  Comparison { old_plan, new_plan: fitted.plan, roster: fitted.roster, shortfall: fitted.shortfall }
}
