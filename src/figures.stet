// Groups and adds up a plan's tours for the report, so that report.stet only has to lay them out.
import ./plan { Plan, Run }
import ./tours { MeasuredTour, Region, Tour }
import ./trips { is_best_trip }
import ./week { Km, Name, has_no_repeats }

pub data Section { yard: Name, tour_count: Int, runs: List<Run> }

// Returns each yard's tours, with the longest first.
pub fn sections(plan: Plan) -> List<Section> {
  proved require has_no_repeats(plan.region.week)
  claim result.map(section => section.yard) == plan.region.week.yards.map(yard => yard.name)
  claim every section in result { is_section_of(plan, section) }

  // No tour is left off the sheet, and none is driven twice because two yards have it.
  claim every run in plan.runs { result.count(section => section.runs.has(run)) == 1 }

  plan.region.week.yards.map(yard => section(plan, yard.name))
}

spec fn is_section_of(plan: Plan, section: Section) -> Bool {
  own = plan.runs.filter(run => run.tour.yard == section.yard)
  is_permutation(section.runs, own) and section.tour_count == own.sum(run => run.times)
}

fn section(plan: Plan, yard: Name) -> Section {
  claim result.yard == yard and is_section_of(plan, result)
  claim every run in plan.runs { result.runs.has(run) == (run.tour.yard == yard) }

  runs = plan.runs.filter(run => run.tour.yard == yard)
  Section {
    yard,
    tour_count: runs.sum(run => run.times),
    runs: runs.sorted_by(run => -run.tour.hauls.size),
  }
}

// How far a tour's loads would run empty if each went on its best separate trip.
pub fn empty_if_separate(region: Region, tour: Tour) -> Km {
  claim any best: List<MeasuredTour> {
    best.size == tour.hauls.size
      and (every at, trip in best { is_best_trip(region, trip, tour.hauls[at]) })
      and result.units == best.sum(trip => trip.empty.units)
  }

  best = tour.hauls.map(haul => region.best_tour([haul]) else panic("every order has a trip"))
  best.sum(trip => trip.empty)
}
