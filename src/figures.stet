// Groups and adds up a plan's tours for the report, so that report.stet only has to lay them out.
import ./plan { Delivery, Plan, Run, ordered, received, total_empty }
import ./roster { Shift, are_run_minutes, length_of, minutes_of, turnaround_of }
import ./tours { MeasuredTour, Region, Tour, loaded_distance, tour_minutes }
import ./trips { is_best_trip }
import ./week { Km, Name, has_no_repeats }

pub data Section { yard: Name, tour_count: Int, runs: List<Run> }

// Returns each yard's tours, with the most loads first. With trucks, they keep the plan's order,
// which gives them their numbers.
pub fn sections(plan: Plan) -> List<Section> {
  proved require has_no_repeats(plan.region.week)
  claim result.map(section => section.yard) == plan.region.week.yards.map(yard => yard.name)
  claim every section in result { is_section_of(plan, section) }

  // No tour is left off the sheet, and none is driven twice because two yards have it.
  claim every run in plan.runs { result.count(section => section.runs.has(run)) == 1 }

  plan.region.week.yards.map(yard => section(plan, yard.name))
}

spec fn is_section_of(plan: Plan, section: Section) -> Bool {
  own = plan.runs.filter(run => run.tour.yard == section.yard)
  is_permutation(section.runs, own) and section.tour_count == own.sum(run => run.times)
}

fn section(plan: Plan, yard: Name) -> Section {
  claim result.yard == yard and is_section_of(plan, result)
  claim every run in plan.runs { result.runs.has(run) == (run.tour.yard == yard) }

  runs = plan.runs.filter(run => run.tour.yard == yard)
  Section {
    yard,
    tour_count: runs.sum(run => run.times),
    runs: if plan.region.week.days is none {
      runs.sorted_by(run => -run.tour.hauls.size)
    } else {
      runs
    },
  }
}

// How far a tour's loads would run empty if each went on its best separate trip.
pub fn empty_on_best_trips(region: Region, tour: Tour) -> Km {
  claim any best: List<MeasuredTour> {
    best.size == tour.hauls.size
      and (every at, trip in best { is_best_trip(region, trip, tour.hauls[at]) })
      and result.units == best.sum(trip => trip.empty.units)
  }

  best = tour.hauls.map(haul => region.best_tour([haul]) else panic("every order has a trip"))
  best.sum(trip => trip.empty)
}

// Returns when each of a shift's tours starts, and then when the truck is home.
pub fn shift_times(plan: Plan, minutes: [Int], shift: Shift) -> List<Int> {
  proved require are_run_minutes(plan, minutes)
  claim result.size == shift.tours.size + 1

  // The first tour leaves at once, and each later one just the turnaround after the last is home.
  claim result[0] == 0
  claim every at in 1..shift.tours.size {
    result[at] == result[at - 1] + minutes_of(plan, shift.tours[at - 1]) + turnaround_of(plan)
  }

  // The day ends as its last tour does, and that's the length that has to fit the shift.
  claim if shift.tours.last() is some(tour) {
    result[shift.tours.size] == result[shift.tours.size - 1] + minutes_of(plan, tour)
  }

  claim result[shift.tours.size] == length_of(plan, shift.tours)

  var times = List<Int>(), now = 0
  for at, tour in shift.tours {
    if at > 0 { now += plan.region.week.turnaround() }
    times.push(now)
    now += minutes[tour]
  }

  times.push(now)
  times
}

// The loads of one kind of wood that a mill ordered, and that the tours bring it.
pub data Tally { mill: Name, wood: Name, ordered: Int, delivered: Int }

// Counts what the tours deliver, and not what was ordered, so that a reader can compare the two.
pub fn tallies(plan: Plan) -> List<Tally> {
  claim every row in result { is_tally_of(plan, row) and row.delivered == row.ordered }
  claim result.all_distinct(row => (row.mill, row.wood))
  claim every order in plan.region.week.orders {
    any row in result { row.mill == order.mill and row.wood == order.wood }
  }

  wanted = Set.of(plan.region.week.orders.map(order => (order.mill, order.wood)))
  wanted.keys().sorted().map(((mill, wood)) => tally(plan, mill, wood))
}

spec fn is_tally_of(plan: Plan, tally: Tally) -> Bool {
  delivery = Delivery { mill: tally.mill, wood: tally.wood, forest: none }
  tally.ordered == ordered(plan.region.week.orders, delivery)
    and tally.delivered == received(plan.runs, delivery)
}

fn tally(plan: Plan, mill: Name, wood: Name) -> Tally {
  claim result.mill == mill and result.wood == wood and is_tally_of(plan, result)

  Tally {
    mill,
    wood,
    ordered: plan.region.week.orders.sum(order => if order.mill == mill and order.wood == wood {
      Int(order.loads)
    } else {
      0
    }),
    delivered: plan.runs.sum(
      run => run.times * run.tour.hauls.count(haul => haul.mill == mill and haul.wood == wood)
    ),
  }
}

pub data Totals { tours: Int = 0, minutes: Int = 0, loaded: Km = 0, empty: Km = 0 }

pub fn totals(plan: Plan) -> Totals {
  claim result.tours == plan.runs.sum(run => run.times)
  claim result.minutes == plan.runs.sum(run => run.times * tour_minutes(plan.region, run.tour))
  claim result.loaded.units
    == plan.runs.sum(run => run.times * loaded_distance(plan.region.times, run.tour))
  claim result.empty.units == total_empty(plan.runs)

  var totals = Totals { empty: plan.empty() }
  for run in plan.runs {
    itinerary = plan.region.itinerary(run.tour) else panic("a plan's tours all have roads")
    totals.tours += run.times
    totals.minutes += run.times * itinerary.minutes
    totals.loaded += itinerary.loaded * run.times
  }

  totals
}
