// Puts a plan's tours on trucks and days. Whatever grouped them into shifts needs no proof, since a
// grouping that would break a rule is a panic here.
import ./plan { Plan }
import ./tours { tour_minutes }
import ./week { Days, Week, Yard }

// One truck's day. It drives these tours in turn, and each is a position in the plan's runs.
pub data Shift { truck: Int, day: Int, tours: List<Size> }

// Each yard's shifts, in the order of the week's yards.
pub type Roster = List<List<Shift>>

// ## The rules, as the claims state them

pub spec fn is_roster_of(plan: Plan, roster: [List<Shift>]) -> Bool {
  roster.size == plan.region.week.yards.size
    and every at, shifts in roster { are_shifts_of(plan, plan.region.week.yards[at], shifts) }
}

spec fn are_shifts_of(plan: Plan, yard: Yard, shifts: [Shift]) -> Bool {
  drive_own_tours(plan, yard, shifts)
    and have_trucks(plan.region.week, yard, shifts)
    and are_well_filled(plan, shifts)
}

// Each of the yard's tours is driven just as often as the plan says, and no other yard's ever is.
spec fn drive_own_tours(plan: Plan, yard: Yard, shifts: [Shift]) -> Bool {
  (every shift in shifts {
    every tour in shift.tours { tour < plan.runs.size }
  })
    and every at, run in plan.runs {
      shifts.sum(shift => shift.tours.count_of(at))
        == if run.tour.yard == yard.name { run.times } else { 0 }
    }
}

// Each shift is on a truck that the yard has and a day of the week, and has that day to itself.
spec fn have_trucks(week: Week, yard: Yard, shifts: [Shift]) -> Bool {
  trucks = yard.trucks else return false
  days = week.days else return false
  (every shift in shifts { 1 <= shift.truck <= trucks and 1 <= shift.day <= days })
    and shifts.all_distinct(shift => (shift.truck, shift.day))
}

// Every truck is home by the end of its shift, and no two shifts could be joined into one.
spec fn are_well_filled(plan: Plan, shifts: [Shift]) -> Bool {
  every at, shift in shifts {
    length_of(plan, shift.tours) <= plan.region.week.shift_minutes and every earlier in 0..at {
      length_of(plan, shifts[earlier].tours + shift.tours) > plan.region.week.shift_minutes
    }
  }
}

// The minutes that these tours take, with a turnaround between each and the next.
pub spec fn length_of(plan: Plan, tours: [Size]) -> Int {
  tours.sum(tour => minutes_of(plan, tour)) + max(tours.size - 1, 0) * turnaround_of(plan)
}

pub spec fn turnaround_of(plan: Plan) -> Int { plan.region.week.turnaround_minutes else 0 }

pub spec fn minutes_of(plan: Plan, tour: Int) -> Int {
  if plan.runs.get(tour) is some(run) { tour_minutes(plan.region, run.tour) } else { 0 }
}

// ## The code

// Takes the tours of each yard's shifts, with the longest shift first. They fill truck 1's days,
// and then truck 2's.
pub fn checked(plan: Plan, groups: [List<List<Size>>]) -> Roster {
  claim is_roster_of(plan, result)

  week = plan.region.week
  days = week.days else panic("only a week with trucks has shifts")
  minutes = run_minutes(plan)
  var roster = List<List<Shift>>()
  for at, yard in week.yards {
    shifts = numbered(groups[at], days, yard.trucks else panic("every yard has trucks"))
    check_tours(plan, yard, shifts)
    check_lengths(plan, minutes, shifts)
    roster.push(shifts)
  }

  roster
}

fn numbered(groups: [List<Size>], days: Days, trucks: Int) -> List<Shift> {
  claim every shift in result { 1 <= shift.truck <= trucks and 1 <= shift.day <= days }
  claim result.all_distinct(shift => (shift.truck, shift.day))

  if groups.size > trucks * days { panic("a yard was given more shifts than it has") }
  List.filled_by(groups.size, at => Shift {
    truck: at / days + 1,
    day: at % days + 1,
    tours: groups[at],
  })
}

fn check_tours(plan: Plan, yard: Yard, shifts: [Shift]) {
  claim drive_own_tours(plan, yard, shifts)

  var driven = List.filled(plan.runs.size, 0)
  for done, shift in shifts {
    invariant every at, count in driven {
      count == shifts[..done].sum(earlier => earlier.tours.count_of(at))
    }

    count_tours(edit driven, shift.tours)
  }

  for at, run in plan.runs {
    if driven[at] != if run.tour.yard == yard.name { run.times } else { 0 } {
      panic("a yard's shifts don't drive just its tours")
    }
  }
}

fn count_tours(edit driven: [Int], tours: [Size]) {
  claim every tour in tours { tour < driven.size }
  claim every at, count in driven { count == (old driven)[at] + tours.count_of(at) }

  for tour in tours { driven[tour] += 1 }
}

fn check_lengths(plan: Plan, minutes: [Int], shifts: [Shift]) {
  proved require are_run_minutes(plan, minutes)
  claim are_well_filled(plan, shifts)

  limit = plan.region.week.shift_minutes
  turnaround = plan.region.week.turnaround()
  var shortest: Int? = none
  for done, shift in shifts {
    invariant are_well_filled(plan, shifts[..done])
    invariant every at in 0..done {
      shortest is some(least) and least <= length_of(plan, shifts[at].tours)
    }

    if shift.tours.is_empty() { panic("a shift has no tours") }
    length = shift.tours.sum(tour => minutes[tour]) + (shift.tours.size - 1) * turnaround
    if length > limit { panic("a shift is too long") }
    if shortest is some(other) and other + turnaround + length <= limit {
      panic("two shifts could be one")
    }

    shortest = min(length, shortest else length)
  }
}

pub spec fn are_run_minutes(plan: Plan, minutes: [Int]) -> Bool {
  minutes.size == plan.runs.size and every at, length in minutes { length == minutes_of(plan, at) }
}

// How long each of the plan's tours takes.
pub fn run_minutes(plan: Plan) -> List<Int> {
  claim are_run_minutes(plan, result)

  plan.runs.map(run => {
    plan.region.itinerary(run.tour)?.minutes else panic("a plan's tours all have roads")
  })
}
