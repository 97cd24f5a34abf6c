// Writes the plan as the dispatcher reads it.
import unicode
import ./circuits { Circuit }
import ./clock
import ./figures { Section }
import ./plan { Plan, Run }
import ./planner { Comparison }
import ./roster { Shift }
import ./tours { Itinerary, Leg, Region, Tour, can_be_followed, is_itinerary_of, tour_minutes }
import ./week { Km, Order, has_no_repeats }

type Percent = Decimal(1)

pub fn plan_text(comparison: Comparison) -> Text {
  proved require has_no_repeats(comparison.new_plan.region.week)

  plan = comparison.new_plan
  yards = figures.sections(plan)
  tours = if comparison.roster is some(shifts) {
    List.filled_by(yards.size, at => fleet_section_text(plan, at, yards[at], shifts[at]))
  } else {
    yards.map(section => section_text(plan.region, section))
  }

  sections = tours + [
    deliveries(plan),
    comparison_table(comparison),
    verdict(comparison) + optimality(comparison.shortfall),
  ]
  sections.join("\n")
}

// Lists circuits one to a line, with the greatest saving first.
pub fn circuits_text(orders: [Order], take circuits: List<Circuit>) -> Text {
  if circuits.is_empty() { return "No circuit saves empty driving.\n" }

  circuits.sort_by_int(circuit => -circuit.saving)
  var text = ""
  for circuit in circuits {
    hauls = circuit.orders.map(order => orders[order].haul().description()).join(", then ")
    text.add("Saves {km(Km.units(circuit.saving))}: {hauls}\n")
  }

  text
}

fn section_text(region: Region, section: Section) -> Text {
  var text = "{yard_heading(section)}\n"
  for run in section.runs { text.add("\n  {run_text(region, run)}") }
  text
}

// With trucks, the tours are numbered, and the yard's shifts follow them.
fn fleet_section_text(plan: Plan, yard: Size, section: Section, shifts: [Shift]) -> Text {
  week = plan.region.week
  available = week.shifts()[yard]
  var text =
    "{yard_heading(section)}, {shifts.size.with_commas()} of {available.with_noun("shift")}\n"
  for run in section.runs {
    at = plan.runs.find(run) else panic("a section's tours are the plan's")
    text.add("\n  Tour {at + 1}: {run_text(plan.region, run)}")
  }

  if not shifts.is_empty() { text.add("\n") }
  minutes = roster.run_minutes(plan)
  for shift in shifts {
    times = figures.shift_times(plan, minutes, shift)
    text.add("  Truck {shift.truck}, day {shift.day}: ")
    for at, tour in shift.tours { text.add("tour {tour + 1} at {clock.hours(times[at])}, ") }
    text.add("home at {clock.hours(times[shift.tours.size])}\n")
  }

  text
}

fn yard_heading(section: Section) -> Text {
  "From {section.yard}: {section.tour_count.with_noun("tour", "tours")}"
}

fn run_text(region: Region, run: Run) -> Text {
  loads = run.tour.hauls.size.with_noun("load", "loads")
  var heading = "{run.times} × {run.tour.trailer}, {loads}, {km(run.empty)} empty"
  if run.tour.hauls.size > 1 {
    separate = if region.week.days is none {
      figures.empty_on_best_trips(region, run.tour)
    } else {
      region.empty_on_own_trips(run.tour)
    }

    heading.add(" ({km(separate)} as separate trips)")
  }

  rows = timetable(region, run.tour)
  "{heading}\n" + indented("    ", unicode.format_table(rows, [:right, :left, :right]))
}

// The driver gets a row for each leg of the tour, in order, and one for the time home.
fn timetable(region: Region, tour: Tour) -> List<List<Text>> {
  claim any itinerary: Itinerary {
    is_itinerary_of(region, tour, itinerary)
      and can_be_followed(region, tour.yard, itinerary)
      and itinerary.minutes == tour_minutes(region, tour)
      and result.size == itinerary.legs.size + 1
      and (every at, leg in itinerary.legs { shows_leg(result[at], leg) })
      and result[itinerary.legs.size] == [clock.hours(itinerary.minutes), "home"]
  }

  itinerary = region.itinerary(tour) else panic("a plan's tours all have roads")
  var rows: List<List<Text>> = itinerary.legs.map(leg => [
    clock.hours(leg.leaves),
    "{leg.from} → {leg.to}",
    km(leg.km),
    leg.wood else "(empty)",
  ])

  rows.push([clock.hours(itinerary.minutes), "home"])
  rows
}

spec fn shows_leg(row: [Text], leg: Leg) -> Bool {
  [time, places, length, load] = row else return false
  time == clock.hours(leg.leaves)
    and places == leg.from + " → " + leg.to
    and length == km(leg.km)
    and if leg.wood is some(wood) { load == wood } else { load == "(empty)" }
}

fn deliveries(plan: Plan) -> Text {
  var rows: List<List<Text>> = [["Mill", "Wood", "Ordered", "Delivered"]]
  for tally in figures.tallies(plan) {
    rows.push([tally.mill, tally.wood, tally.ordered.with_commas(), tally.delivered.with_commas()])
  }

  unicode.format_table(rows, [:left, :left, :right, :right])
}

fn comparison_table(comparison: Comparison) -> Text {
  unicode.format_table(
    [
      ["", "Tours", "Hours", "Loaded", "Empty"],
      totals_row("Old plan", comparison.old_plan),
      totals_row("New plan", comparison.new_plan),
    ],
    [:left, :right, :right, :right, :right],
  )
}

fn totals_row(title: Str, plan: Plan) -> List<Text> {
  totals = figures.totals(plan)
  [
    title,
    totals.tours.with_commas(),
    clock.hours(totals.minutes),
    km(totals.loaded),
    km(totals.empty),
  ]
}

fn verdict(comparison: Comparison) -> Text {
  before = comparison.old_plan.empty()
  saved = before - comparison.new_plan.empty()
  if saved == 0 { return "The new plan drives as far empty as the old one.\n" }
  if saved < 0 {
    return "The new plan drives {km(-saved)} farther empty than the old one, "
      + "which ignores the trucks.\n"
  }

  share = Percent.units(
    saved.units.mul_div(1000, before.units, :half_even) else panic("it's at most 1000")
  )
  "The new plan saves {km(saved)} of empty driving ({share}%).\n"
}

fn optimality(shortfall: Km) -> Text {
  if shortfall == 0 { return "No other choice of tours saves more.\n" }
  "Another choice of tours might save up to {km(shortfall)} more.\n"
}

fn km(distance: Km) -> Text { "{distance.text().with_commas()} km" }

fn indented(margin: Str, text: Str) -> Text {
  text.lines().map(line => "{margin}{line}\n").join("")
}
