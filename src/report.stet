// Writes the plan as the dispatcher reads it.
import unicode
import ./circuits { Circuit }
import ./clock
import ./figures { Section }
import ./plan { Plan, Run }
import ./planner { Comparison }
import ./tours { Itinerary, Region }
import ./week { Km, Order, has_no_repeats }

type Percent = Decimal(1)

pub fn plan_text(comparison: Comparison) -> Text {
  proved require has_no_repeats(comparison.new_plan.region.week)

  plan = comparison.new_plan
  sections = figures.sections(plan).map(section => section_text(plan.region, section)) + [
    deliveries(plan),
    comparison_table(comparison),
    verdict(comparison) + optimality(comparison.shortfall),
  ]
  sections.join("\n")
}

// Lists circuits one to a line, with the greatest saving first.
pub fn circuits_text(orders: [Order], take circuits: List<Circuit>) -> Text {
  if circuits.is_empty() { return "No circuit saves empty driving.\n" }

  circuits.sort_by_int(circuit => -circuit.saving)
  var text = ""
  for circuit in circuits {
    hauls = circuit.orders.map(order => orders[order].haul().description()).join(", then ")
    text.add("Saves {km(Km.units(circuit.saving))}: {hauls}\n")
  }

  text
}

fn section_text(region: Region, section: Section) -> Text {
  var text = "From {section.yard}: {section.tour_count.with_noun("tour", "tours")}\n"
  for run in section.runs { text.add("\n{run_text(region, run)}") }
  text
}

fn run_text(region: Region, run: Run) -> Text {
  loads = run.tour.hauls.size.with_noun("load", "loads")
  var heading = "{run.times} × {run.tour.trailer}, {loads}, {km(run.empty)} empty"
  if run.tour.hauls.size > 1 {
    heading.add(" ({km(figures.empty_if_separate(region, run.tour))} as separate trips)")
  }

  itinerary = itinerary_of(region, run)
  var rows: List<List<Text>> = itinerary.legs.map(leg => [
    clock.hours(leg.leaves),
    "{leg.from} → {leg.to}",
    km(leg.km),
    leg.wood else "(empty)",
  ])

  rows.push([clock.hours(itinerary.minutes), "home"])
  "  {heading}\n" + indented("    ", unicode.format_table(rows, [:right, :left, :right]))
}

// Counts what the tours deliver, and not what was ordered, so that a reader can compare the two.
fn deliveries(plan: Plan) -> Text {
  var ordered = Map<(Text, Text), Int>(), delivered = Map<(Text, Text), Int>()
  for order in plan.region.week.orders {
    ordered.get_or_insert((order.mill, order.wood), 0) += order.loads
  }

  for run in plan.runs {
    for haul in run.tour.hauls {
      delivered.get_or_insert((haul.mill, haul.wood), 0) += run.times
    }
  }

  var rows: List<List<Text>> = [["Mill", "Wood", "Ordered", "Delivered"]]
  for (mill, wood) in ordered.keys().sorted() {
    rows.push([
      mill,
      wood,
      ordered[(mill, wood)].with_commas(),
      delivered[(mill, wood)].with_commas(),
    ])
  }

  unicode.format_table(rows, [:left, :left, :right, :right])
}

fn comparison_table(comparison: Comparison) -> Text {
  unicode.format_table(
    [
      ["", "Tours", "Hours", "Loaded", "Empty"],
      totals("Old plan", comparison.old_plan),
      totals("New plan", comparison.new_plan),
    ],
    [:left, :right, :right, :right, :right],
  )
}

fn totals(title: Str, plan: Plan) -> List<Text> {
  [
    title,
    plan.runs.sum(run => run.times).with_commas(),
    clock.hours(plan.runs.sum(run => itinerary_of(plan.region, run).minutes * run.times)),
    km(plan.runs.sum(run => itinerary_of(plan.region, run).loaded * run.times)),
    km(plan.empty()),
  ]
}

fn verdict(comparison: Comparison) -> Text {
  before = comparison.old_plan.empty()
  saved = before - comparison.new_plan.empty()
  if saved == 0 { return "The new plan drives as far empty as the old one.\n" }

  share = Percent.units(
    saved.units.mul_div(1000, before.units, :half_even) else panic("it's at most 1000")
  )
  "The new plan saves {km(saved)} of empty driving ({share}%).\n"
}

fn optimality(shortfall: Km) -> Text {
  if shortfall == 0 { return "No other choice of tours saves more.\n" }
  "Another choice of tours might save up to {km(shortfall)} more.\n"
}

fn itinerary_of(region: Region, run: Run) -> Itinerary {
  region.itinerary(run.tour) else panic("a plan's tours all have roads")
}

fn km(distance: Km) -> Text { "{distance.text().with_commas()} km" }

fn indented(margin: Str, text: Str) -> Text {
  text.lines().map(line => "{margin}{line}\n").join("")
}
