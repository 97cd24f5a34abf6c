import ./fleet/model
import ./samples { small_region }
import ./week { Haul, Road, Yard }

// The model follows the spec's words, and uses only the week and its road times.

// Returns how far a truck runs empty, in tenths of a kilometre, if it gets home within the shift.
fn drive(region: Region, yard: Str, hauls: [Haul]) -> Int? {
  var stops: List<Text> = [yard]
  for haul in hauls { stops += [haul.forest, haul.mill] }
  stops.push(yard)

  var minutes = hauls.size * (region.week.loading_minutes + region.week.unloading_minutes)
  var empty = 0
  for at in 0..stops.size - 1 {
    route = region.times.routes[stops[at]][stops[at + 1]]
    minutes += route.minutes
    if at % 2 == 0 { empty += route.km.units }
  }

  if minutes <= region.week.shift_minutes { empty } else { none }
}

fn carries(region: Region, name: Str, hauls: [Haul]) -> Bool {
  region.week.trailers.any(trailer => {
    trailer.name == name and hauls.all(haul => trailer.carries.has(haul.wood))
  })
}

fn least_for_tour(region: Region, hauls: [Haul]) -> Int? {
  region.week.yards
    .filter(yard => yard.trailers.any(name => carries(region, name, hauls)))
    .filter_map(yard => drive(region, yard.name, hauls))
    .min()
}

// Tries every sequence of up to three loads as the next tour, and remembers what it has worked out.
fn least_for_week(
  tours: [(List<Size>, Int)],
  left: List<Int>,
  edit known: Map<List<Int>, Int>,
) -> Int {
  if left.all(count => count == 0) { return 0 }
  if known.get(left) is some(least) { return least }

  var least = Int.max_value()
  for (orders, empty) in tours {
    var rest = copy left
    for order in orders { rest[order] -= 1 }
    if rest.all(count => count >= 0) {
      least = min(least, empty + least_for_week(tours, rest, edit known))
    }
  }

  known[left] = least
  least
}

fn least_empty(region: Region) -> Int {
  orders = region.week.orders
  tours = samples.sequences(orders.size).filter_map(sequence => {
    least_for_tour(region, sequence.map(order => orders[order].haul()))
      .map(empty => (sequence, empty))
  })

  var known = Map<List<Int>, Int>()
  least_for_week(tours, orders.map(order => Int(order.loads)), edit known)
}

test "a small week gets the least empty driving that any tours could give" (seed: u32) {
  region = small_region(seed, 4, 3)
  comparison = compare(region)
  expect comparison.new_plan.empty().units == least_empty(region)
  expect comparison.shortfall == 0
}

test "so does one with road times that only keep the rule on detours" (seed: u32) {
  region = samples.lopsided_region(seed, 4, 3)
  comparison = compare(region)
  expect comparison.new_plan.empty().units == least_empty(region)
  expect comparison.shortfall == 0
}

test "a tour goes to the first yard and trailer that drive its loads least empty" (seed: u32) {
  region = small_region(seed, 6, 3)
  for run in compare(region).new_plan.runs {
    hauls = run.tour.hauls
    var choices = List<(Int, Text, Text)>()
    for yard in region.week.yards {
      trailer = yard.trailers.first_where(name => carries(region, name, hauls)) else continue
      for sequence in samples.sequences(hauls.size) {
        if sequence.size < hauls.size or Set.of(sequence).size < hauls.size { continue }
        empty = drive(region, yard.name, sequence.map(at => hauls[at])) else continue
        choices.push((empty, yard.name, trailer))
      }
    }

    expect choices.min_by(choice => choice.0) == (run.empty.units, run.tour.yard, run.tour.trailer)
  }
}

test "where everything is in one place, nothing is combined" {
  var week = samples.two_valleys()
  for edit road in week.roads { road.km = 0 }
  region = with_road_times(week)
  expect compare(region).new_plan.runs.all(run => run.tour.hauls.size == 1)
}

test "a separate trip leaves from the yard with the least empty driving" {
  // The old module takes the quickest yard, which here runs farther empty than the other.
  var week = samples.two_valleys()
  week.orders.truncate(1)
  week.yards[0].name = "Depot"
  week.yards[1].name = "Camp"
  week.roads += [
    Road { from: "Depot", to: "Westby", km: 10.0, kmh: 100 },
    Road { from: "Camp", to: "Westby", km: 5.0, kmh: 10 },
  ]

  week.shift_minutes = 360
  region = with_road_times(week)
  comparison = compare(region)
  expect comparison.old_plan.runs[0].tour.yard == "Depot" and comparison.old_plan.empty() == 762.5
  expect comparison.new_plan.runs[0].tour.yard == "Camp" and comparison.new_plan.empty() == 712.5
}

// ## With trucks

test "up to 10 loads get the best plan that fits, or a refusal that's certain" (
  seed: u32,
  is_lopsided: Bool,
) {
  region = samples.fleet_region(seed, 5, 2, is_lopsided, has_turnaround: each(false, true))
  comparison = compare(region) catch dispatch.NoPlan(refusal) {
    expect refusal.is_certain and model.least_empty(region) is none
    return
  }

  expect comparison.new_plan.empty().units == model.least_empty(region)
  expect comparison.shortfall == 0
}

test "yards with a shift for each tour that they'd get drive no farther empty" (seed: u32) {
  var region = samples.lopsided_region(seed, 6, each(1, 9))
  unlimited = compare(region).new_plan
  empty = unlimited.empty()
  trucks = region.week.yards.map(yard => {
    unlimited.runs.filter(run => run.tour.yard == yard.name).sum(run => run.times)
  })

  region.week = samples.with_trucks(region.week, 1, trucks)
  region.week.turnaround_minutes = each(none, 10_080)
  expect compare(region).new_plan.empty() <= empty
}

fn empty_if_planned(take week: Week) -> Km? {
  region = with_road_times(week)
  comparison = compare(region) catch dispatch.NoPlan(_) { return none }
  comparison.new_plan.empty()
}

test "listing a yard with no trucks never costs a week its plan, or adds empty driving" (
  seed: u32,
) {
  set_time_limit(120s)
  var week = samples.short_hauls(seed, 8, 0, 1)
  week.yards.remove(0)
  var least = empty_if_planned(week) else return
  for at, name in ["Near", "F{seed % 8}"] {
    position = if (seed >> at) % 2 == 0 { 0 } else { week.yards.size }
    week.yards.insert(position, Yard { name, trailers: ["bunk"], trucks: 0 })
    empty = empty_if_planned(week) else panic("the week lost its plan")
    expect empty <= least
    least = empty
  }
}
