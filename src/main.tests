// These tests try the whole command. Those `with scenarios` run the real main on a simulated
// machine.
import json
import server/scenarios { CommandResult, run_command }
import ./old_planner { OldPlanner }
import ./samples { example }
import ./week { Order, Road, Yard }

// The machine has the sample week in week.json.
fn with_tool(scene: fn()) {
  scenarios.run(main, autostart: false, files: [("week.json", samples.two_valleys_json())], scene)
}

// The sample week, with these days and trucks.
fn fleet_json(days: Int, trucks: [Int]) -> Text {
  json.encode(samples.with_trucks(samples.two_valleys(), days, trucks))
}

// Adds a turnaround to a week's JSON.
fn with_turnaround(week: Str, minutes: Int) -> Text {
  week.replace(`"shift_minutes"`, "\"turnaround_minutes\": {minutes}, \"shift_minutes\"")
}

fn shift_lines(week: Week) -> List<Text> {
  output_for(week).lines().filter(line => line.starts_with("  Truck")).map(line => "{line.trim()}")
}

// ## Plans

test "a week comes from a file or from standard input" with scenarios {
  with_tool(() => {
    expected = CommandResult { stdout: example("two-valleys.txt") }
    expect run_command("week.json") == expected
    expect run_command("-", input: samples.two_valleys_json()) == expected
  })
}

test "a week with no orders needs no tours" {
  var week = samples.two_valleys()
  week.orders = []
  output = output_for(week)
  expect output.starts_with("From Westby: 0 tours\n\nFrom Easton: 0 tours\n")
  expect output.contains("The new plan drives as far empty as the old one.\n")
}

test "a tour may take three loads, of three orders or of one" with scenarios {
  name = each("three-mills", "one-order")
  with_tool(() => {
    expect run_command("-", input: example("{name}.json"))
      == CommandResult { stdout: example("{name}.txt") }
  })
}

test "a tie goes to the yard listed first, but 0.2 km less empty still wins" with scenarios {
  name = each("easton-first", "easton-farther")
  with_tool(() => {
    expect run_command("-", input: example("ties/{name}.json"))
      == CommandResult { stdout: example("ties/{name}.txt") }
  })
}

// ## --circuits

test "--circuits lists the circuits in place of the plan" with scenarios {
  with_tool(() => {
    expect run_command("--circuits week.json") == CommandResult {
      stdout: "Saves 240.0 km: sawlogs from Pine Ridge to East Sawmill, "
        + "then pulpwood from Spruce Lake to West Pulp\n",
    }

    short_shift = samples.two_valleys_json().replace("600", "360")
    expect run_command("--circuits -", input: short_shift)
      == CommandResult { stdout: "No circuit saves empty driving.\n" }
  })
}

test "--circuits lists every set of loads that saves, if it fits the shift" with scenarios {
  with_tool(() => {
    input = example("three-mills.json")
    expect run_command("--circuits -", input: input)
      == CommandResult { stdout: example("three-mills-circuits.txt") }
    expect run_command("--circuits -", input: input.replace("660", "300"))
      == CommandResult { stdout: "No circuit saves empty driving.\n" }
  })
}

// ## Bad input, which ends with 2

test "bad input ends with 2" with scenarios {
  with_tool(() => {
    expect run_command("x")
      == CommandResult { exit_code: 2, stderr: "loaded-both-ways: \"x\": no such file or folder\n" }
    expect run_command("-", input: samples.two_valleys_json().replace("chip van", "bunk"))
      == CommandResult {
        exit_code: 2,
        stderr: "loaded-both-ways: the trailer bunk is listed twice\n",
      }

    expect run_command("").exit_code == 2
  })
}

test "the examples of bad input end with 2" with scenarios {
  (name, message) = each(
    ("repeated-order", "the order for sawlogs from Pine Ridge to East Sawmill is listed twice"),
    ("missing-trucks", "the yard Easton is missing the field trucks"),
    ("eight-days", `"days": must be 1 to 7`),
  )

  with_tool(() => {
    expect run_command("-", input: example("bad-input/{name}.json"))
      == CommandResult { exit_code: 2, stderr: "loaded-both-ways: {message}\n" }
  })
}

test "a turnaround that's given wrongly ends with 2, with or without --circuits" with scenarios {
  with_trucks = example("trucks/two-trailers.json")
  without = with_trucks.replace(`"days": 5,`, "").replace(`, "trucks": 2`, "")
  out_of_range = `"turnaround_minutes": must be 0 to 10080`
  (week, minutes, message) = each(
    (with_trucks, -5, out_of_range),
    (with_trucks, 10_081, out_of_range),
    (without, 20, "the field turnaround_minutes is only for a week with days and trucks"),
  )

  with_tool(() => {
    expect run_command(each("-", "--circuits -"), input: with_turnaround(week, minutes))
      == CommandResult { exit_code: 2, stderr: "loaded-both-ways: {message}\n" }
  })
}

// Changes one byte of the sample week, or cuts it off there.
test "damaged input is planned or refused, and never crashes" (position: u16, new_byte: u8?) {
  var input = samples.two_valleys_json().into_bytes()
  index = Int(position) % input.size
  if new_byte is some(byte) { input[index] = byte } else { input.truncate(index) }

  week = Week.read(input) catch e {
    expect not e.mistakes.is_empty()
    return
  }

  _ = output_for(week) catch failure {
    expect failure.problem == :undeliverable
    return
  }
}

// ## Orders that can't be delivered, which end with 1

test "a week that can't be delivered ends with 1, and prints no plan" with scenarios {
  with_tool(() => {
    input = samples.two_valleys_json().replace(`["chips"]`, `["bark"]`)
    expect run_command("-", input: input) == CommandResult {
      exit_code: 1,
      stderr: "loaded-both-ways: can't deliver chips from Spruce Lake to West Pulp: "
        + "no yard has a trailer for it\n",
    }
  })
}

test "each order at fault gets a line, with or without --circuits" with scenarios {
  with_tool(() => {
    input = samples.two_valleys_json().replace("600", "301")
    too_long = "from Spruce Lake to West Pulp: the quickest trip takes 5:02, and the shift is 5:01"
    expect run_command(each("-", "--circuits -"), input: input) == CommandResult {
      exit_code: 1,
      stderr: "loaded-both-ways: can't deliver pulpwood {too_long}\n"
        + "loaded-both-ways: can't deliver chips {too_long}\n",
    }
  })
}

test "an order that no tour could deliver is refused before the trucks are counted" with scenarios {
  with_tool(() => {
    input = fleet_json(1, [0, 0]).replace(`["chips"]`, `["bark"]`)
    expect run_command("-", input: input) == CommandResult {
      exit_code: 1,
      stderr: "loaded-both-ways: can't deliver chips from Spruce Lake to West Pulp: "
        + "no yard has a trailer for it\n",
    }
  })
}

// ## Plans with trucks

test "each example with trucks gets the plan that's kept beside it" with scenarios {
  name = each(
    "shared-work",
    "two-trailers",
    "tight-packing",
    "near-yard-hauls-only-chips",
    "near-yard-overflows-to-far",
    "truckless-yard-2-loads",
    "truckless-yard-12-loads",
    "truckless-yard-12-loads-long-day",
    "turnaround",
    "turnaround-longest-first",
    "turnaround-outlasts-shift",
    "turnaround-two-yards",
  )

  with_tool(() => {
    expect run_command("-", input: example("trucks/{name}.json"))
      == CommandResult { stdout: example("trucks/{name}.txt") }
  })
}

test "a week with trucks and no orders needs no shifts" {
  var week = samples.with_trucks(samples.two_valleys(), 7, [1000, 0])
  week.orders = []
  expect output_for(week).starts_with(
    "From Westby: 0 tours, 0 of 7,000 shifts\n\nFrom Easton: 0 tours, 0 of 0 shifts\n\nMill"
  )
}

test "Cariboo drives no farther empty for having 2 trucks at each yard for 5 days" {
  output = output_for(samples.with_trucks(Week.read(example("cariboo.json")), 5, [2, 2, 2]))
  expect output.ends_with("""
     9,482.0 km  5,650.5 km

    The new plan saves 3,831.5 km of empty driving (40.4%).
    No other choice of tours saves more.

    """)
}

test "a tight packing is still found among more than 10 loads" {
  var week = Week.read(example("trucks/tight-packing.json"))
  week.loading_minutes = 0
  week.unloading_minutes = 0
  for edit road in week.roads { road.km += 25.0 }
  week.orders.push(Order { mill: "Millside", wood: "sawlogs", forest: "Millside", loads: 50 })
  expect output_for(week).starts_with("From Millside: 56 tours, 2 of 2 shifts\n")
}

// ## Too few trucks, which ends with 1

test "too few trucks end with 1, and the message says how many more to find" with scenarios {
  with_tool(() => {
    input = fleet_json(2, [0, 0]).replace(`"loads":5`, `"loads":4`)
    expect run_command("-", input: input) == CommandResult {
      exit_code: 1,
      stderr: "loaded-both-ways: too few trucks: "
        + "2 more trucks at Westby and 1 more truck at Easton would be enough\n",
    }

    expect run_command("--circuits -", input: input) == run_command("--circuits week.json")
  })
}

test "the examples with too few trucks end with 1" with scenarios {
  (name, yard) = each(("too-few-trucks", "Millside"), ("chip-van-at-truckless-yard", "Near"))
  message = "too few trucks: 1 more truck at {yard} would be enough"
  with_tool(() => {
    expect run_command("-", input: example("refused/{name}.json"))
      == CommandResult { exit_code: 1, stderr: "loaded-both-ways: {message}\n" }
  })
}

test "a refusal names each yard that lacks trucks, unless an order is at fault" with scenarios {
  (shift_minutes, message) = each(
    ("300", "too few trucks: 2 more trucks at Westby and 1 more truck at Easton would be enough"),
    (
      "209",
      "can't deliver sawlogs from Pine Ridge to Westby: "
        + "the quickest trip takes 3:30, and the shift is 3:29",
    ),
  )

  with_tool(() => {
    input = example("refused/two-yards-lack-trucks.json").replace("300", shift_minutes)
    expect run_command("-", input: input)
      == CommandResult { exit_code: 1, stderr: "loaded-both-ways: {message}\n" }
  })
}

test "millions of loads, some on trips that take no time, are refused for want of trucks" {
  expect output_for(Week.read(example("refused/millions-of-loads.json"))) fails Failure(failure)
    and failure.problem == :no_plan
    and failure.messages[0].starts_with("too few trucks: ")
    and failure.messages[0].ends_with(" would be enough")
}

// ## Turnarounds

test "a turnaround of 0 is the same as none" with scenarios {
  name = each(
    "shared-work",
    "two-trailers",
    "tight-packing",
    "near-yard-overflows-to-far",
    "truckless-yard-2-loads",
  )
  with_tool(() => {
    expect run_command("-", input: with_turnaround(example("trucks/{name}.json"), 0))
      == CommandResult { stdout: example("trucks/{name}.txt") }
  })
}

test "--circuits ignores the turnaround" with scenarios {
  with_tool(() => {
    input = example("trucks/turnaround-two-yards.json").replace(
      `"turnaround_minutes": 25`,
      each(`"turnaround_minutes": 25`, `"turnaround_minutes": 10080`),
    )
    expect run_command("--circuits -", input: input) == CommandResult {
      stdout: "Saves 210.0 km: sawlogs from Pine Ridge to East Sawmill, "
        + "then pulpwood from Spruce Lake to West Pulp\n",
    }
  })
}

// The two tours take 5:50 of a shift of 10:00.
test "tours share a day only if the turnaround fits between them" {
  var week = Week.read(example("trucks/two-trailers.json"))
  week.turnaround_minutes = 250
  expect shift_lines(week) == ["Truck 1, day 1: tour 1 at 0:00, tour 2 at 7:30, home at 10:00"]

  week.turnaround_minutes = each(251, 10_080)
  expect shift_lines(week) == [
    "Truck 1, day 1: tour 1 at 0:00, home at 3:20",
    "Truck 1, day 2: tour 2 at 0:00, home at 2:30",
  ]
}

test "a turnaround can leave too few trucks" {
  expect output_for(
    Week.read(with_turnaround(example("trucks/tight-packing.json"), 1))
  ) fails Failure {
    problem: :no_plan,
    messages: ["too few trucks: 1 more truck at Millside would be enough"],
  }
}

test "even tours that take no time are a turnaround apart" {
  var week = Week.read(with_turnaround(example("refused/too-few-trucks.json"), 100))
  (week.loading_minutes, week.unloading_minutes) = (0, 0)
  week.orders = [Order { mill: "Millside", wood: "sawlogs", forest: "Millside", loads: 14 }]
  lines = shift_lines(week)
  expect lines.size == 2
  expect lines.all(line => line.ends_with("tour 1 at 8:20, tour 1 at 10:00, home at 10:00"))

  week.orders[0].loads = 15
  expect output_for(week) fails Failure {
    problem: :no_plan,
    messages: ["too few trucks: 1 more truck at Millside would be enough"],
  }
}

// ## Faults of the Python module, which end with 4

test "a wrong answer from the Python module is reported as that" {
  OldPlanner.out_and_back.answer_next([])
  expect output_for(samples.two_valleys()) fails Failure {
    problem: :old_module,
    messages: ["the Python module made a plan that can't be driven"],
  }
}

test "a road time that's out of range is a failure of the Python module" {
  var week = samples.two_valleys()
  for at in 0..3000 {
    from = if at == 0 { "Westby" } else { "J{at}" }
    week.roads.push(Road { from, to: "J{at + 1}", km: 40_000.0, kmh: 1 })
  }

  week.yards.push(Yard { name: "J3000", trailers: ["bunk"] })
  expect output_for(week, each(false, true)) fails Failure {
    problem: :old_module,
    messages: [
      "the Python module gave a route from Westby to J3000 that's out of range: "
        + "120,000,000.0 km in 7,200,000,000 minutes",
    ],
  }
}

// With these times, the sawlogs could go on a tour with the pulpwood, though not on a trip alone.
test "a detour that's quicker than a road time is a failure of the module, and not of an order" {
  var routes = copy samples.region_of(samples.two_valleys()).times.routes
  for yard in ["Westby", "Easton"] { routes["East Sawmill"][yard].minutes = 600 }
  OldPlanner.road_times.answer_next(routes)
  expect output_for(samples.two_valleys(), each(false, true)) fails Failure {
    problem: :old_module,
    messages: [
      "the Python module missed a quicker route from East Sawmill to Westby, by way of Pine Ridge",
    ],
  }
}

// The week has a road to Pine Ridge, and the module's answer is the one for a week that hasn't.
test "a route that's left out is a failure of the module, and not of an order" {
  var without_road = samples.two_valleys()
  without_road.roads[1].from = "Nowhere"
  OldPlanner.road_times.answer_next(samples.region_of(without_road).times.routes)
  expect output_for(samples.two_valleys(), each(false, true)) fails Failure {
    problem: :old_module,
    messages: ["the Python module gave no route from Westby to Pine Ridge, though roads join them"],
  }
}

test "no truck is sent where no road goes" {
  var without_road = samples.two_valleys()
  without_road.roads[1].from = "Nowhere"
  OldPlanner.road_times.answer_next(samples.region_of(samples.two_valleys()).times.routes)
  expect output_for(without_road, each(false, true)) fails Failure {
    problem: :old_module,
    messages: [
      "the Python module gave a route from Westby to Pine Ridge, though no roads join them",
    ],
  }
}
