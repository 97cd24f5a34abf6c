import ./samples

// Returns what's wrong with the sample week once `from` is replaced by `to`.
fn mistakes_after(from: Str, to: Str) -> List<Text> {
  _ = Week.read(samples.two_valleys_json().replace(from, to)) catch e { return e.mistakes }
  []
}

test "a week is read" {
  week = samples.two_valleys()
  expect week.roads[4] == Road { from: "Easton", to: "East Sawmill", km: 2.5, kmh: 50 }
  expect week.sites()
    == ["Westby", "Easton", "Pine Ridge", "East Sawmill", "Spruce Lake", "West Pulp"]
}

test "an order for no loads is left out" {
  week = Week.read(samples.two_valleys_json().replace(`"loads": 4`, `"loads": 0`))
  expect week.orders.map(order => order.loads) == [5, 2]
}

test "a bad value is refused with its place in the file" {
  (from, to, place) = each(
    (`"loads": 4`, `"loads": -1`, "orders[1].loads"),
    (`"loads": 4`, `"loads": 1000001`, "orders[1].loads"),
    (`"kmh": 80`, `"kmh": 0`, "roads[0].kmh"),
    (`"km": 120`, `"km": -1`, "roads[0].km"),
    (`"km": 120`, `"km": 1.25`, "roads[0].km"),
    (`"wood": "chips"`, `"wood": " "`, "orders[2].wood"),
    (`"wood": "chips"`, `"wood": "a\nb"`, "orders[2].wood"),
    (`"kmh": 80`, `"kmh": 80, "one_way": true`, "roads[0]"),
    (`"shift_minutes"`, `"days": 0, "shift_minutes"`, "days"),
    (`"shift_minutes"`, `"days": 8, "shift_minutes"`, "days"),
    (`"shift_minutes"`, `"days": null, "shift_minutes"`, "days"),
    (`["bunk"]`, `["bunk"], "trucks": -1`, "yards[0].trucks"),
    (`["bunk"]`, `["bunk"], "trucks": 1001`, "yards[0].trucks"),
    (`["bunk"]`, `["bunk"], "trucks": null`, "yards[0].trucks"),
  )

  mistakes = mistakes_after(from, to)
  expect mistakes.size == 1 and mistakes[0].contains(place)
}

test "nothing may be listed twice" {
  expect mistakes_after("chip van", "bunk") == ["the trailer bunk is listed twice"]
  expect mistakes_after(`"name": "Easton"`, `"name": "Westby"`)
    == ["the yard Westby is listed twice"]
  expect mistakes_after(`"wood": "chips"`, `"wood": "pulpwood"`)
    == ["the order for pulpwood from Spruce Lake to West Pulp is listed twice"]
}

test "a misspelled name is refused" {
  expect mistakes_after(`["bunk"]`, `["bonk"]`)
    == ["the yard Westby has the trailer bonk, which isn't listed"]
  expect mistakes_after(`"forest": "Pine Ridge"`, `"forest": "Pine Rigde"`)
    == ["no road starts or ends at Pine Rigde"]
}

test "days and trucks are read" {
  source = samples.two_valleys_json()
    .replace(`"shift_minutes"`, `"days": 7, "shift_minutes"`)
    .replace(`["bunk"]`, `["bunk"], "trucks": 0`)
    .replace(`"chip van"]`, `"chip van"], "trucks": 1000`)
  week = Week.read(source)
  expect week.days == 7 and week.yards[0].trucks == 0 and week.yards[1].trucks == 1000
}

test "a week that gives only some of its days and trucks is told which are missing" {
  expect mistakes_after(`"shift_minutes"`, `"days": 5, "shift_minutes"`) == [
    "the yard Westby is missing the field trucks",
    "the yard Easton is missing the field trucks",
  ]

  expect mistakes_after(`["bunk"]`, `["bunk"], "trucks": 2`)
    == ["the yard Easton is missing the field trucks", "the week is missing the field days"]
  expect mistakes_after(`"trailers": ["`, `"trucks": 2, "trailers": ["`)
    == ["the week is missing the field days"]
}

// Returns what's wrong with the sample week once it has days, trucks and this turnaround.
fn mistakes_with_turnaround(value: Str) -> List<Text> {
  source = samples.two_valleys_json()
    .replace(`"shift_minutes"`, `"days": 5, "turnaround_minutes": ` + value + `, "shift_minutes"`)
    .replace(`"trailers": ["`, `"trucks": 2, "trailers": ["`)
  _ = Week.read(source) catch e { return e.mistakes }
  []
}

test "a turnaround is a whole number from 0 to 10,080" {
  expect mistakes_with_turnaround(each("0", "20", "10080")).is_empty()

  mistakes = mistakes_with_turnaround(each("-5", "10081", "2.5", "null", `"20"`, "true", "[]"))
  expect mistakes.size == 1 and mistakes[0].contains("turnaround_minutes")
}

test "a week without trucks can't give a turnaround, even of 0" {
  field = each(`"turnaround_minutes": 0`, `"turnaround_minutes": 20`)
  expect mistakes_after(`"shift_minutes"`, field + `, "shift_minutes"`)
    == ["the field turnaround_minutes is only for a week with days and trucks"]
}
