import ./samples

// Returns what's wrong with the sample week once `from` is replaced by `to`.
fn mistakes_after(from: Str, to: Str) -> List<Text> {
  _ = Week.read(samples.two_valleys_json().replace(from, to)) catch e { return e.mistakes }
  []
}

test "a week is read" {
  week = samples.two_valleys()
  expect week.roads[4] == Road { from: "Easton", to: "East Sawmill", km: 2.5, kmh: 50 }
  expect week.sites()
    == ["Westby", "Easton", "Pine Ridge", "East Sawmill", "Spruce Lake", "West Pulp"]
}

test "an order for no loads is left out" {
  week = Week.read(samples.two_valleys_json().replace(`"loads": 4`, `"loads": 0`))
  expect week.orders.map(order => order.loads) == [5, 2]
}

test "a bad value is refused with its place in the file" {
  (from, to, place) = each(
    (`"loads": 4`, `"loads": -1`, "orders[1].loads"),
    (`"loads": 4`, `"loads": 1000001`, "orders[1].loads"),
    (`"kmh": 80`, `"kmh": 0`, "roads[0].kmh"),
    (`"km": 120`, `"km": -1`, "roads[0].km"),
    (`"km": 120`, `"km": 1.25`, "roads[0].km"),
    (`"wood": "chips"`, `"wood": " "`, "orders[2].wood"),
    (`"wood": "chips"`, `"wood": "a\nb"`, "orders[2].wood"),
    (`"kmh": 80`, `"kmh": 80, "one_way": true`, "roads[0]"),
  )

  mistakes = mistakes_after(from, to)
  expect mistakes.size == 1 and mistakes[0].contains(place)
}

test "nothing may be listed twice" {
  expect mistakes_after("chip van", "bunk") == ["the trailer bunk is listed twice"]
  expect mistakes_after(`"name": "Easton"`, `"name": "Westby"`)
    == ["the yard Westby is listed twice"]
  expect mistakes_after(`"wood": "chips"`, `"wood": "pulpwood"`)
    == ["the order for pulpwood from Spruce Lake to West Pulp is listed twice"]
}

test "a misspelled name is refused" {
  expect mistakes_after(`["bunk"]`, `["bonk"]`)
    == ["the yard Westby has the trailer bonk, which isn't listed"]
  expect mistakes_after(`"forest": "Pine Ridge"`, `"forest": "Pine Rigde"`)
    == ["no road starts or ends at Pine Rigde"]
}
