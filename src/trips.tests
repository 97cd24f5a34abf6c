import ./samples { region_of, two_valleys }

fn reasons(region: Region) -> List<Text> {
  _ = best_trips(region) catch refusal { return refusal.faults.map(fault => fault.message()) }
  []
}

test "each order gets the trip with the least empty driving" {
  trips = best_trips(region_of(two_valleys()))

  // Both yards lie on the way back from each mill, so the first that has the trailer is used.
  expect trips.map(trip => "{trip.tour.yard} {trip.empty}")
    == ["Westby 132.5", "Westby 145.0", "Easton 145.0"]
}

test "an order that no trailer can carry is refused" {
  var week = two_valleys()
  week.yards[1].trailers = ["bunk"]
  expect reasons(region_of(week))
    == ["can't deliver chips from Spruce Lake to West Pulp: no yard has a trailer for it"]
}

test "every order that overruns the shift is named" {
  var week = two_valleys()
  week.shift_minutes = 301
  too_long = "the quickest trip takes 5:02, and the shift is 5:01"
  expect reasons(region_of(week)) == [
    "can't deliver pulpwood from Spruce Lake to West Pulp: {too_long}",
    "can't deliver chips from Spruce Lake to West Pulp: {too_long}",
  ]
  expect best_trips(region_of(week)) fails Undeliverable { .. }
}

test "only the orders at fault are named, each with its own reason" {
  var week = two_valleys()
  week.orders.swap(0, 1)
  week.shift_minutes = 266
  week.yards[1].trailers = ["bunk"]
  expect best_trips(region_of(week)) fails Undeliverable {
    faults: [
      Fault { haul: samples.pulpwood, obstacle: :too_long(302, 266) },
      Fault { haul: samples.chips, obstacle: :no_trailer },
    ],
  }
}

test "an order that no roads serve is refused" {
  var week = two_valleys()
  week.roads[1].from = "Nowhere"
  expect reasons(region_of(week)) == [
    "can't deliver sawlogs from Pine Ridge to East Sawmill: "
      + "no roads join its forest, its mill and a yard with a trailer for it",
  ]
}
