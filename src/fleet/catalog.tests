import ../samples

test "a tour is in the catalog exactly when a plan may use it" (seed: u32, is_lopsided: Bool) {
  region = samples.fleet_region(seed, 4, 1, is_lopsided, has_turnaround: each(false, true))
  catalog = Catalog.new(region)
  for at, yard in region.week.yards {
    for orders in samples.sequences(4) {
      hauls = orders.map(order => region.week.orders[order].haul())
      var expected: Candidate? = none
      if region.tour_from(yard, hauls) is some(found)
          and (orders.size == 1 or found.empty < region.empty_on_own_trips(found.tour)) {
        minutes = region.itinerary(found.tour)?.minutes else panic("it can be driven")
        turnaround = region.week.turnaround_minutes else 0
        expected = Candidate { orders, minutes: minutes + turnaround, empty: found.empty.units }
      }

      expect catalog.tour(at, orders) == expected
    }
  }
}

test "a yard has no tours where no roads go" {
  var week = samples.with_trucks(samples.two_valleys(), 5, [1, 1])
  week.roads.remove(0)
  week.orders[0].mill = "West Pulp"
  catalog = Catalog.new(samples.region_of(week))
  expect catalog.tour(0, [0]) == Candidate { orders: [0], minutes: 92, empty: 150 }
  expect catalog.tour(1, [0]) is none and catalog.tour(0, [0, 1]) is none
}
