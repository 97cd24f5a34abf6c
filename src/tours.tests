import ./samples { chips, pulpwood, region_of, sawlogs, two_valleys }

fn both_ways() -> Tour {
  Tour { yard: "Westby", trailer: "bunk", hauls: [sawlogs, pulpwood] }
}

test "a tour is followed from its yard and back" {
  expect region_of(two_valleys()).itinerary(both_ways()) == Itinerary {
    legs: [
      Leg { leaves: 0, from: "Westby", to: "Pine Ridge", wood: none, km: 10.0 },
      Leg { leaves: 45, from: "Pine Ridge", to: "East Sawmill", wood: "sawlogs", km: 132.5 },
      Leg { leaves: 173, from: "East Sawmill", to: "Spruce Lake", wood: none, km: 22.5 },
      Leg { leaves: 236, from: "Spruce Lake", to: "West Pulp", wood: "pulpwood", km: 145.0 },
      Leg { leaves: 382, from: "West Pulp", to: "Westby", wood: none, km: 5.0 },
    ],
    minutes: 388,
    empty: 37.5,
    loaded: 277.5,
  }
}

test "a tour may fill the shift, but not overrun it" {
  var region = region_of(two_valleys())
  region.week.shift_minutes = 388
  expect region.empty_if_drivable(both_ways()) == 37.5
  region.week.shift_minutes = 387
  expect region.empty_if_drivable(both_ways()) is none
}

test "a tour needs a trailer of its own yard's that carries every load" {
  tour = each(
    Tour { yard: "Westby", trailer: "chip van", hauls: [chips] },
    Tour { yard: "Easton", trailer: "bunk", hauls: [sawlogs, chips] },
    Tour { yard: "Easton", trailer: "chip van", hauls: [sawlogs, chips] },
    Tour { yard: "Pine Ridge", trailer: "bunk", hauls: [sawlogs] },
  )

  expect region_of(two_valleys()).empty_if_drivable(tour) is none
}

test "a tour needs roads" {
  var week = two_valleys()
  _ = week.roads.remove(0)
  expect region_of(week).itinerary(both_ways()) is none
}

test "the best tour starts from the yard with the least empty driving" {
  region = region_of(two_valleys())
  expect region.best_tour([sawlogs, pulpwood])?.tour.yard == "Westby"
  expect region.best_tour([pulpwood, sawlogs])?.tour.yard == "Easton"
  expect region.best_tour([chips]) == MeasuredTour {
    tour: Tour { yard: "Easton", trailer: "chip van", hauls: [chips] },
    empty: 145.0,
  }

  expect region.best_tour([sawlogs, chips]) is none
}
