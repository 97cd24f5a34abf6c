import ./week { Km }

// Checks the routes between two sites, where only the one from A to B is in doubt.
fn check_route(route: Route) -> RoadTimes {
  nowhere = Route { minutes: 0, km: 0.0 }
  routes: Routes = Map.of_pairs([
    ("A", Map.of_pairs([("A", nowhere), ("B", route)])),
    ("B", Map.of_pairs([("B", nowhere)])),
  ])

  RoadTimes.checked(routes, ["A", "B"])
}

test "a route may reach each limit" {
  route = each(
    Route { minutes: 0, km: 0.0 },
    Route { minutes: 60, km: 200.0 },
    Route { minutes: 4_294_967_295, km: 1_000_000_000.0 },
  )

  expect check_route(route).route("A", "B") == route
}

test "a route that passes a limit is refused" {
  route = each(
    Route { minutes: -1, km: 0.0 },
    Route { minutes: 1, km: -0.1 },
    Route { minutes: 60, km: 200.1 },
    Route { minutes: 4_294_967_296, km: 1.0 },
    Route { minutes: 4_294_967_295, km: 1_000_000_000.1 },
    Route { minutes: Int.max_value(), km: Km.units(Int.max_value()) },
  )

  expect check_route(route) fails WrongRoadTimes.out_of_range("A", "B", route)
}

test "no site may be left out" {
  expect RoadTimes.checked(Map(), ["A"]) fails WrongRoadTimes.left_out("A")
}
