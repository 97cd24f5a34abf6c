import ./week { Km }

// Checks the routes between two sites, where only the one from A to B is in doubt.
fn check_route(route: Route) -> RoadTimes {
  nowhere = Route { minutes: 0, km: 0.0 }
  routes: Routes = Map.of_pairs([
    ("A", Map.of_pairs([("A", nowhere), ("B", route)])),
    ("B", Map.of_pairs([("B", nowhere)])),
  ])

  RoadTimes.checked(routes, ["A", "B"])
}

test "a route may reach each limit" {
  route = each(
    Route { minutes: 0, km: 0.0 },
    Route { minutes: 60, km: 200.0 },
    Route { minutes: 4_294_967_295, km: 1_000_000_000.0 },
  )

  expect check_route(route).route("A", "B") == route
}

test "a route that passes a limit is refused" {
  route = each(
    Route { minutes: -1, km: 0.0 },
    Route { minutes: 1, km: -0.1 },
    Route { minutes: 60, km: 200.1 },
    Route { minutes: 4_294_967_296, km: 1.0 },
    Route { minutes: 4_294_967_295, km: 1_000_000_000.1 },
    Route { minutes: Int.max_value(), km: Km.units(Int.max_value()) },
  )

  expect check_route(route) fails WrongRoadTimes.out_of_range("A", "B", route)
}

test "no site may be left out" {
  expect RoadTimes.checked(Map(), ["A"]) fails WrongRoadTimes.left_out("A")
}

// The minutes between three places, or none where there's no route.
type Few = Int where 0 <= it <= 3
type Grid = [[Few?; 3]; 3]

fn check_grid(grid: Grid) -> RoadTimes {
  var routes: Routes = Map()
  for from in 0..3 {
    edit onward = routes.get_or_insert("{from}", Map())
    for to in 0..3 {
      if grid[from][to] is some(minutes) { onward["{to}"] = Route { minutes, km: 0.0 } }
    }
  }

  RoadTimes.checked(routes, ["0", "1", "2"])
}

test "a detour may be as quick as the direct route, but not quicker" {
  expect check_grid([[0, 1, 2], [1, 0, 1], [2, 1, 0]]) succeeds
  expect check_grid([[0, 1, 2], [1, 0, 1], [3, 1, 0]]) fails WrongRoadTimes.shortcut("2", "1", "0")
}

test "places needn't be joined, unless there's a detour between them" {
  expect check_grid([[0, 3, none], [2, 0, none], [none, none, 0]]) succeeds
  expect check_grid([[0, 3, none], [3, 0, 3], [none, 3, 0]]) fails WrongRoadTimes.shortcut(
    "0",
    "1",
    "2",
  )
}

test "a route can't end at a place that has no routes of its own" {
  nowhere = Route { minutes: 0, km: 0.0 }
  routes: Routes = Map.of_pairs([("A", Map.of_pairs([("A", nowhere), ("B", nowhere)]))])
  expect RoadTimes.checked(routes, ["A"]) fails WrongRoadTimes.left_out("B")
}
