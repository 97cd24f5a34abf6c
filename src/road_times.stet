// The road times that the planner relies on. Nothing is known about the Python that works them out,
// so only this module can make a RoadTimes, and it checks them first.
import ./network { Network, is_reachable }
import ./old_planner { Route, Routes }
import ./week { Km, Road, top_speed }

const most_minutes = 4_294_967_295
const most_km = 1_000_000_000

pub type RouteLength = Km where 0 <= it <= most_km

// This stands for the minutes where there's no route, and is more than any two routes take.
const no_route = 2 * most_minutes + 1

pub type RoadTimes { pub readonly routes: Routes }
  claim are_well_formed(@routes) and has_no_shortcuts(@routes)

pub type WrongRoadTimes =
  | left_out(Text)
  | out_of_range(from: Text, to: Text, Route)
  | shortcut(from: Text, via: Text, to: Text)
  | missing_route(from: Text, to: Text)
  | made_up_route(from: Text, to: Text)

pub spec fn is_joined(routes: Routes, from: Str, to: Str) -> Bool {
  routes.has(from) and routes[from].has(to)
}

pub spec fn minutes(routes: Routes, from: Str, to: Str) -> Int {
  if is_joined(routes, from, to) { routes[from][to].minutes } else { 0 }
}

// This is in tenths of a kilometre.
pub spec fn distance(routes: Routes, from: Str, to: Str) -> Int {
  if is_joined(routes, from, to) { routes[from][to].km.units } else { 0 }
}

// Wherever a truck can get by way of a third place, it can get directly, and no later.
pub spec fn has_no_shortcuts(routes: Routes) -> Bool {
  opaque
  every from: Text {
    every via: Text {
      every to: Text { not is_shortcut(routes, from, via, to) }
    }
  }
}

pub spec fn is_shortcut(routes: Routes, from: Str, via: Str, to: Str) -> Bool {
  is_joined(routes, from, via)
    and is_joined(routes, via, to)
    and (not is_joined(routes, from, to)
      or minutes(routes, from, via) + minutes(routes, via, to) < minutes(routes, from, to))
}

// Every route is in range, and ends at a place that has routes of its own.
spec fn are_well_formed(routes: Routes) -> Bool {
  every from: Text {
    every to: Text {
      if is_joined(routes, from, to) {
        routes.has(to)
          and 0 <= minutes(routes, from, to) <= most_minutes
          and 0 <= distance(routes, from, to) <= 10 * most_km
      }
    }
  }
}

pub fn RoadTimes.checked(take routes: Routes, sites: [Text]) -> RoadTimes {
  claim if succeeds { identical(result.routes, old routes) }
  claim if fails WrongRoadTimes.shortcut(from, via, to) { is_shortcut(routes, from, via, to) }

  // A site that's left out would look as if no roads served it, and its orders would get the blame.
  for site in sites {
    if find(routes, site, site) is none { fail WrongRoadTimes.left_out(site) }
  }

  for from, onward in routes {
    for to, route in onward {
      if not routes.has(to) { fail WrongRoadTimes.left_out(to) }
      if not is_in_range(route) { fail WrongRoadTimes.out_of_range(from, to, route) }
    }
  }

  if find_shortcut(routes) is some((from, via, to)) { fail WrongRoadTimes.shortcut(from, via, to) }
  RoadTimes { routes }
}

// There are millions of detours in a large week, so this works on a table of minutes.
fn find_shortcut(routes: Routes) -> (Text, Text, Text)? {
  proved require are_well_formed(routes)
  claim if result is some((from, via, to)) { is_shortcut(routes, from, via, to) }
  claim if result is none { has_no_shortcuts(routes) }

  places = routes.keys()
  grid = minutes_between(routes, places)
  if quicker_detour(grid) is some((from, via, to)) {
    return (places[from], places[via], places[to])
  }

  none
}

fn quicker_detour(grid: [List<Int>]) -> (Size, Size, Size)? {
  proved require every row in grid { row.size == grid.size }
  claim if result is some((from, via, to)) {
    max(from, max(via, to)) < grid.size and grid[from][via] + grid[via][to] < grid[from][to]
  }

  claim if result is none {
    every direct in grid {
      every via, onward in grid {
        every to in 0..grid.size { direct[to] <= direct[via] + onward[to] }
      }
    }
  }

  for from, direct in grid {
    for via, onward in grid {
      for to in 0..grid.size {
        if direct[via] + onward[to] < direct[to] { return (from, via, to) }
      }
    }
  }

  none
}

fn minutes_between(routes: Routes, places: [Text]) -> List<List<Int>> {
  claim result.size == places.size
  claim every from, row in result {
    row.size == places.size and every to, cell in row {
      cell
        == if is_joined(routes, places[from], places[to]) {
          minutes(routes, places[from], places[to])
        } else {
          no_route
        }
    }
  }

  places.map(from => places.map(to => find(routes, from, to)?.minutes else no_route))
}

// Times that agree with each other may still be those of some other map.
pub fn RoadTimes.check_against(self, roads: [Road], sites: [Text]) {
  claim succeeds == every from in sites {
    every to in sites {
      is_joined(@routes, from, to) == is_reachable(roads, from, to)
    }
  }

  map = Network.new(roads)
  for from in sites {
    reachable = map.reachable_from(from)
    for to in sites {
      has_route = @route(from, to) is not none
      if reachable.has(to) and not has_route { fail WrongRoadTimes.missing_route(from, to) }
      if has_route and not reachable.has(to) { fail WrongRoadTimes.made_up_route(from, to) }
    }
  }
}

pub fn RoadTimes.route(self, from: Str, to: Str) -> Route? { find(@routes, from, to) }

fn find(routes: Routes, from: Str, to: Str) -> Route? {
  onward = try routes.get(from)
  onward.get(to)
}

// The limit on speed catches a wrong unit, and keeps a week's distances within an Int.
fn is_in_range(route: Route) -> Bool {
  0 <= route.minutes <= most_minutes
    and 0 <= route.km <= most_km
    and route.km.units * 60 <= 10 * top_speed * route.minutes
}

// Says what the Python module did wrong.
pub fn WrongRoadTimes.description(self) -> Text {
  match self {
    :left_out(place) => "gave no route from {place} to itself"
    :out_of_range(from, to, route) => {
      "gave a route from {from} to {to} that's out of range: "
        + "{route.km.text().with_commas()} km in {route.minutes.with_noun("minute", "minutes")}"
    }
    :shortcut(from, via, to) => "missed a quicker route from {from} to {to}, by way of {via}"
    :missing_route(from, to) => "gave no route from {from} to {to}, though roads join them"
    :made_up_route(from, to) => "gave a route from {from} to {to}, though no roads join them"
  }
}
