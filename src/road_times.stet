// The road times that the planner relies on. Nothing is known about the Python that works them out,
// so only this module can make a RoadTimes, and it checks them first.
import ./old_planner { Route, Routes }
import ./week { top_speed }

const most_minutes = 4_294_967_295
const most_km = 1_000_000_000

pub type RoadTimes { pub readonly routes: Routes }

pub type WrongRoadTimes = left_out(Text) | out_of_range(from: Text, to: Text, Route)

pub spec fn is_joined(routes: Routes, from: Str, to: Str) -> Bool {
  routes.has(from) and routes[from].has(to)
}

pub spec fn minutes(routes: Routes, from: Str, to: Str) -> Int {
  if is_joined(routes, from, to) { routes[from][to].minutes } else { 0 }
}

// This is in tenths of a kilometre.
pub spec fn distance(routes: Routes, from: Str, to: Str) -> Int {
  if is_joined(routes, from, to) { routes[from][to].km.units } else { 0 }
}

pub fn RoadTimes.checked(take routes: Routes, sites: [Text]) -> RoadTimes {
  claim if succeeds { identical(result.routes, old routes) }

  // A site that's left out would look as if no roads served it, and its orders would get the blame.
  for site in sites {
    if find(routes, site, site) is none { fail WrongRoadTimes.left_out(site) }
  }

  for from, onward in routes {
    for to, route in onward {
      if not is_in_range(route) { fail WrongRoadTimes.out_of_range(from, to, route) }
    }
  }

  RoadTimes { routes }
}

pub fn RoadTimes.route(self, from: Str, to: Str) -> Route? { find(@routes, from, to) }

fn find(routes: Routes, from: Str, to: Str) -> Route? {
  onward = try routes.get(from)
  onward.get(to)
}

// The limit on speed catches a wrong unit, and keeps a week's distances within an Int.
fn is_in_range(route: Route) -> Bool {
  0 <= route.minutes <= most_minutes
    and 0 <= route.km <= most_km
    and route.km.units * 60 <= 10 * top_speed * route.minutes
}

// Says what the Python module did wrong.
pub fn WrongRoadTimes.description(self) -> Text {
  match self {
    :left_out(place) => "gave no route from {place} to itself"
    :out_of_range(from, to, route) => {
      "gave a route from {from} to {to} that's out of range: "
        + "{route.km.text().with_commas()} km in {route.minutes.with_noun("minute", "minutes")}"
    }
  }
}
