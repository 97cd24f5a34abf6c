// These tests call the real Python.

test "the quickest route is taken, even if it's longer" {
  roads = [
    Road { from: "A", to: "B", km: 30.0, kmh: 20 },
    Road { from: "A", to: "fork", km: 40.0, kmh: 80 },
    Road { from: "B", to: "fork", km: 10.5, kmh: 80 },
    Road { from: "Île", to: "ferry", km: 1.0, kmh: 50 },
  ]

  times = OldPlanner.road_times(roads, ["A", "B", "Île"])
  expect times["A"]["B"] == Route { minutes: 38, km: 50.5 }
  expect times["B"]["A"] == times["A"]["B"]
  expect times["A"]["A"] == Route { minutes: 0, km: 0.0 }
  expect times["Île"].keys() == ["Île"]
}

type Place = Int where 0 <= it < 5
data Link { from: Place, to: Place, tenths: u16, kmh: u8 } where 1 <= kmh <= 200

// The Floyd-Warshall algorithm, which gives seconds and tenths of a kilometre.
fn plain_routes(links: [Link]) -> Map<(Int, Int), (Int, Int)> {
  var best = Map<(Int, Int), (Int, Int)>()
  for place in 0..5 { best[(place, place)] = (0, 0) }
  for link in links {
    route = ((Int(link.tenths) * 360).ceil_div(link.kmh), Int(link.tenths))
    keep_better(edit best, (link.from, link.to), route)
    keep_better(edit best, (link.to, link.from), route)
  }

  for via in 0..5 {
    for from in 0..5 {
      for to in 0..5 {
        first = best.get((from, via)) else continue
        second = best.get((via, to)) else continue
        keep_better(edit best, (from, to), (first.0 + second.0, first.1 + second.1))
      }
    }
  }

  best
}

fn keep_better(edit best: Map<(Int, Int), (Int, Int)>, ends: (Int, Int), route: (Int, Int)) {
  best[ends] = min(route, best.get(ends) else route)
}

test "road times match a plain model" (links: List<Link>) {
  roads = links.map(link => Road {
    from: "{link.from}",
    to: "{link.to}",
    km: Km.units(link.tenths),
    kmh: link.kmh,
  })

  times = OldPlanner.road_times(roads, ["0", "1", "2", "3", "4"])
  model = plain_routes(links)
  for from in 0..5 {
    for to in 0..5 {
      expect times["{from}"].get("{to}").map(route => (route.minutes, route.km.units))
        == model.get((from, to)).map(route => (route.0.ceil_div(60), route.1))
    }
  }
}
