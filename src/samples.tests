// Weeks that several modules' tests use.
import random
import ./circuits { Circuit }
import ./old_planner { Route, Routes }
import ./planner
import ./road_times { RoadTimes }
import ./tours { Region }
import ./week { Haul, Km, Order, Road, Trailer, Week, Yard }

const examples = embed "../examples/"

// Takes a file's path within examples/.
pub fn example(path: Str) -> Text {
  (_, contents) = examples.first_where(file => file.0 == path) else panic("no such example")
  contents.utf8_lossy()
}

pub fn two_valleys_json() -> Text { example("two-valleys.json") }
pub fn two_valleys() -> Week { Week.read(two_valleys_json()) }

// Gives a week its days, and each of its yards these trucks.
pub fn with_trucks(take week: Week, days: Int, trucks: [Int]) -> Week {
  week.days = days
  for at, count in trucks { week.yards[at].trucks = count }
  week
}

// Asks the real Python for a week's road times.
pub fn region_of(take week: Week) -> Region { planner.with_road_times(week) }

// The hauls of the two valleys.
pub const sawlogs = Haul { wood: "sawlogs", forest: "Pine Ridge", mill: "East Sawmill" }
pub const pulpwood = Haul { wood: "pulpwood", forest: "Spruce Lake", mill: "West Pulp" }
pub const chips = Haul { wood: "chips", forest: "Spruce Lake", mill: "West Pulp" }

// Makes up a small week on a few places, where ties, slow short cuts and shared sites are common.
// Every order can be delivered, but the shift often rules out a circuit.
pub fn small_region(seed: Int, order_count: Size, most_loads: Int) -> Region {
  var rng = random.new(seed), roads = List<Road>(), orders = List<Order>()
  for place in 1..10 {
    roads.push(Road {
      from: "P{min(place, 6)}",
      to: "P{rng.below(min(place, 6))}",
      km: Km.units(rng.between(0, 12) * 50 + rng.below(2)),
      kmh: rng.between(2, 5) * 20,
    })
  }

  while orders.size < order_count {
    order = Order {
      mill: "P{rng.below(7)}",
      wood: ["fir", "fir", "pine", "chips"][rng.below(4)],
      forest: "P{rng.below(7)}",
      loads: 1 + rng.below(most_loads),
    }

    if not orders.any(other => other.haul() == order.haul()) { orders.push(order) }
  }

  var region = region_of(Week {
    shift_minutes: 10_080,
    loading_minutes: rng.below(30),
    unloading_minutes: rng.below(30),
    trailers: [
      Trailer { name: "bunk", carries: ["fir", "pine"] },
      Trailer { name: "van", carries: ["pine", "chips"] },
    ],
    yards: [
      Yard { name: "P{rng.below(3)}", trailers: ["bunk"] },
      Yard { name: "P{3 + rng.below(4)}", trailers: ["van", "bunk"] },
    ],
    roads,
    orders,
  })

  shorten_shift(edit region, edit rng)
  region
}

// The same kind of week, with road times that pass the check but that the stand-in would never
// give. They differ with the direction, a detour is often shorter, and even staying put may take
// time.
pub fn lopsided_region(seed: Int, order_count: Size, most_loads: Int) -> Region {
  var rng = random.new(seed), minutes = List.filled(7, List.filled(7, 0))
  for edit row in minutes {
    for edit cell in row { cell = 1 + rng.below(120) }
  }

  for via in 0..7 {
    for from in 0..7 {
      for to in 0..7 {
        minutes[from][to] = min(minutes[from][to], minutes[from][via] + minutes[via][to])
      }
    }
  }

  var routes: Routes = Map()
  for from, row in minutes {
    edit onward = routes.get_or_insert("P{from}", Map())
    for to, cell in row {
      onward["P{to}"] = Route { minutes: cell, km: Km.units(rng.below(30 * cell)) }
    }
  }

  week = small_region(seed, order_count, most_loads).week
  var region = Region { times: RoadTimes.checked(routes, week.sites()), week }
  shorten_shift(edit region, edit rng)
  region
}

// Either kind of week, with about as many shifts as it needs: often just enough, or too few. If
// it has a turnaround, that's mostly short but may outlast the shift.
pub fn fleet_region(
  seed: Int,
  order_count: Size,
  most_loads: Int,
  is_lopsided: Bool,
  has_turnaround: Bool,
) -> Region {
  var rng = random.new(seed + 1)
  var region = if is_lopsided {
    lopsided_region(seed, order_count, most_loads)
  } else {
    small_region(seed, order_count, most_loads)
  }

  days = rng.between(1, 3)
  most_trucks = min(region.week.orders.sum(order => Int(order.loads)).ceil_div(2 * days), 1000)
  trucks = [rng.between(0, most_trucks), rng.between(0, most_trucks)]
  region.week = with_trucks(region.week, days, trucks)
  if has_turnaround {
    longest = region.week.shift_minutes / [16, 8, 4, 1][rng.below(4)]
    region.week.turnaround_minutes = min(1 + rng.below(2 * longest + 1), 10_080)
  }

  region
}

// Makes up a 12-hour day of short hauls in one district, with a yard beside it and another 20 km
// off. A shift has time for many loads, and an order has few.
pub fn short_hauls(seed: Int, order_count: Size, near_trucks: Int, far_trucks: Int) -> Week {
  var rng = random.new(seed), orders = List<Order>()
  var roads: List<Road> = [
    Road { from: "Near", to: "M0", km: 1.0, kmh: 60 },
    Road { from: "Far", to: "M1", km: 20.0, kmh: 60 },
  ]

  for at in 0..order_count {
    for mill in 0..3 {
      roads.push(Road { from: "F{at}", to: "M{mill}", km: Km.units(rng.between(5, 90)), kmh: 60 })
    }

    loads = 1 + rng.below(2)
    orders.push(Order { mill: "M{rng.below(3)}", wood: "fir", forest: "F{at}", loads })
  }

  Week {
    days: 1,
    shift_minutes: 720,
    loading_minutes: 15,
    unloading_minutes: 10,
    trailers: [Trailer { name: "bunk", carries: ["fir"] }],
    yards: [
      Yard { name: "Near", trailers: ["bunk"], trucks: near_trucks },
      Yard { name: "Far", trailers: ["bunk"], trucks: far_trucks },
    ],
    roads,
    orders,
  }
}

// Every sequence of one to three orders, given by their positions.
pub fn sequences(order_count: Size) -> List<List<Size>> {
  var found = List<List<Size>>()
  for a in 0..order_count {
    found.push([a])
    for b in 0..order_count {
      found.push([a, b])
      for c in 0..order_count { found.push([a, b, c]) }
    }
  }

  found
}

fn shorten_shift(edit region: Region, edit rng: random.Rng) {
  region.week.shift_minutes = 10_080
  longest_trip = region.week.orders
      .filter_map(
        order => region.itinerary(
          region.best_tour([order.haul()])?.tour else panic("all places are joined")
        )?.minutes
      )
      .max()
    else 0
  region.week.shift_minutes = longest_trip + rng.below(2 * longest_trip + 1)
}

// Makes up circuits and each order's loads, with no map behind them. Savings are often equal.
pub fn made_up_circuits(
  seed: Int,
  order_count: Size,
  circuit_count: Size,
  most_loads: Int,
) -> (List<Circuit>, List<Int>) {
  var rng = random.new(seed), circuits = List<Circuit>(), loads = List<Int>()
  for _ in 0..order_count { loads.push(rng.below(most_loads + 1)) }
  spread = [3, 20, 3000][rng.below(3)]
  for _ in 0..circuit_count {
    var orders = List<Size>()
    for _ in 0..2 + rng.below(2) { orders.push(rng.below(order_count)) }
    circuits.push(Circuit { saving: spread * (orders.size - 1) + rng.below(spread), orders })
  }

  (circuits, loads)
}
