// The tours that each yard may drive in a week with trucks.
//
// There are too many to list, so this keeps tables to work them out from. As in circuits.stet, an
// order's position stands for its haul, and distances are in tenths of a kilometre.
//
// Here and throughout the search, a tour's minutes include the turnaround after it. A day's last
// tour needs none, so the shift is one turnaround longer too. Tours then fit a shift exactly when
// their minutes add up to no more than its own.
import ../tours { Region, Tour }
import ../week { Order, Yard }

// A tour that takes a load of each of these orders in turn.
pub data Candidate { orders: List<Size>, minutes: Int, empty: Int }

// How long a whole tour takes, and how far it runs empty.
pub data Measurement { minutes: Int, empty: Int }

// An empty drive. If it's to a forest, its minutes go on until that load has been unloaded, and if
// it's home, until the truck may leave again.
pub data Stage { minutes: Int, empty: Int }

// Each of these has an entry for each order.
pub data YardTables {
  outward: List<Stage>,
  homeward: List<Stage>,
  trailers: List<List<Bool>>,  // whether each trailer can take a load on a trip from this yard
}

pub data Catalog {
  shift_minutes: Int,
  days: Int,
  links: List<List<Stage>>,  // from one order's mill, through another's haul
  yards: List<YardTables>,
}

pub fn Catalog.new(region: Region) -> Catalog {
  orders = region.week.orders
  Catalog {
    shift_minutes: region.week.shift_minutes + region.week.turnaround(),
    days: region.week.days else panic("only a week with trucks has a catalog"),
    links: orders.map(from => orders.map(to => through_haul(region, from.mill, to))),
    yards: region.week.yards.map(yard => yard_tables(region, yard)),
  }
}

fn yard_tables(region: Region, yard: Yard) -> YardTables {
  orders = region.week.orders
  YardTables {
    outward: orders.map(order => through_haul(region, yard.name, order)),
    homeward: orders.map(order => through_turnaround(region, order.mill, yard)),
    trailers: yard.trailers.map(trailer => orders.map(order => {
      region.empty_if_drivable(Tour { yard: yard.name, trailer, hauls: [order.haul()] }) is not none
    })),
  }
}

fn through_haul(region: Region, from: Str, order: Order) -> Stage {
  var stage = drive(region, from, order.forest)
  stage.minutes += region.week.loading_minutes
    + drive(region, order.forest, order.mill).minutes
    + region.week.unloading_minutes
  stage
}

fn through_turnaround(region: Region, from: Str, yard: Yard) -> Stage {
  var stage = drive(region, from, yard.name)
  stage.minutes += region.week.turnaround()
  stage
}

// A drive with no route counts as one that's longer than the shift.
fn drive(region: Region, from: Str, to: Str) -> Stage {
  route = region.route(from, to)
    else return Stage { minutes: region.week.shift_minutes + 1, empty: 0 }
  Stage { minutes: route.minutes, empty: route.km.units }
}

// Returns the tour, unless it lacks a trailer, outlasts the shift or combines loads for no saving.
pub fn Catalog.tour(self, yard: Size, orders: [Size]) -> Candidate? {
  whole = try @measure(yard, orders)
  Candidate { orders: copy orders, minutes: whole.minutes, empty: whole.empty }
}

// The same, but only adds up the tour's stages.
pub fn Catalog.measure(self, yard: Size, orders: [Size]) -> Measurement? {
  require 1 <= orders.size <= 3

  tables = @yards[yard]
  if not tables.trailers.any(can_take => orders.all(order => can_take[order])) { return none }

  out = tables.outward[orders[0]]
  home = tables.homeward[orders[orders.size - 1]]
  var minutes = out.minutes + home.minutes, empty = out.empty + home.empty
  for at in 1..orders.size {
    link = @links[orders[at - 1]][orders[at]]
    minutes += link.minutes
    empty += link.empty
  }

  separate = orders.sum(order => tables.outward[order].empty + tables.homeward[order].empty)
  if minutes > @shift_minutes or (orders.size > 1 and empty >= separate) { return none }
  Measurement { minutes, empty }
}

// Returns each of these yards that can take a load of this order on its own, and the trip.
pub fn Catalog.trips(self, yards: [Size], order: Size) -> List<(Size, Candidate)> {
  var trips = List<(Size, Candidate)>()
  for yard in yards {
    if @tour(yard, [order]) is some(trip) { trips.push((yard, trip)) }
  }

  trips
}
