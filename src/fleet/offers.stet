// Finds the tours that pay best if each load earns its order's price and empty driving is the cost.
import ./catalog { Candidate, Catalog }
import ./frontier { Frontier, Way }

// Prices are whole numbers, so that a bound that's worked out from them is exact. This many of
// their units pay for a tenth of a kilometre.
pub const scale = 1000

// A tour whose loads earn `profit` more than it costs.
pub data Offer { tour: Candidate, profit: Int }

// Returns some of a yard's tours that make a profit, with the quickest first. Any that's left out
// is matched by one that takes no longer, takes some time and makes as much. `rate` is what a
// minute of the yard's time is worth, and only guides which others are kept.
pub fn find(
  catalog: Catalog,
  yard: Size,
  loads: [Int],
  prices: [Int],
  rate: Int,
  edit work: Int,
) -> List<Offer> {
  var sieve = Sieve {
    catalog,
    yard,
    loads,
    prices,
    rate,
    most_within: List.filled(catalog.shift_minutes + 1, 0),
    best_margins: List.filled(loads.size, 0),
    leaders: List<Offer?>.filled(loads.size, none),
  }

  open = List.filled_by(loads.size, order => Size(order)).filter(order => loads[order] > 0)
  trips = open.filter_map(order => sieve.offer([order])).filter(trip => trip.profit > 0)
  for trip in trips {
    if trip.tour.minutes > 0 { sieve.raise(trip) }
  }

  for can_take in catalog.yards[yard].trailers {
    sieve.try_circuits(open.filter(order => can_take[order]))
  }

  work += sieve.work + catalog.shift_minutes
  records = sieve.records.filter(offer => offer.profit == sieve.most_within[offer.tour.minutes])
  Set.of(trips + records + sieve.leaders.filter_map(offer => offer))
    .keys()
    .sorted_by(offer => offer.tour.minutes)
}

// Keeps the circuits that make the most in their time, which decide what a shift can make. Those
// tend to share a few orders, so it also keeps the best one that starts with each order.
type Sieve {
  catalog: read Catalog,
  yard: Size,
  loads: [Int],
  prices: [Int],
  rate: Int,
  most_within: List<Int>,  // the greatest profit of a tour that takes up to so many minutes
  records: List<Offer> = [],
  best_margins: List<Int>,  // each leader's profit, less the worth of its time
  leaders: List<Offer?>,
  work: Int = 0,
}

fn Sieve.try_circuits(edit self, orders: [Size]) {
  catalog = @catalog
  tables = catalog.yards[@yard]
  for b in orders {
    // These are the ways to go on from the second load, with a third and then home.
    endings = orders.map(c => Way {
      minutes: catalog.links[b][c].minutes + tables.homeward[c].minutes,
      cost: scale * (catalog.links[b][c].empty + tables.homeward[c].empty) - @prices[c],
      how: c,
    })

    var best = Frontier<Size>.new()
    for ending in endings { best.add(ending) }
    @work += orders.size * (10 + 2 * best.ways.size)

    for a in orders {
      minutes = tables.outward[a].minutes + catalog.links[a][b].minutes
      profit =
        @prices[a] + @prices[b] - scale * (tables.outward[a].empty + catalog.links[a][b].empty)
      home = tables.homeward[b]
      if @wants(a, minutes + home.minutes, profit - scale * home.empty) { @keep([a, b]) }

      // Nearly every pair is ruled out here, without a look at each third load.
      if not best.ways.any(way => @wants(a, minutes + way.minutes, profit - way.cost)) { continue }
      @work += 2 * orders.size
      for way in endings {
        if @wants(a, minutes + way.minutes, profit - way.cost) { @keep([a, b, way.how]) }
      }
    }
  }
}

fn Sieve.wants(self, first: Size, minutes: Int, profit: Int) -> Bool {
  minutes < @most_within.size
    and (profit > @most_within[minutes] or profit - @rate * minutes > @best_margins[first])
}

fn Sieve.keep(edit self, orders: [Size]) {
  @work += 20
  offer = @offer(orders) else return
  margin = offer.profit - @rate * offer.tour.minutes
  if margin > @best_margins[orders[0]] {
    (@best_margins[orders[0]], @leaders[orders[0]]) = (margin, offer)
  }

  if offer.profit > @most_within[offer.tour.minutes] {
    @raise(offer)
    @records.push(offer)
  }
}

fn Sieve.raise(edit self, offer: Offer) {
  for minutes in offer.tour.minutes..@most_within.size {
    if @most_within[minutes] >= offer.profit { break }
    @most_within[minutes] = offer.profit
  }
}

fn Sieve.offer(self, orders: [Size]) -> Offer? {
  if not has_loads_for(@loads, orders) { return none }
  tour = try @catalog.tour(@yard, orders)
  Offer { profit: orders.sum(order => @prices[order]) - scale * tour.empty, tour }
}

pub fn has_loads_for(loads: [Int], orders: [Size]) -> Bool {
  orders.all(order => orders.count(other => other == order) <= loads[order])
}
