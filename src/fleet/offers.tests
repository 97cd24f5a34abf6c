import random
import ../samples
import ./model

test "every tour that makes a profit is matched by an offer" (seed: u32, is_lopsided: Bool) {
  region = samples.fleet_region(seed, 8, 3, is_lopsided, has_turnaround: each(false, true))
  catalog = Catalog.new(region)
  loads = model.job_of(region).loads
  var rng = random.new(seed), prices = List<Int>(), work = 0
  for _ in loads { prices.push(rng.between(-200, 1500) * scale) }

  yard = each(0, 1)
  offers = find(catalog, yard, loads, prices, rng.below(10 * scale), edit work)
  for offer in offers {
    expect catalog.tour(yard, offer.tour.orders) == offer.tour
    expect offer.profit == offer.tour.orders.sum(order => prices[order]) - scale * offer.tour.empty
  }

  for orders in samples.sequences(8) {
    if orders.any(order => orders.count(other => other == order) > loads[order]) { continue }
    tour = catalog.tour(yard, orders) else continue
    profit = orders.sum(order => prices[order]) - scale * tour.empty
    expect profit <= 0 or offers.any(offer => {
      offer.tour == tour or (0 < offer.tour.minutes <= tour.minutes and offer.profit >= profit)
    })
  }
}
