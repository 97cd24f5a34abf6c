import random
import ./catalog { Candidate }

fn trip(order: Size, minutes: Int, profit: Int) -> Offer {
  Offer { tour: Candidate { orders: [order], minutes, empty: 0 }, profit }
}

fn profit_of(workday: Workday, offers: [Offer]) -> Int {
  workday.batches.sum(batch => batch.times * offers[batch.tour.orders[0]].profit)
}

fn plain_most(offers: [Offer], room: Int) -> Int {
  offers
      .filter(offer => offer.tour.minutes <= room)
      .map(offer => offer.profit + plain_most(offers, room - offer.tour.minutes))
      .max()
    else 0
}

test "the best shift makes as much as trying every one does" (seed: u32) {
  var rng = random.new(seed), lengths = List<Int>(), offers = List<Offer>(), work = 0
  for _ in 0..5 { lengths.push(rng.between(12, 60)) }
  for order, minutes in lengths.sorted() { offers.push(trip(order, minutes, rng.between(1, 99))) }

  loads = [1, 1, 2, 2, 1]
  knapsack = Knapsack.new(0, 60, loads, offers, edit work)
  most = plain_most(offers, 60)
  expect knapsack.most_profit() == most
  expect knapsack.best_workdays(most - 1, 1, false, edit work).map(day => profit_of(day, offers))
    == [most]
  expect knapsack.best_workdays(most, 1, false, edit work).is_empty()

  for workday in knapsack.best_workdays(0, 5, true, edit work) {
    expect workday.minutes() <= 60
    expect workday.batches.all(batch => batch.times <= loads[batch.tour.orders[0]])
  }
}

test "a shift takes every trip that takes no time" {
  offers = [trip(0, 0, 3), trip(1, 40, 7)][..each(1, 2)]
  loads = [1_000_000, 5]
  var work = 0
  knapsack = Knapsack.new(0, 60, loads, offers, edit work)
  expect knapsack.most_profit() == 3_000_000 + 7 * (offers.size - 1)
  expect knapsack.best_workdays(0, 1, true, edit work).map(day => i128(profit_of(day, offers)))
    == [knapsack.most_profit()]
}

test "scarce loads fill a shift exactly, even if the greedy choice doesn't" {
  // Any start is followed by the quickest trip, as if there were plenty of it.
  lengths = [2, 11, 19, 30]
  offers = List.filled_by(4, order => trip(order, lengths[order], lengths[order]))
  var work = 0
  loads = [1, 1, 1, 1]
  workdays = Knapsack.new(0, 60, loads, offers, edit work).best_workdays(59, 5, true, edit work)
  expect workdays.map(workday => workday.batches.map(batch => batch.tour.minutes)) == [[11, 19, 30]]
}
