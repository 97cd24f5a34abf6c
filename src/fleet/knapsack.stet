// Works out the most that one of a yard's shifts can make from its offers, and which shifts come
// near that. It's a knapsack problem, with minutes for weights.
import ./offers { Offer, has_loads_for }
import ./schedule { Batch, Workday }

pub type Knapsack {
  yard: Size,
  loads: [Int],
  timed: List<Offer>,  // with the quickest first
  instant: List<Offer>,  // trips that take no time, which any shift can have all of
  most: List<Int>,  // the most that timed offers make in so many minutes, however few the loads
}

pub fn Knapsack.new(
  yard: Size,
  shift_minutes: Int,
  loads: [Int],
  offers: [Offer],
  edit work: Int,
) -> Knapsack {
  from loads

  timed = offers.filter(offer => offer.tour.minutes > 0)
  var most = List.filled(shift_minutes + 1, 0)
  for offer in timed {
    minutes = offer.tour.minutes
    if most[minutes] >= offer.profit { continue }
    for room in minutes..most.size {
      most[room] = max(most[room], most[room - minutes] + offer.profit)
    }

    work += most.size - minutes
  }

  Knapsack { yard, loads, timed, instant: offers.filter(offer => offer.tour.minutes == 0), most }
}

// No shift from this yard makes more than this.
pub fn Knapsack.most_profit(self) -> i128 { @most[@most.size - 1] + @instant_profit() }

fn Knapsack.instant_profit(self) -> i128 {
  @instant.sum(offer => i128(offer.profit) * @loads[offer.tour.orders[0]])
}

// Returns up to `limit` shifts that make more than `to_beat`. Unless `is_strict`, one of them makes
// the most that any can, but a shift may take more loads of an order than there are.
pub fn Knapsack.best_workdays(
  self,
  to_beat: Int,
  limit: Int,
  is_strict: Bool,
  edit work: Int,
) -> List<Workday> {
  room = @most.size - 1
  var firsts = List<Size?>.filled_by(@timed.size, at => Size(at))
  firsts.sort_by_int(first => if first is some(at) { @loss(@timed[at], room) } else { 0 })
  if @timed.is_empty() { firsts.push(none) }

  var found = Set<Workday>()
  for first in firsts {
    if first is some(at) and @most_profit() - @loss(@timed[at], room) <= to_beat { break }
    (workday, profit) = @workday(@fill(first, is_strict), is_strict)
    work += @loads.size + 3 * @timed.size * workday.batches.size
    if profit > to_beat { found.add(workday) }
    if found.size >= limit { break }
  }

  if is_strict and found.is_empty() {
    var trial = Trial { left: copy @loads }
    _ = @extend(edit trial, @timed.size, room, to_beat - @instant_profit())
    (workday, profit) = @workday(trial.counts, is_strict)
    if profit > to_beat { found.add(workday) }
    work += 10 * trial.steps
  }

  found.keys()
}

// How much less the minutes that are left can make if this offer is among them.
fn Knapsack.loss(self, offer: Offer, room: Int) -> Int {
  @most[room] - @most[room - offer.tour.minutes] - offer.profit
}

// Starts a shift with the timed offer at `first`, and goes on with whichever loses least.
fn Knapsack.fill(self, first: Size?, is_strict: Bool) -> Map<Size, Int> {
  var left = copy @loads, room = @most.size - 1, counts = Map<Size, Int>(), next = first
  while next is some(at) {
    offer = @timed[at]
    loss = @loss(offer, room)
    while fits(offer, room, left) and @loss(offer, room) <= loss {
      counts.increment(at)
      room -= offer.tour.minutes
      if is_strict {
        for order in offer.tour.orders { left[order] -= 1 }
      }
    }

    next = @least_loss(room, left)
  }

  counts
}

// A shift that's being tried: how often it drives each timed offer, and the loads that leaves.
type Trial { left: List<Int>, counts: Map<Size, Int> = Map(), steps: Int = 0 }

const most_steps = 30_000

// `fill` can miss the one mix of scarce loads that fits. This tries every mix of the first `count`
// timed offers, as far as its steps allow, and returns true once it has added more than `wanted`.
fn Knapsack.extend(self, edit trial: Trial, count: Size, room: Int, wanted: i128) -> Bool {
  if wanted < 0 { return true }

  for at in reverse 0..count {
    if trial.steps >= most_steps { break }
    trial.steps += 1
    offer = @timed[at]
    rest = room - offer.tour.minutes
    if rest < 0 or offer.profit + @most[rest] <= wanted or not fits(offer, room, trial.left) {
      continue
    }

    for order in offer.tour.orders { trial.left[order] -= 1 }
    if @extend(edit trial, at + 1, rest, wanted - offer.profit) {
      trial.counts.increment(at)
      return true
    }

    for order in offer.tour.orders { trial.left[order] += 1 }
  }

  false
}

// Returns a shift with these timed offers and all the instant ones, and its profit.
fn Knapsack.workday(self, counts: Map<Size, Int>, is_strict: Bool) -> (Workday, i128) {
  var taken = counts.keys().sorted().map(at => (@timed[at], counts[at]))
  for offer in @instant {
    order = offer.tour.orders[0]
    used = taken.sum(((other, times)) => times * other.tour.orders.count(load => load == order))
    times = if is_strict { @loads[order] - used } else { @loads[order] }
    if times > 0 { taken.push((offer, times)) }
  }

  batches = taken.map(((offer, times)) => Batch { tour: offer.tour, times })
  (Workday { yard: @yard, batches }, taken.sum(((offer, times)) => i128(offer.profit) * times))
}

fn Knapsack.least_loss(self, room: Int, left: [Int]) -> Size? {
  var best: Size? = none, least = Int.max_value()
  for at, offer in @timed {
    if offer.tour.minutes > room { break }
    loss = @loss(offer, room)
    if loss < least and fits(offer, room, left) { (best, least) = (at, loss) }
  }

  best
}

fn fits(offer: Offer, room: Int, left: [Int]) -> Bool {
  offer.tour.minutes <= room and has_loads_for(left, offer.tour.orders)
}
