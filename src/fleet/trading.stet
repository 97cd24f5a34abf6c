// Improves a few shifts by trading loads between their tours, and tours between them.
//
// Rounding builds a shift from the few tours that pay best. If a shift takes many loads and an
// order has few, those tours want the same ones, and it's left to fill up with poor ones. Trading
// does best just there. It's simulated annealing: a trade for the worse is sometimes made too, but
// less and less often. A shift may overrun on the way, at a price that rises until none does.
import random
import ../sequencing
import ./catalog { Candidate, Catalog, Measurement }
import ./schedule { Batch, Block, Workday }

const phases = 200
const trades_per_tour = 20  // in each phase

// What a trade costs, in the steps that the rest of the search counts its work in.
const steps_per_trade = 200

// The heat is how much worse a trade can be and still stand a fair chance. These give it as a share
// of a typical tour's empty driving. It starts anywhere from the first of them up to 1, so that
// some tries shake the shifts up and others only polish them.
const least_first_heat = 0.02
const last_heat = 0.002

// At first, this many minutes of overrun cost as much as the heat. The price then falls after a
// phase in which the shifts fitted, and rises after any other, which keeps them close to fitting.
const minutes_per_heat = 10.0
const price_fall = 0.9
const price_rise = 1.1

// One trade in so many is with a new tour, so that a tour can split up or move to another shift.
const trades_per_new_tour = 8

// A shift may drive a million tours. Only so many of each, and so many in all, are traded at once.
const most_copies = 30
const most_outings = 1000

// A tour has a seat for each load that it could take, which holds that load's order.
type Seats = [Size?; 3]

// One driving of a tour, on one of the market's shifts.
data Outing {
  shift: Size,
  seats: Seats = [none; 3],
  measured: Measurement = Measurement { minutes: 0, empty: 0 },
}

// Two tours may swap what's in one seat of each, their shifts or both.
data Trade { swaps_seat: Bool, swaps_shifts: Bool }

// A trade is drawn from these, so half of them leave both tours on their own shifts.
const trade_kinds: [Trade; 4] = [
  Trade { swaps_seat: false, swaps_shifts: true },
  Trade { swaps_seat: true, swaps_shifts: true },
  Trade { swaps_seat: true, swaps_shifts: false },
  Trade { swaps_seat: true, swaps_shifts: false },
]

type Market {
  catalog: read Catalog,
  fixed: List<Workday> = [],  // each shift's yard, and the tours that aren't traded
  room: List<Int> = [],  // the minutes that each shift has left, which is negative if it overruns
  outings: List<Outing> = [],
  empty: Int = 0,
  overrun: Int = 0,
}

// Returns the same loads on these shifts, of which some may be idle, with no more empty driving.
pub fn cut_empty(
  catalog: Catalog,
  shifts: [Workday],
  edit rng: random.Rng,
  edit work: Int,
) -> List<Block> {
  var market = Market { catalog }
  for workday in shifts { market.add_shift(workday, catalog.shift_minutes) }
  market.anneal(edit rng, edit work) else panic("these shifts fit already")
}

// Moves the loads of `closing` to the other shifts, however much empty driving that adds. Returns
// none if it finds no room for them.
pub fn close_shift(
  catalog: Catalog,
  closing: Workday,
  others: [Workday],
  edit rng: random.Rng,
  edit work: Int,
) -> List<Block>? {
  var market = Market { catalog }
  market.add_shift(closing, minutes: 0)
  for workday in others { market.add_shift(workday, catalog.shift_minutes) }
  market.anneal(edit rng, edit work)
}

// Adds a shift that drives these tours for now, and has to end up within `minutes`.
fn Market.add_shift(edit self, workday: Workday, minutes: Int) {
  var batches = List<Batch>()
  for batch in workday.batches {
    tour = batch.tour
    copies = min(min(batch.times, most_copies), most_outings - @outings.size)
    @outings.grow_by(copies, Outing {
      shift: @room.size,
      seats: seats_for(tour.orders),
      measured: Measurement { minutes: tour.minutes, empty: tour.empty },
    })

    @empty += copies * tour.empty
    if batch.times > copies { batches.push(Batch { tour, times: batch.times - copies }) }
  }

  @fixed.push(Workday { yard: workday.yard, batches })
  @room.push(minutes - workday.minutes())
  @overrun += max(workday.minutes() - minutes, 0)
}

fn seats_for(orders: [Size]) -> Seats { [orders.get(0), orders.get(1), orders.get(2)] }

// Returns the shifts as they were when they drove least empty with none overrunning, if ever.
fn Market.anneal(edit self, edit rng: random.Rng, edit work: Int) -> List<Block>? {
  var best: List<Outing>? = if @overrun == 0 { @outings } else { none }, least = @empty
  trades = trades_per_tour * @outings.size
  work += steps_per_trade * phases * trades

  typical = F64(@empty + 1) / F64(@outings.size)
  var heat = typical * least_first_heat.pow(rng.float())
  cooling = (typical * last_heat / heat).pow(1.0 / F64(phases))
  var minute_price = heat / minutes_per_heat
  for _ in 0..phases {
    var has_fit = false
    for _ in 0..trades {
      @try_trade(heat, minute_price, edit rng)
      if @overrun > 0 { continue }
      has_fit = true
      if best is none or @empty < least { (best, least) = (@outings, @empty) }
    }

    heat *= cooling
    minute_price *= if has_fit { price_fall } else { price_rise }
  }

  @blocks(try best)
}

// Picks two tours, of which the second may be a new one, and makes a trade between them.
fn Market.try_trade(edit self, heat: F64, minute_price: F64, edit rng: random.Rng) {
  first = rng.below(@outings.size)
  is_new = rng.below(trades_per_new_tour) == 0
  second = if is_new { @outings.size } else { rng.below(@outings.size) }
  if first == second { return }
  a = @outings[first]
  b = @outings.get(second) else Outing { shift: rng.below(@room.size) }

  var ours = copy a.seats, theirs = copy b.seats
  trade = trade_kinds[rng.below(trade_kinds.size)]
  if trade.swaps_seat {
    swap(edit ours[rng.below(ours.size)], edit theirs[rng.below(theirs.size)])
  }

  if trade.swaps_shifts { swap(edit ours, edit theirs) }
  if ours == a.seats { return }
  new_a = @best_outing(a.shift, ours, @room_without(a), minute_price) else return
  new_b = @best_outing(b.shift, theirs, @room_without(b), minute_price) else return

  (empty, overrun) = (@empty, @overrun)
  @exchange(a, new_a)
  @exchange(b, new_b)
  loss = F64(@empty - empty) + minute_price * F64(@overrun - overrun)
  if loss > 0.0 and loss > -heat * rng.float().ln() {
    @exchange(new_a, a)
    @exchange(new_b, b)
    return
  }

  @outings[first] = new_a
  if is_new { @outings.push(new_b) } else { @outings[second] = new_b }
  for at in [max(first, second), min(first, second)] {
    if @outings[at].seats == [none; 3] { _ = @outings.swap_remove(at) }
  }
}

fn Market.room_without(self, outing: Outing) -> Int {
  @room[outing.shift] + outing.measured.minutes
}

// Updates the totals for a shift that drives one tour in place of another.
fn Market.exchange(edit self, before: Outing, after: Outing) {
  edit room = @room[before.shift]
  @overrun -= max(-room, 0)
  room += before.measured.minutes - after.measured.minutes
  @overrun += max(-room, 0)
  @empty += after.measured.empty - before.measured.empty
}

// The sequences of three seats, beginning with those that leave the last seat last. So the first
// one covers a single load, and the first two cover a pair.
const sequences = seat_sequences()
const sequence_counts = [1, 2, 6]  // for one, two and three loads

fn seat_sequences() -> [[Size; 3]; 6] {
  var all = sequencing.of_three(0, 1, 2)
  all.sort_by(sequence => sequence[2] != 2)
  all
}

// Puts these loads in their cheapest sequence for a shift with this room, if it may drive any.
fn Market.best_outing(self, shift: Size, seats: Seats, room: Int, minute_price: F64) -> Outing? {
  var loads: [Size; 3] = [0; 3], count = 0
  for seat in seats {
    loads[count] = seat else continue
    count += 1
  }

  if count == 0 { return Outing { shift } }
  var best: Outing? = none, least = F64.infinity()
  for sequence in sequences[..sequence_counts[count - 1]] {
    orders = [loads[sequence[0]], loads[sequence[1]], loads[sequence[2]]]
    measured = @catalog.measure(@fixed[shift].yard, orders[..count]) else continue
    cost = F64(measured.empty) + minute_price * F64(max(measured.minutes - room, 0))
    if cost < least {
      (best, least) = (Outing { shift, seats: seats_for(orders[..count]), measured }, cost)
    }
  }

  best
}

fn Market.blocks(self, outings: [Outing]) -> List<Block> {
  var shifts = copy @fixed
  for outing in outings {
    orders = outing.seats.filter_map(seat => seat)
    tour = Candidate { orders, minutes: outing.measured.minutes, empty: outing.measured.empty }
    edit batches = shifts[outing.shift].batches
    if edit batches.first_where(batch => batch.tour == tour) is some(batch) {
      batch.times += 1
    } else {
      batches.push(Batch { tour, times: 1 })
    }
  }

  shifts
    .filter(workday => not workday.batches.is_empty())
    .map(workday => Block { workday, times: 1 })
}
