// Improves a few shifts by trading loads between their tours, and tours between them.
//
// Rounding builds a shift from the few tours that pay best. If a shift takes many loads and an
// order has few, those tours want the same ones, and it's left to fill up with poor ones. Trading
// does best just there. It's simulated annealing: a trade for the worse is sometimes made too, but
// less and less often. A shift may overrun on the way, at a price that rises until none does.
import random
import ./catalog { Candidate, Catalog, Stage }
import ./schedule { Batch, Block, Workday }

const phases = 200
const trades_per_tour = 20  // in each phase

// A shift may drive a million tours. Only so many of each, and so many in all, are traded at once.
const most_copies = 30
const most_runs = 1000

// A tour has a seat for each load that it could take, which holds that load's order.
type Seats = [Size?; 3]

data Run { shift: Size, seats: Seats = [none; 3], stage: Stage = Stage { minutes: 0, empty: 0 } }

type Market {
  catalog: read Catalog,
  fixed: List<Workday>,  // each shift's yard, and the tours that aren't traded
  room: List<Int>,       // the minutes that each shift has left, which is negative if it overruns
  runs: List<Run>,
  empty: Int = 0,
  overrun: Int = 0,
}

// Returns the same loads on these shifts, of which some may be idle, with no more empty driving. If
// `closes_first`, they have to go on the others, however far that is, and it may return none.
pub fn traded(
  catalog: Catalog,
  shifts: [Workday],
  closes_first: Bool,
  edit rng: random.Rng,
  edit work: Int,
) -> List<Block>? {
  var market = Market.new(catalog, shifts, closes_first)
  var best: List<Run>? = if market.overrun == 0 { market.runs } else { none }, least = market.empty
  trades = trades_per_tour * market.runs.size
  work += 200 * phases * trades

  // The heat is how much worse a trade can be and still stand a fair chance.
  typical = F64(market.empty + 1) / F64(market.runs.size)
  var heat = typical * (0.02).pow(rng.float())
  cooling = (typical * 0.002 / heat).pow(1.0 / F64(phases))
  var minute_price = heat / 10.0
  for _ in 0..phases {
    var has_fit = false
    for _ in 0..trades {
      market.try_trade(heat, minute_price, edit rng)
      if market.overrun > 0 { continue }
      has_fit = true
      if best is none or market.empty < least { (best, least) = (market.runs, market.empty) }
    }

    heat *= cooling
    minute_price *= if has_fit { 0.9 } else { 1.1 }
  }

  market.blocks(try best)
}

fn Market.new(catalog: Catalog, shifts: [Workday], closes_first: Bool) -> Market {
  from catalog

  var market = Market { catalog, fixed: [], room: [], runs: [] }
  for shift, workday in shifts {
    var batches = List<Batch>()
    for batch in workday.batches {
      tour = batch.tour
      copies = min(min(batch.times, most_copies), most_runs - market.runs.size)
      seats: Seats = [tour.orders.get(0), tour.orders.get(1), tour.orders.get(2)]
      market.runs.grow_by(copies, Run {
        shift,
        seats,
        stage: Stage { minutes: tour.minutes, empty: tour.empty },
      })

      market.empty += copies * tour.empty
      if batch.times > copies { batches.push(Batch { tour, times: batch.times - copies }) }
    }

    limit = if closes_first and shift == 0 { 0 } else { catalog.shift_minutes }
    market.fixed.push(Workday { yard: workday.yard, batches })
    market.room.push(limit - workday.minutes())
    market.overrun += max(workday.minutes() - limit, 0)
  }

  market
}

// Picks two tours, of which the second may be a new one, and swaps a seat, their shifts or both.
fn Market.try_trade(edit self, heat: F64, minute_price: F64, edit rng: random.Rng) {
  first = rng.below(@runs.size)
  second = if rng.below(8) == 0 { @runs.size } else { rng.below(@runs.size) }
  if first == second { return }
  a = @runs[first]
  b = @runs.get(second) else Run { shift: rng.below(@room.size) }

  var ours = copy a.seats, theirs = copy b.seats
  kind = rng.below(4)
  if kind > 0 { swap(edit ours[rng.below(3)], edit theirs[rng.below(3)]) }
  if kind < 2 { swap(edit ours, edit theirs) }
  if ours == a.seats { return }
  new_a = @best_run(a.shift, ours, @room[a.shift] + a.stage.minutes, minute_price) else return
  new_b = @best_run(b.shift, theirs, @room[b.shift] + b.stage.minutes, minute_price) else return

  (empty, overrun) = (@empty, @overrun)
  @exchange(a, new_a)
  @exchange(b, new_b)
  loss = F64(@empty - empty) + minute_price * F64(@overrun - overrun)
  if loss > 0.0 and loss > -heat * rng.float().ln() {
    @exchange(new_a, a)
    @exchange(new_b, b)
    return
  }

  @runs[first] = new_a
  if second == @runs.size { @runs.push(new_b) } else { @runs[second] = new_b }
  for at in [max(first, second), min(first, second)] {
    if @runs[at].seats == [none; 3] { _ = @runs.swap_remove(at) }
  }
}

// Updates the totals for a shift that drives one tour in place of another.
fn Market.exchange(edit self, before: Run, after: Run) {
  edit room = @room[before.shift]
  @overrun -= max(-room, 0)
  room += before.stage.minutes - after.stage.minutes
  @overrun += max(-room, 0)
  @empty += after.stage.empty - before.stage.empty
}

// The first one of these suits one load, and the first two suit two.
const sequences: [[Size; 3]; 6] = [[0, 1, 2], [1, 0, 2], [0, 2, 1], [1, 2, 0], [2, 0, 1], [2, 1, 0]]

// Puts these loads in their cheapest sequence for a shift with this room, if it may drive any.
fn Market.best_run(self, shift: Size, seats: Seats, room: Int, minute_price: F64) -> Run? {
  var loads: [Size; 3] = [0; 3], count = 0
  for seat in seats {
    loads[count] = seat else continue
    count += 1
  }

  if count == 0 { return Run { shift } }
  var best: Run? = none, least = F64.infinity()
  for sequence in sequences[..[1, 2, 6][count - 1]] {
    orders = [loads[sequence[0]], loads[sequence[1]], loads[sequence[2]]]
    stage = @catalog.measure(@fixed[shift].yard, orders[..count]) else continue
    cost = F64(stage.empty) + minute_price * F64(max(stage.minutes - room, 0))
    if cost < least {
      taken = orders[..count]
      (best, least) =
        (Run { shift, seats: [taken.get(0), taken.get(1), taken.get(2)], stage }, cost)
    }
  }

  best
}

fn Market.blocks(self, runs: [Run]) -> List<Block> {
  var shifts = copy @fixed
  for run in runs {
    orders = run.seats.filter_map(seat => seat)
    tour = Candidate { orders, minutes: run.stage.minutes, empty: run.stage.empty }
    edit batches = shifts[run.shift].batches
    if edit batches.first_where(batch => batch.tour == tour) is some(batch) {
      batch.times += 1
    } else {
      batches.push(Batch { tour, times: 1 })
    }
  }

  shifts
    .filter(workday => not workday.batches.is_empty())
    .map(workday => Block { workday, times: 1 })
}
