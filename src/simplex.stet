// Works out the greatest saving if circuits could be driven a fraction of a time. That's a linear
// program, with a row for each order and a column for each circuit, and this is the revised simplex
// method. Its answer guides the choice of whole tours, and limits what any choice can save.
import random
import ./circuits { Circuit }

// Anything smaller than this is taken for a rounding error.
pub const tolerance = 1e-6

// The circuit at this position is driven `times` times.
pub data Share { circuit: Size, times: F64 }

pub data Solution {
  shares: List<Share>,
  prices: List<F64>,  // what a load of each order is worth: no circuit saves more than its loads'
  bound: F64,         // what all the loads are worth, which no choice of circuits can exceed
  work: Int,          // roughly how many arithmetic steps this took
}

pub fn solve(circuits: [Circuit], loads: [Int]) -> Solution {
  var basis = Basis.new(loads), shortlist = List<Size>(), work = loads.size * loads.size

  // Nearly all circuits are never used, so the pivots only look at a shortlist, which grows until
  // no circuit outside it would help. The limit guards against rounding errors that make it cycle.
  for _ in 0..1000 * loads.size {
    if basis.best_column(circuits, shortlist) is some(column) {
      if not basis.pivot(circuits, column) { break }
      work += shortlist.size + loads.size * loads.size / 8
    } else {
      newcomers = most_profitable(circuits, basis.prices)
      if newcomers.is_empty() { break }
      shortlist.append(newcomers)
      work += circuits.size
    }
  }

  prices = covering_prices(circuits, basis.prices)
  var bound = 0.0
  for order, price in prices { bound += price * F64(loads[order]) }
  Solution { shares: basis.shares(loads), prices, bound, work }
}

// What a circuit saves beyond the price of its loads.
pub fn profit(circuit: Circuit, prices: [F64]) -> F64 {
  var rest = F64(circuit.saving)
  for order in circuit.orders { rest -= prices[order] }
  rest
}

// Returns the most profitable circuit through each order, of those that make a profit.
fn most_profitable(circuits: [Circuit], prices: [F64]) -> List<Size> {
  var best = List<Size?>.filled(prices.size, none), profits = List.filled(prices.size, tolerance)
  for at, circuit in circuits {
    gain = profit(circuit, prices)
    if gain <= tolerance { continue }
    order = circuit.orders.min_by(order => profits[order]) else panic("a circuit has loads")
    if gain > profits[order] { (best[order], profits[order]) = (at, gain) }
  }

  best.filter_map(at => at)
}

// Raises prices until none is negative and no circuit makes a profit. This makes the bound hold
// however far the pivots got, and whatever rounding errors they made.
fn covering_prices(circuits: [Circuit], estimates: [F64]) -> List<F64> {
  var prices = estimates.map(price => max(price, 0.0))
  for circuit in circuits {
    gain = profit(circuit, prices)
    if gain > 0.0 { prices[circuit.orders[0]] += gain }
  }

  prices
}

// Loads go either on a circuit or, saving nothing, on their order's separate trips.
type Column = circuit(Size) | separate(Size)

type Basis {
  columns: List<Column>,
  amounts: List<F64>,        // how many times each of those columns is driven
  inverse: List<List<F64>>,  // how those amounts change with one more load of each order
  prices: List<F64>,
}

fn Basis.new(loads: [Int]) -> Basis {
  // A sliver is added to each order, since ties between whole numbers make the method stall.
  var rng = random.new(1), amounts = List<F64>()
  for count in loads { amounts.push(F64(count) + (1.0 + rng.float()) * tolerance) }

  Basis {
    columns: List.filled_by(loads.size, order => Column.separate(order)),
    amounts,
    inverse: List.filled_by(loads.size, order => {
      List.filled_by(loads.size, row => if row == order { 1.0 } else { 0.0 })
    }),
    prices: List.filled(loads.size, 0.0),
  }
}

// Returns the column that would add most to the saving each time it's driven, if any would add.
fn Basis.best_column(self, circuits: [Circuit], shortlist: [Size]) -> Column? {
  var best: Column? = none, most = tolerance
  for order, price in @prices {
    if -price > most { (best, most) = (Column.separate(order), -price) }
  }

  for at in shortlist {
    gain = profit(circuits[at], @prices)
    if gain > most { (best, most) = (Column.circuit(at), gain) }
  }

  best
}

// Drives a column as often as the loads allow, in place of the one that runs out first. One always
// does, so this only returns false if rounding errors have spoiled the inverse.
fn Basis.pivot(edit self, circuits: [Circuit], column: Column) -> Bool {
  entering = match column {
    :circuit(at) => copy circuits[at]
    :separate(order) => Circuit { orders: [order], saving: 0 }
  }

  var rates = List.filled(@amounts.size, 0.0)
  for order in entering.orders { add_scaled(edit rates, 1.0, @inverse[order]) }

  leaving = first_to_run_out(@amounts, rates) else return false
  gain = profit(entering, @prices)
  for order in 0..@inverse.size {
    exchange(edit @inverse[order], rates, leaving)
    @prices[order] += gain * @inverse[order][leaving]
  }

  exchange(edit @amounts, rates, leaving)
  @columns[leaving] = column
  true
}

fn first_to_run_out(amounts: [F64], rates: [F64]) -> Size? {
  var first: Size? = none, soonest = F64.infinity()
  for row, rate in rates {
    if rate > tolerance and amounts[row] / rate < soonest {
      (first, soonest) = (row, amounts[row] / rate)
    }
  }

  first
}

// Restates amounts of the old columns as amounts of the new ones.
fn exchange(edit amounts: [F64], rates: [F64], leaving: Size) {
  times = amounts[leaving] / rates[leaving]
  if times != 0.0 { add_scaled(edit amounts, -times, rates) }
  amounts[leaving] = times
}

fn add_scaled(edit totals: [F64], scale: F64, values: [F64]) {
  require values.size == totals.size

  for at in 0..totals.size { totals[at] += scale * values[at] }
}

// Works the amounts out again from the real loads, which have no slivers.
fn Basis.shares(self, loads: [Int]) -> List<Share> {
  var amounts = List.filled(loads.size, 0.0), shares = List<Share>()
  for order, count in loads { add_scaled(edit amounts, F64(count), @inverse[order]) }
  for row, column in @columns {
    if column is :circuit(circuit) and amounts[row] > tolerance {
      shares.push(Share { circuit, times: amounts[row] })
    }
  }

  shares
}
