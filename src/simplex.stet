// Works out the greatest saving if circuits could be driven a fraction of a time. That's a linear
// program, with a row for each order and a column for each circuit, and this is the revised simplex
// method. Its answer guides the choice of whole tours, and limits what any choice can save.
import ./basis { Basis, tolerance }
import ./circuits { Circuit }

// The circuit at this position is driven `times` times.
pub data Share { circuit: Size, times: F64 }

pub data Solution {
  shares: List<Share>,
  prices: List<F64>,  // what a load of each order is worth: no circuit saves more than its loads'
  bound: F64,         // what all the loads are worth, which no choice of circuits can exceed
  work: Int,          // roughly how many arithmetic steps this took
}

pub fn solve(circuits: [Circuit], loads: [Int]) -> Solution {
  var basis = Basis.new(List.filled_by(loads.size, order => Column.separate(order)), loads)
  var shortlist = List<Size>(), work = loads.size * loads.size

  // Nearly all circuits are never used, so the pivots only look at a shortlist, which grows until
  // no circuit outside it would help. The limit guards against rounding errors that make it cycle.
  for _ in 0..1000 * loads.size {
    if best_column(basis.prices, circuits, shortlist) is some(column) {
      if not pivot(edit basis, circuits, column) { break }
      work += shortlist.size + loads.size * loads.size / 8
    } else {
      newcomers = most_profitable(circuits, basis.prices)
      if newcomers.is_empty() { break }
      shortlist.append(newcomers)
      work += circuits.size
    }
  }

  prices = covering_prices(circuits, basis.prices)
  var bound = 0.0
  for order, price in prices { bound += price * F64(loads[order]) }
  Solution { shares: shares(basis, loads), prices, bound, work }
}

// What a circuit saves beyond the price of its loads.
pub fn profit(circuit: Circuit, prices: [F64]) -> F64 {
  var rest = F64(circuit.saving)
  for order in circuit.orders { rest -= prices[order] }
  rest
}

// Returns the most profitable circuit through each order, of those that make a profit.
fn most_profitable(circuits: [Circuit], prices: [F64]) -> List<Size> {
  var best = List<Size?>.filled(prices.size, none), profits = List.filled(prices.size, tolerance)
  for at, circuit in circuits {
    gain = profit(circuit, prices)
    if gain <= tolerance { continue }
    order = circuit.orders.min_by(order => profits[order]) else panic("a circuit has loads")
    if gain > profits[order] { (best[order], profits[order]) = (at, gain) }
  }

  best.filter_map(at => at)
}

// Raises prices until none is negative and no circuit makes a profit. This makes the bound hold
// however far the pivots got, and whatever rounding errors they made.
fn covering_prices(circuits: [Circuit], estimates: [F64]) -> List<F64> {
  var prices = estimates.map(price => max(price, 0.0))
  for circuit in circuits {
    gain = profit(circuit, prices)
    if gain > 0.0 { prices[circuit.orders[0]] += gain }
  }

  prices
}

// Loads go either on a circuit or, saving nothing, on their order's separate trips.
type Column = circuit(Size) | separate(Size)

// Returns the column that would add most to the saving each time it's driven, if any would add.
fn best_column(prices: [F64], circuits: [Circuit], shortlist: [Size]) -> Column? {
  var best: Column? = none, most = tolerance
  for order, price in prices {
    if -price > most { (best, most) = (Column.separate(order), -price) }
  }

  for at in shortlist {
    gain = profit(circuits[at], prices)
    if gain > most { (best, most) = (Column.circuit(at), gain) }
  }

  best
}

fn pivot(edit basis: Basis<Column>, circuits: [Circuit], column: Column) -> Bool {
  entering = match column {
    :circuit(at) => copy circuits[at]
    :separate(order) => Circuit { orders: [order], saving: 0 }
  }

  basis.pivot(column, entering.orders.map(order => (order, 1.0)), profit(entering, basis.prices))
}

fn shares(basis: Basis<Column>, loads: [Int]) -> List<Share> {
  var shares = List<Share>()
  for row, times in basis.exact_amounts(loads) {
    if basis.columns[row] is :circuit(circuit) and times > tolerance {
      shares.push(Share { circuit, times })
    }
  }

  shares
}
