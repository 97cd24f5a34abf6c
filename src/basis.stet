// The arithmetic of the revised simplex method. A linear program has rows, such as an order's
// loads, and columns that use them up, such as a circuit. A basis is the columns that are in use.
import random

// Anything smaller than this is taken for a rounding error.
pub const tolerance = 1e-6

pub type Basis<C> {
  pub readonly columns: List<C>,
  pub readonly prices: List<F64>,  // what one more of each row is worth
  amounts: List<F64>,              // how many times each of the columns is used
  inverse: List<List<F64>>,        // how those amounts change with one more of each row
}

// Starts with a column for each row, which uses just one of that row and is worth nothing.
pub fn Basis.new<C>(take columns: List<C>, rows: [Int]) -> Basis<C> {
  // A sliver is added to each row, since ties between whole numbers make the method stall.
  var rng = random.new(1), amounts = List<F64>()
  for count in rows { amounts.push(F64(count) + (1.0 + rng.float()) * tolerance) }

  Basis {
    columns,
    prices: List.filled(rows.size, 0.0),
    amounts,
    inverse: List.filled_by(rows.size, one => {
      List.filled_by(rows.size, row => if row == one { 1.0 } else { 0.0 })
    }),
  }
}

// Uses a column as often as the rows allow, in place of the one that runs out first. One always
// does, so this only returns false if rounding errors have spoiled the inverse. `usage` is how much
// it takes of each row, and `gain` is its worth less the price of that.
pub fn Basis.pivot<C>(edit self, take column: C, usage: [(Size, F64)], gain: F64) -> Bool {
  var rates = List.filled(@amounts.size, 0.0)
  for (row, amount) in usage { add_scaled(edit rates, amount, @inverse[row]) }

  leaving = first_to_run_out(@amounts, rates) else return false
  for row in 0..@inverse.size {
    exchange(edit @inverse[row], rates, leaving)
    @prices[row] += gain * @inverse[row][leaving]
  }

  exchange(edit @amounts, rates, leaving)
  @columns[leaving] = column
  true
}

// Works the prices out again from what each column is worth, without the errors that pivots add up.
pub fn Basis.reprice<C>(edit self, worths: [F64]) {
  for row, changes in @inverse {
    var price = 0.0
    for at, worth in worths { price += worth * changes[at] }
    @prices[row] = price
  }
}

// Works the columns' amounts out again from the real rows, which have no slivers.
pub fn Basis.exact_amounts<C>(self, rows: [Int]) -> List<F64> {
  var amounts = List.filled(rows.size, 0.0)
  for row, count in rows { add_scaled(edit amounts, F64(count), @inverse[row]) }
  amounts
}

fn first_to_run_out(amounts: [F64], rates: [F64]) -> Size? {
  var first: Size? = none, soonest = F64.infinity()
  for row, rate in rates {
    if rate > tolerance and amounts[row] / rate < soonest {
      (first, soonest) = (row, amounts[row] / rate)
    }
  }

  first
}

// Restates amounts of the old columns as amounts of the new ones.
fn exchange(edit amounts: [F64], rates: [F64], leaving: Size) {
  times = amounts[leaving] / rates[leaving]
  if times != 0.0 { add_scaled(edit amounts, -times, rates) }
  amounts[leaving] = times
}

fn add_scaled(edit totals: [F64], scale: F64, values: [F64]) {
  require values.size == totals.size

  for at in 0..totals.size { totals[at] += scale * values[at] }
}
