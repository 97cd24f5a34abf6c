// Works out the least empty driving if workdays could be driven a fraction of a time. That's a
// linear program with a row for each order and each yard, and a column for each workday. There are
// far too many workdays to list, so it solves for those that it knows, looks for more that would
// help at the prices that gives, and goes round again.
import ../basis { Basis, tolerance }
import ./bound
import ./catalog { Catalog }
import ./knapsack { Knapsack }
import ./offers { scale }
import ./schedule { Cost, Job, Workday }

pub data Share { workday: Workday, times: F64 }

pub data Relaxation {
  shares: List<Share>,
  overflow: List<F64>,  // the shifts that each yard uses beyond those that it has
  least: Cost,          // a limit, as `bound.at_prices` gives
}

// No schedule fits, and the overflow shows where shifts are lacking.
pub fn Relaxation.is_short(self) -> Bool { @least.extra_trucks > 0 and @overflow.sum() > 0.0 }

// To get a good limit, a workday may take more loads of an order than there are. A strict solution
// has none of those, so that any of its shares can be driven.
pub table Goal | is_strict: Bool | most_rounds: Int {
  limit        | false           | 150
  strict       | true            | 60
}

// `known` holds workdays to start from, and is left with those that may help next time.
pub fn solve(
  catalog: Catalog,
  job: Job,
  goal: Goal,
  edit known: List<Workday>,
  edit work: Int,
) -> Relaxation {
  var program = Program.new(catalog, job), least = Cost { extra_trucks: 0, empty: 0 }
  for workday in known {
    if not goal.is_strict or workday.times_possible(job.loads) > 0 { program.add(workday) }
  }

  for _ in 0..goal.most_rounds {
    program.optimize(edit work)
    prices = program.load_prices()
    var profits = List.filled(job.shifts.size, i128(0)), newcomers = List<Workday>()
    for yard in job.yards {
      price = program.shift_price(yard)
      rate = price / max(catalog.shift_minutes, 1)
      found = offers.find(catalog, yard, job.loads, prices, rate, edit work)
      knapsack = Knapsack.new(yard, catalog.shift_minutes, job.loads, found, edit work)
      profits[yard] = knapsack.most_profit()
      to_beat = price + program.whole_price(program.least_gain()) + 1
      newcomers += knapsack.best_workdays(
        to_beat,
        5 + program.order_count / 8,
        goal.is_strict,
        edit work,
      )
    }

    least = max(least, bound.at_prices(catalog, job, prices, profits))
    if newcomers.is_empty() { break }
    for workday in newcomers { program.add(workday) }
  }

  program.optimize(edit work)
  known = program.promising_workdays()
  program.solution(least)
}

type Use = undelivered | idle | overflow(yard: Size) | drive(Workday)
data Column { use: Use, cost: F64, usage: List<(Size, F64)> }

type Program {
  order_rows: List<Size?>,  // each order that has loads has a row
  yard_rows: List<Size?>,   // and so has each of the job's yards
  order_count: Size,        // of those that have rows
  rows: List<Int>,
  columns: List<Column>,
  basis: Basis<Size>,
  penalty: F64,  // for a shift that a yard doesn't have
}

fn Program.new(catalog: Catalog, job: Job) -> Program {
  // A hundredth of a shift outweighs all the empty driving, if that leaves the floats enough
  // digits.
  penalty = min(100.0 * F64(bound.most_empty(catalog, job) + 1), 1e10)
  var order_rows = List<Size?>(), rows = List<Int>(), columns = List<Column>()
  for count in job.loads {
    order_rows.push(if count > 0 { rows.size } else { none })
    if count == 0 { continue }
    columns.push(Column { use: :undelivered, cost: 2.0 * penalty, usage: [(rows.size, 1.0)] })
    rows.push(count)
  }

  order_count = rows.size
  var yard_rows = List<Size?>.filled(job.shifts.size, none), overflows = List<Column>()
  for yard in job.yards {
    yard_rows[yard] = rows.size
    columns.push(Column { use: :idle, cost: 0.0, usage: [(rows.size, 1.0)] })
    overflows.push(Column { use: :overflow(yard), cost: penalty, usage: [(rows.size, -1.0)] })
    rows.push(job.shifts[yard])
  }

  columns += overflows
  Program { order_rows, yard_rows, order_count, basis: first_basis(rows), rows, columns, penalty }
}

fn Program.yard_row(self, yard: Size) -> Size {
  @yard_rows[yard] else panic("only the job's yards are given tours")
}

// Nothing is delivered, and every shift is idle.
fn first_basis(rows: [Int]) -> Basis<Size> {
  Basis.new(List.filled_by(rows.size, row => Size(row)), rows)
}

fn Program.add(edit self, workday: Workday) {
  var usage: List<(Size, F64)> = [(@yard_row(workday.yard), 1.0)]
  for order, count in workday.loads() { usage.push((@order_rows[order] else return, F64(count))) }

  @columns.push(Column { use: :drive(workday), cost: F64(workday.empty()), usage })
}

// Finds the best use of the known columns. Where one shift carries a million loads and another
// just one, rounding errors can spoil the basis, and then only grow. So a spoiled one is never
// kept.
fn Program.optimize(edit self, edit work: Int) {
  for _ in 0..2 {
    @pivot_to_best(edit work)
    most = F64(@rows.sum())
    if @basis.exact_amounts(@rows).all(amount => -1.0 <= amount <= most + 1.0) { return }
    @basis = first_basis(@rows)
  }
}

// Pivots until no known column would help. The limit guards against rounding errors that make it
// cycle.
fn Program.pivot_to_best(edit self, edit work: Int) {
  var shortlist = List<Size>(), least_gain = 0.0
  for _ in 0..50 * @rows.size {
    if shortlist.max_by(at => @gain(at)) is some(best) and @gain(best) > least_gain {
      at = Size(best)
      if not @basis.pivot(at, @columns[at].usage, -@gain(at)) { return }
      work += 8 * shortlist.size + @rows.size * @rows.size / 4
    } else {
      @basis.reprice(@basis.columns.map(at => @columns[at].cost))
      least_gain = @least_gain()
      shortlist = List.filled_by(@columns.size, at => Size(at)).filter(at => @gain(at) > least_gain)
      work += 8 * @columns.size + @rows.size * @rows.size
      if shortlist.is_empty() { return }
    }
  }
}

// How much less the cost would be for each time that this column is used.
fn Program.gain(self, at: Size) -> F64 {
  column = @columns[at]
  column.usage.sum(((row, amount)) => amount * @basis.prices[row]) - column.cost
}

// Any smaller gain is taken for a rounding error.
fn Program.least_gain(self) -> F64 {
  1e-3 + 1e-9 * (@basis.prices.map(price => price.abs()).max_by(price => price) else 0.0)
}

fn Program.load_prices(self) -> List<Int> {
  @order_rows.map(row => if row is some(at) { @whole_price(@basis.prices[at]) } else { 0 })
}

fn Program.shift_price(self, yard: Size) -> Int {
  max(@whole_price(-@basis.prices[@yard_row(yard)]), 0)
}

// Any prices give a true limit, so those that rounding errors have run away with are cut back.
fn Program.whole_price(self, price: F64) -> Int {
  (price.clamp(-2.0 * @penalty, 2.0 * @penalty) * F64(scale)).floor().to_int_clamped()
}

fn Program.promising_workdays(self) -> List<Workday> {
  List
    .filled_by(@columns.size, at => Size(at))
    .sorted_by(at => -@gain(at))
    .first_items(10 * @rows.size)
    .filter_map(at => if @columns[at].use is :drive(workday) { workday } else { none })
}

fn Program.solution(self, least: Cost) -> Relaxation {
  var shares = List<Share>(), overflow = List.filled(@yard_rows.size, 0.0)
  for row, times in @basis.exact_amounts(@rows) {
    if times <= tolerance { continue }
    match @columns[@basis.columns[row]].use {
      :drive(workday) => shares.push(Share { workday, times })
      :overflow(yard) => overflow[yard] = times
      :undelivered | :idle => {}
    }
  }

  Relaxation { shares, overflow, least }
}
