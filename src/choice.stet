// Chooses how many times to drive each circuit, to save as much empty driving as it can.
import ./basis { tolerance }
import ./circuits { Circuit }
import ./plan { Pick }
import ./simplex { Share, Solution }

// No other choice saves over `shortfall` more than this one. Both are in tenths of a kilometre.
pub data Choice { picks: List<Pick>, saving: Int, shortfall: Int }

// The search takes up no new draft after this many steps, which take a second or two. It always
// finishes the one that it's on, and in a large week that may take a hundred times as many.
// It counts steps and not time so that a week always gets the same plan.
const usual_effort = 1_000_000_000

// A choice that's partly made, with the circuits and loads that are still open.
type Draft {
  circuits: List<Circuit>,
  order_count: Size,
  left: List<Int>,  // each order's loads, and then any allowances that `limit` added
  picks: List<Pick> = [],
  saving: Int = 0,
  bound: Int = Int.max_value(),  // no way to finish this draft saves more in all
}

// Searches by branch and bound. Where a draft's solution drives a circuit 2.7 times, one branch
// drives it at least 3 times, and the other at most twice. `loads` has each order's number of
// loads.
pub fn choose(
  take circuits: List<Circuit>,
  take loads: List<Int>,
  effort: Int = usual_effort,
) -> Choice {
  require effort > 0

  var best = Draft { circuits: [], order_count: loads.size, left: loads }
  var start = Draft { ..best, circuits }
  start.drop_circuits_that_do_not_fit()
  var open = Heap<Draft>(), work = 0, unsettled_bound = 0
  open.push(start, is_more_promising)

  while work < effort {
    var draft = open.pop(is_more_promising) else break
    if draft.bound <= best.saving { break }

    solution = draft.solve(edit work)
    draft.bound = min(draft.bound, draft.saving + whole_bound(solution))
    if draft.bound <= best.saving { continue }

    finished = round_off(draft, solution, edit work)
    if finished.saving > best.saving { best = finished }

    if share_to_split(solution) is some(share) {
      for branch in take branches(draft, solution, share, best.saving) {
        open.push(branch, is_more_promising)
      }
    } else {
      // Whole shares meet their bound, unless rounding errors have raised it.
      unsettled_bound = max(unsettled_bound, draft.bound)
    }
  }

  bound = max(unsettled_bound, open.peek()?.bound else 0)
  Choice { picks: best.picks, saving: best.saving, shortfall: max(bound - best.saving, 0) }
}

fn is_more_promising(a: Draft, b: Draft) -> Bool { a.bound > b.bound }

// Each solution is also charged for copying its draft, so that the effort limits the copies too.
fn Draft.solve(self, edit work: Int) -> Solution {
  solution = simplex.solve(@circuits, @left)
  work += solution.work + 5000 + 30 * @circuits.size
  solution
}

// Returns the share that's nearest below a whole number, or none if they're all whole.
fn share_to_split(solution: Solution) -> Share? {
  solution.shares
    .filter(share => fraction(share.times) > tolerance)
    .max_by(share => fraction(share.times))
}

// Returns the drafts that between them hold every way to finish this one that saves over `to_beat`.
fn branches(take draft: Draft, solution: Solution, share: Share, to_beat: Int) -> List<Draft> {
  // Each time that a circuit is driven, it takes what it loses at these prices off the bound. Most
  // lose so much that they can't be in a better choice.
  margin = F64(draft.saving - to_beat) + solution.bound
  split = draft.circuits.remove(share.circuit)
  draft.circuits.retain(circuit => simplex.profit(circuit, solution.prices) + margin > 0.5)
  draft.circuits.push(split)
  at = draft.circuits.size - 1
  below = whole_part(share.times)

  var fewer = draft
  fewer.limit(at, below)
  if most_times(draft.circuits[at], draft.left) <= below { return [fewer] }

  draft.drive_up_to(at, below + 1)
  draft.drop_circuits_that_do_not_fit()
  [fewer, draft]
}

// Lets a circuit be driven at most `times` more times. To the solver, an allowance is just one more
// order, which only this circuit takes loads from.
fn Draft.limit(edit self, at: Size, times: Int) {
  if times == 0 {
    _ = @circuits.remove(at)
    return
  }

  @circuits[at].orders.push(@left.size)
  @left.push(times)
}

// Drives the whole part of each share, or else the largest fraction once, and then solves again for
// the loads that are left. That usually comes within a fraction of a percent of the best.
fn round_off(take draft: Draft, take solution: Solution, edit work: Int) -> Draft {
  while not draft.circuits.is_empty() {
    saving_before = draft.saving
    for share in solution.shares { draft.drive_up_to(share.circuit, whole_part(share.times)) }
    if draft.saving == saving_before {
      // There's a share unless rounding errors stopped the solver, and then any circuit will do.
      draft.drive_up_to(solution.shares.max_by(share => share.times)?.circuit else 0, 1)
    }

    draft.drop_circuits_that_do_not_fit()
    solution = draft.solve(edit work)
  }

  draft
}

// Drives a circuit `wanted` more times, or as many as there are loads for.
fn Draft.drive_up_to(edit self, at: Size, wanted: Int) {
  circuit = @circuits[at]
  times = min(wanted, most_times(circuit, @left))
  if times == 0 { return }

  for order in circuit.orders { @left[order] -= times }
  @saving += circuit.saving * times
  orders = circuit.orders.filter(order => order < @order_count)
  if edit @picks.first_where(pick => pick.orders == orders) is some(pick) {
    pick.times += times
  } else {
    @picks.push(Pick { orders, times })
  }
}

fn Draft.drop_circuits_that_do_not_fit(edit self) {
  @circuits.retain(circuit => most_times(circuit, @left) > 0)
}

fn most_times(circuit: Circuit, left: [Int]) -> Int {
  var most = Int.max_value()
  for order in circuit.orders {
    most = min(most, left[order] / circuit.orders.count(other => other == order))
  }

  most
}

// Savings are whole numbers, so the bound's fraction can't be had, unless it's a rounding error.
fn whole_bound(solution: Solution) -> Int { whole_part(solution.bound * (1.0 + 1e-12)) }

fn fraction(number: F64) -> F64 { number - F64(whole_part(number)) }

fn whole_part(number: F64) -> Int {
  (number + tolerance).floor().to_int() else panic("the solver's numbers are finite")
}
