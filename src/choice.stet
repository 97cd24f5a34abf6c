// Chooses how many times to drive each circuit, to save as much empty driving as it can.
import ./circuits { Circuit }
import ./plan { Pick }
import ./simplex { Solution, tolerance }

// No other choice saves over `shortfall` more than this one. Both are in tenths of a kilometre.
pub data Choice { picks: List<Pick>, saving: Int, shortfall: Int }

// `loads` has the number of loads in each order.
pub fn choose(take circuits: List<Circuit>, take loads: List<Int>) -> Choice {
  var start = Draft { circuits, left: loads }
  start.drop_circuits_that_do_not_fit()
  fractional = simplex.solve(start.circuits, start.left)
  best = round_off(start, fractional)
  Choice {
    picks: best.picks,
    saving: best.saving,
    shortfall: whole_bound(fractional) - best.saving,
  }
}

// A choice that's partly made, with the circuits and loads that are still open.
type Draft { circuits: List<Circuit>, left: List<Int>, picks: List<Pick> = [], saving: Int = 0 }

// Drives the whole part of each share, or else the largest fraction once, and then solves again for
// the loads that are left. That usually comes within a fraction of a percent of the best.
fn round_off(take draft: Draft, take solution: Solution) -> Draft {
  while not draft.circuits.is_empty() {
    saving_before = draft.saving
    for share in solution.shares { draft.drive_up_to(share.circuit, whole_part(share.times)) }
    if draft.saving == saving_before {
      // There's a share unless rounding errors stopped the solver, and then any circuit will do.
      draft.drive_up_to(solution.shares.max_by(share => share.times)?.circuit else 0, 1)
    }

    draft.drop_circuits_that_do_not_fit()
    solution = simplex.solve(draft.circuits, draft.left)
  }

  draft
}

// Drives a circuit `wanted` more times, or as many as there are loads for.
fn Draft.drive_up_to(edit self, at: Size, wanted: Int) {
  circuit = @circuits[at]
  times = min(wanted, most_times(circuit, @left))
  if times == 0 { return }

  for order in circuit.orders { @left[order] -= times }
  @saving += circuit.saving * times
  if edit @picks.first_where(pick => pick.orders == circuit.orders) is some(pick) {
    pick.times += times
  } else {
    @picks.push(Pick { orders: circuit.orders, times })
  }
}

fn Draft.drop_circuits_that_do_not_fit(edit self) {
  @circuits.retain(circuit => most_times(circuit, @left) > 0)
}

fn most_times(circuit: Circuit, left: [Int]) -> Int {
  var most = Int.max_value()
  for order in circuit.orders {
    most = min(most, left[order] / circuit.orders.count(other => other == order))
  }

  most
}

// Savings are whole numbers, so the bound's fraction can't be had, unless it's a rounding error.
fn whole_bound(solution: Solution) -> Int { whole_part(solution.bound * (1.0 + 1e-12)) }

fn whole_part(number: F64) -> Int {
  (number + tolerance).floor().to_int() else panic("the solver's numbers are finite")
}
