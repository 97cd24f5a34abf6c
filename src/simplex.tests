import ./samples

fn is_near(a: F64, b: F64) -> Bool { (a - b).abs() < 1e-4 }

test "three orders that pair up every way are each driven half a time" {
  circuits = [
    Circuit { orders: [0, 1], saving: 10 },
    Circuit { orders: [1, 2], saving: 10 },
    Circuit { orders: [2, 0], saving: 10 },
  ]

  solution = solve(circuits, [1, 1, 1])
  expect is_near(solution.bound, 15.0)
  expect solution.shares.size == 3 and solution.shares.all(share => is_near(share.times, 0.5))
}

test "with no circuits nothing is saved" {
  expect solve([], []).bound == 0.0
  expect solve([], [4]).bound == 0.0
}

// Shares that fit the loads, and save as much as the prices say is possible, must be the best.
test "the shares fit the loads and meet the bound" (seed: u32) {
  (circuits, loads) = samples.made_up_circuits(seed, 12, 40, 6)
  solution = solve(circuits, loads)
  var used = List.filled(loads.size, 0.0), saving = 0.0
  for share in solution.shares {
    saving += share.times * F64(circuits[share.circuit].saving)
    for order in circuits[share.circuit].orders { used[order] += share.times }
  }

  for order, count in loads { expect used[order] < F64(count) + 1e-4 }
  for circuit in circuits {
    expect F64(circuit.saving) < circuit.orders.sum(order => solution.prices[order]) + 1e-9
  }

  expect solution.prices.all(price => price >= 0.0)
  expect is_near(saving, solution.bound)
}
