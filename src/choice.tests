import ./samples

test "the circuit with the greatest saving is passed over if two others save more" {
  circuits = [
    Circuit { orders: [1, 2], saving: 10 },
    Circuit { orders: [0, 1], saving: 7 },
    Circuit { orders: [2, 3], saving: 7 },
  ]

  choice = choose(copy circuits[..], [5, 5, 5, 5])
  expect choice.picks.sorted_by(pick => pick.orders[0])
    == [Pick { orders: [0, 1], times: 5 }, Pick { orders: [2, 3], times: 5 }]
  expect choice.saving == 70 and choice.shortfall == 0
}

test "a circuit that repeats an order uses as many of its loads" {
  expect choose([Circuit { orders: [0, 0, 0], saving: 9 }], [1_000_000]).picks
    == [Pick { orders: [0, 0, 0], times: 333_333 }]
  expect choose([Circuit { orders: [0, 0, 0], saving: 9 }], [2]).picks.is_empty()
}

// Tries every number of times for every circuit.
fn plain_best(circuits: [Circuit], loads: [Int]) -> Int {
  circuit = circuits.first() else return 0
  var left = copy loads, best = 0, times = 0
  while left.all(count => count >= 0) {
    best = max(best, times * circuit.saving + plain_best(circuits[1..], left))
    for order in circuit.orders { left[order] -= 1 }
    times += 1
  }

  best
}

// The picks fit the loads, and the circuits that they name add up to the saving.
fn expect_consistent(choice: Choice, circuits: [Circuit], loads: [Int]) {
  for order, count in loads {
    expect choice.picks.sum(pick => pick.times * pick.orders.count(other => other == order))
      <= count
  }

  expect choice.saving == choice.picks.sum(pick => {
    named =
      circuits.first_where(circuit => circuit.orders == pick.orders) else panic("no such circuit")
    pick.times * named.saving
  })
}

fn small_problem(seed: Int) -> (List<Circuit>, List<Int>) {
  (circuits, loads) = samples.made_up_circuits(seed, 6, 12, 5)
  (
    circuits
      .sorted_by(circuit => circuit.orders)
      .chunks_by(circuit => circuit.orders)
      .map(same => same[0]),
    loads,
  )
}

test "a small problem gets the best choice" (seed: u32) {
  (circuits, loads) = small_problem(seed)
  choice = choose(circuits, loads)
  expect_consistent(choice, circuits, loads)
  expect choice.saving == plain_best(circuits, loads) and choice.shortfall == 0
}

test "a search that stops early is never further from the best than it says" (seed: u32) {
  (circuits, loads) = small_problem(seed)
  choice = choose(circuits, loads, each(1, 30_000))
  expect_consistent(choice, circuits, loads)
  expect choice.saving <= plain_best(circuits, loads) <= choice.saving + choice.shortfall
}
