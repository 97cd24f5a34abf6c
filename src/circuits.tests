import ./samples { lopsided_region, region_of, small_region, two_valleys }
import ./trips

fn circuits_of(region: Region) -> List<Circuit> { list(region, trips.best_trips(region)) }

test "hauls in opposite directions make a circuit, if one trailer carries both" {
  expect circuits_of(region_of(two_valleys())) == [Circuit { orders: [0, 1], saving: 2400 }]
}

test "a circuit may fill the shift, but not overrun it" {
  var week = two_valleys()
  week.shift_minutes = 388
  expect circuits_of(region_of(week)).size == 1
  week.shift_minutes = 387
  expect circuits_of(region_of(week)).is_empty()
}

// The model uses the proved `best_tour`, which shares nothing with the tables.
fn empty_in_sequence(region: Region, orders: [Size]) -> Int? {
  region.best_tour(orders.map(order => region.week.orders[order].haul()))?.empty.units
}

fn empty_together(region: Region, orders: [Size]) -> Int? {
  // Each turn of the list and of its reverse makes every sequence of up to three.
  var empties = List<Int?>()
  for turn in 0..orders.size {
    turned = orders[turn..] + orders[..turn]
    empties += [empty_in_sequence(region, turned), empty_in_sequence(region, turned.reversed())]
  }

  empties.filter_map(empty => empty).min()
}

fn plain_saving(region: Region, orders: [Size]) -> Int? {
  if orders.any(order => orders.count(other => other == order) > region.week.orders[order].loads) {
    return none
  }

  together = try empty_together(region, orders)
  alone = orders.map(order => empty_together(region, [order]) else panic("it has a trip"))
  for left_out in 0..orders.size {
    rest = empty_together(region, orders[..left_out] + orders[left_out + 1..]) else continue
    if rest + alone[left_out] <= together { return none }
  }

  if together < alone.sum() { alone.sum() - together } else { none }
}

test "the list matches a plain search" (seed: u32) {
  region = if each(false, true) { lopsided_region(seed, 4, 3) } else { small_region(seed, 4, 3) }
  var expected = List<(List<Size>, Int)>()
  for a in 0..4 {
    for b in a..4 {
      if plain_saving(region, [a, b]) is some(saving) { expected.push(([a, b], saving)) }
      for c in b..4 {
        if plain_saving(region, [a, b, c]) is some(saving) { expected.push(([a, b, c], saving)) }
      }
    }
  }

  circuits = circuits_of(region)
  expect circuits.map(circuit => (circuit.orders.sorted(), circuit.saving)).sorted()
    == expected.sorted()
  for circuit in circuits {
    expect empty_in_sequence(region, circuit.orders) == empty_together(region, circuit.orders)
  }
}
