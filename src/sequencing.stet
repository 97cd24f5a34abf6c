// The sequences that a circuit can take its loads in, and the choice among them.
part proofs/sequencing

import ./tours { MeasuredTour, Region, Tour, is_from_best_yard, is_measured, takes_in_turn }
import ./week { Haul }

// A tie between sequences goes to the earlier one, so a change to their order changes plans.
pub fn of_two(a: Size, b: Size) -> [[Size; 2]; 2] { [[a, b], [b, a]] }

pub fn of_three(a: Size, b: Size, c: Size) -> [[Size; 3]; 6] {
  [[a, b, c], [a, c, b], [b, a, c], [b, c, a], [c, a, b], [c, b, a]]
}

fn sequences(orders: [Size]) -> List<List<Size>> {
  match orders {
    [a, b] => of_two(a, b).map(sequence => copy sequence[..])
    [a, b, c] => of_three(a, b, c).map(sequence => copy sequence[..])
    else => panic("a circuit chains two or three hauls")
  }
}

pub spec fn is_circuit_of(region: Region, orders: [Size], found: MeasuredTour) -> Bool {
  2 <= orders.size <= 3
    and takes_in_turn(found.tour, region.week.orders, orders)
    and is_measured(region, found)
}

// Returns the best tour for a load of each of these orders, and the sequence that it takes them in.
// Yards that tie for the loads may each need a different one.
pub fn best_circuit(region: Region, orders: [Size]) -> (List<Size>, MeasuredTour) {
  claim is_circuit_of(region, result.0, result.1) and is_from_best_yard(region, result.1.tour)

  choices = sequences(orders)
  hauls = choices.map(sequence => sequence.map(order => region.week.orders[order].haul()))
  (at, best) = region.best_among(hauls) else panic("no truck can drive a circuit that was picked")
  prove are_sequences(hauls, hauls[0])
  prove every other: Tour {
    if is_permutation(other.hauls, best.tour.hauls) { hauls.has(other.hauls) }
  } by {
    has_permutations(hauls, hauls[0], at, other.hauls)
  }

  (choices[at], best)
}
