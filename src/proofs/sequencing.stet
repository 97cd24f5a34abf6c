// Why trying a circuit's listed sequences tries them all. The list is written out again here, so
// that a slip in the code's can't be in the proof too.
part of sequencing

spec fn are_sequences(choices: [List<Haul>], hauls: [Haul]) -> Bool {
  match hauls {
    [a, b] => choices == [[a, b], [b, a]]
    [a, b, c] => choices == [[a, b, c], [a, c, b], [b, a, c], [b, c, a], [c, a, b], [c, b, a]]
    else => false
  }
}

proof fn has_permutations(choices: [List<Haul>], hauls: [Haul], at: Size, other: [Haul]) {
  require are_sequences(choices, hauls) and at < choices.size and is_permutation(other, choices[at])
  claim choices.has(other)

  prove is_permutation(choices[at], hauls) by { cases at }

  permutation_transitive(other, choices[at], hauls)
}
