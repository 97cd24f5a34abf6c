import random
import ./catalog { YardTables }

fn one_yard() -> Catalog {
  yard = YardTables { outward: [], homeward: [], trailers: [] }
  Catalog { shift_minutes: 600, days: 5, links: [], yards: [yard] }
}

fn batch(minutes: Int, times: Int) -> Batch {
  Batch { tour: Candidate { orders: [0], minutes, empty: minutes }, times }
}

fn block(lengths: [Int], times: Int) -> Block {
  Block { workday: Workday { yard: 0, batches: lengths.map(minutes => batch(minutes, 1)) }, times }
}

fn summary(blocks: [Block]) -> List<(Int, Int)> {
  blocks.map(block => (block.times, block.workday.minutes()))
}

test "a million tours are packed without being listed" {
  blocks = pack(one_yard(), 0, [batch(100, 1_000_000), batch(0, 1_000_000), batch(400, 3)])
  expect summary(blocks) == [(1, 600), (2, 600), (166_665, 600), (1, 400)]
}

test "shifts that are packed better than longest first are kept" {
  blocks = [block([300, 180, 120], 1), block([240, 234, 120], 1)]
  expect shift_count(pack(one_yard(), 0, tours_of(blocks, 0))) == 3
  expect summary(tightened(one_yard(), blocks)) == [(1, 594), (1, 600)]
}

test "tightening keeps every tour, adds no shift and leaves no two to join" (seed: u32) {
  var rng = random.new(seed), blocks = List<Block>()
  for _ in 0..rng.below(8) {
    first = rng.below(11) * 60
    second = rng.below(601 - first) / 30 * 30
    blocks.push(block([first, second][..1 + rng.below(2)], 1 + rng.below(5)))
  }

  for tight in [tightened(one_yard(), blocks), joined(one_yard(), blocks)] {
    expect tours_of(tight, 0) == tours_of(blocks, 0)
    expect shift_count(tight) <= shift_count(blocks)
    lengths = tight.flat_map(block => List.filled(block.times, block.workday.minutes())).sorted()
    expect lengths.all(length => length <= 600)
    expect lengths.size < 2 or lengths[0] + lengths[1] > 600
  }
}

test "shifts are missing once a yard has used all of its own" {
  job = Job.new([], [10])
  (shifts, missing) = each((3, 0), (10, 0), (11, 1), (15, 5), (16, 6))
  blocks = [block([400], shifts)]
  expect job.score(blocks) == Score { missing_shifts: missing, empty: 400 * shifts }
}
