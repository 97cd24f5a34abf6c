// Tours grouped into shifts, as the search holds them. An order may have a million loads, so like
// tours and like shifts are counted and not listed.
import ./catalog { Candidate, Catalog }

// A tour that's driven `times` times.
pub data Batch { tour: Candidate, times: Int }

// What a truck of this yard drives in one shift.
pub data Workday { yard: Size, batches: List<Batch> }

// A workday that takes up `times` of its yard's shifts.
pub data Block { workday: Workday, times: Int }

// Each order's loads that need delivering, and each yard's shifts that are free for them. A yard is
// always known by its position in the week. Only those in `yards` may be given tours, and a search
// goes just as it would if no others were listed.
pub data Job { loads: List<Int>, shifts: List<Int>, yards: List<Size> }

// A schedule may use shifts that the yards don't have. The search prefers one with fewer of those,
// so that each one that's saved shows, and after that one that drives less empty.
pub data Score { missing_shifts: Int, empty: Int }

// The same in whole trucks, which is what a refusal names. exact.stet finds the least that a
// schedule can cost, and bound.stet a limit on it.
pub data Cost { extra_trucks: Int, empty: Int }

pub Score is Ordered
pub Cost is Ordered

pub fn Workday.minutes(self) -> Int { @batches.sum(batch => batch.times * batch.tour.minutes) }
pub fn Workday.empty(self) -> Int { @batches.sum(batch => batch.times * batch.tour.empty) }

// How many loads it takes of each order that it serves.
pub fn Workday.loads(self) -> Map<Size, Int> {
  var loads = Map<Size, Int>()
  for batch in @batches {
    for order in batch.tour.orders { loads.get_or_insert(order, 0) += batch.times }
  }

  loads
}

// How many times it can be driven if the orders have these loads.
pub fn Workday.times_possible(self, left: [Int]) -> Int {
  @loads().map((order, count) => left[order] / count).min() else panic("a workday has a tour")
}

// Leaves out the yards that have no shifts, so that they can't lead a search astray.
pub fn Job.new(take loads: List<Int>, take shifts: List<Int>) -> Job {
  yards = List.filled_by(shifts.size, yard => Size(yard)).filter(yard => shifts[yard] > 0)
  Job { loads, shifts, yards }
}

// Lets them back in, as one that has no trucks may be the best place for extra ones.
pub fn Job.with_every_yard(self) -> Job {
  Job { ..self, yards: List.filled_by(@shifts.size, yard => Size(yard)) }
}

// Returns the first order with loads that none of the job's yards can deliver.
pub fn Job.stranded_order(self, catalog: Catalog) -> Size? {
  for order, count in @loads {
    if count > 0 and catalog.trips(@yards, order).is_empty() { return order }
  }

  none
}

// How many shifts each yard has left after these blocks, which is negative if it has too few.
pub fn Job.free_shifts(self, blocks: [Block]) -> List<Int> {
  var free = copy @shifts
  for block in blocks { free[block.workday.yard] -= block.times }
  free
}

pub fn Job.missing_shifts(self, blocks: [Block]) -> List<Int> {
  @free_shifts(blocks).map(free => max(-free, 0))
}

pub fn Job.has_shifts_for(self, blocks: [Block]) -> Bool { @missing_shifts(blocks).sum() == 0 }

pub fn Job.score(self, blocks: [Block]) -> Score {
  Score { missing_shifts: @missing_shifts(blocks).sum(), empty: empty(blocks) }
}

pub fn empty(blocks: [Block]) -> Int { blocks.sum(block => block.times * block.workday.empty()) }

// Returns each of a yard's tours once, with the longest first.
pub fn tours_of(blocks: [Block], yard: Size) -> List<Batch> {
  var counts = Map<Candidate, Int>()
  for block in blocks {
    if block.workday.yard != yard { continue }
    for batch in block.workday.batches {
      counts.get_or_insert(batch.tour, 0) += block.times * batch.times
    }
  }

  counts.map((tour, times) => Batch { tour, times }).sorted_by(batch => -batch.tour.minutes)
}

// Fills one shift after another, each with the longest tours that are left and still fit. No two of
// those shifts can be joined, and there are no more of them than there are tours.
pub fn pack(catalog: Catalog, yard: Size, take left: List<Batch>) -> List<Block> {
  require left.all(batch => batch.times > 0 and batch.tour.minutes <= catalog.shift_minutes)

  left.sort_by_int(batch => -batch.tour.minutes)
  var blocks = List<Block>()
  while not left.is_empty() {
    var room = catalog.shift_minutes, taken = List<(Size, Int)>(), times = Int.max_value()
    for at, batch in left {
      minutes = batch.tour.minutes
      count = if minutes == 0 { batch.times } else { min(batch.times, room / minutes) }
      if count == 0 { continue }
      taken.push((at, count))
      room -= count * minutes
      times = min(times, batch.times / count)
    }

    batches = taken.map(((at, count)) => Batch { tour: left[at].tour, times: count })
    blocks.push(Block { workday: Workday { yard, batches }, times })
    for (at, count) in taken { left[at].times -= times * count }
    left.retain(batch => batch.times > 0)
  }

  blocks
}

// Returns the same tours on no more shifts at any yard, of which no two can be joined.
pub fn tightened(catalog: Catalog, blocks: [Block]) -> List<Block> {
  var tight = List<Block>()
  for yard in 0..catalog.yards.size {
    kept = joined(catalog, blocks.filter(block => block.workday.yard == yard))
    packed = pack(catalog, yard, tours_of(kept, yard))
    tight.append(if shift_count(packed) <= shift_count(kept) { packed } else { kept })
  }

  tight
}

pub fn shift_count(blocks: [Block]) -> Int { blocks.sum(block => block.times) }

// Joins a yard's two shortest shifts for as long as they fit in one.
fn joined(catalog: Catalog, take blocks: List<Block>) -> List<Block> {
  while shift_count(blocks) >= 2 {
    blocks.sort_by_int(block => block.workday.minutes())
    second = if blocks[0].times >= 2 { 0 } else { 1 }
    workday = Workday {
      yard: blocks[0].workday.yard,
      batches: blocks[0].workday.batches + blocks[second].workday.batches,
    }

    if workday.minutes() > catalog.shift_minutes { break }
    times = if second == 0 { blocks[0].times / 2 } else { 1 }
    blocks[0].times -= times
    blocks[second].times -= times
    blocks.retain(block => block.times > 0)

    batches = tours_of([Block { workday, times: 1 }], workday.yard)
    blocks.push(Block { workday: Workday { yard: workday.yard, batches }, times })
  }

  blocks
}
