// A job as it would be if the yards that have no shifts weren't listed. The search works on this,
// so such a yard can't lead it astray.
import ./catalog { Catalog }
import ./schedule { Block, Job, Workday }

pub type Staffed {
  pub readonly catalog: Catalog,
  pub readonly job: Job,
  positions: List<Size>,  // of each of these yards among all of them
  yard_count: Size,
}

pub fn Staffed.new(catalog: Catalog, job: Job) -> Staffed {
  yard_count = job.shifts.size
  positions = List.filled_by(yard_count, yard => Size(yard)).filter(yard => job.shifts[yard] > 0)
  Staffed {
    catalog: Catalog { ..catalog, yards: positions.map(yard => catalog.yards[yard]) },
    job: Job { ..job, shifts: positions.map(yard => job.shifts[yard]) },
    positions,
    yard_count,
  }
}

// Numbers the blocks' yards among these ones.
pub fn Staffed.narrowed(self, blocks: [Block]) -> List<Block> {
  renumbered(blocks, yard => @positions.find(yard) else panic("a shift's yard has trucks"))
}

// Numbers them among all the yards again.
pub fn Staffed.widened(self, blocks: [Block]) -> List<Block> {
  renumbered(blocks, yard => @positions[yard])
}

// Takes an amount for each of these yards, and returns one for every yard.
pub fn Staffed.spread(self, amounts: [F64]) -> List<F64> {
  var all = List.filled(@yard_count, 0.0)
  for at, amount in amounts { all[@positions[at]] = amount }
  all
}

fn renumbered(blocks: [Block], position: fn(Size) -> Size) -> List<Block> {
  blocks.map(block => Block {
    ..block,
    workday: Workday { ..block.workday, yard: position(block.workday.yard) },
  })
}
