// Finds the best schedule for a few loads, by working out the best for every set of them. A set has
// a bit for each load, and the work triples with each load.
import ./catalog { Candidate, Catalog }
import ./frontier { Frontier, Way }
import ./schedule { Batch, Block, Cost, Job, Workday }

const most_loads = 10

pub fn can_solve(job: Job) -> Bool { job.loads.sum() <= most_loads }

// The best known way to deliver a set of loads. Each shift is a yard and the set that it takes.
data Partial { cost: Cost, shifts: List<(Size, Int)> }

// The result has the fewest extra trucks that any schedule has, and of those the least empty.
pub fn best(catalog: Catalog, job: Job, edit work: Int) -> List<Block> {
  require can_solve(job)

  var loads = List<Size>()
  for order, count in job.loads { loads.grow_by(count, order) }
  work += job.yards.size * (20_000 + 20 * Int(3).pow(loads.size))

  workdays = Map.of(job.yards, yard => (yard, best_workdays(catalog, yard, loads)))
  var best = List<Partial?>.filled(1 << loads.size, none)
  best[0] = Partial { cost: Cost { extra_trucks: 0, empty: 0 }, shifts: [] }
  for yard in job.yards {
    free = job.shifts[yard]

    // These use the earlier yards as they like, and just `used` of this yard's shifts.
    var layer = copy best
    for used in 0..loads.size {
      needs_truck = used >= free and (used - free) % catalog.days == 0
      layer = with_one_more_shift(layer, yard, workdays[yard], needs_truck)
      for set, partial in layer {
        if partial is some(found) and is_better(found.cost, best[set]) { best[set] = found }
      }
    }
  }

  whole = best[best.size - 1] else panic("every order has a trip")
  whole.shifts.map(((yard, set)) => Block {
    workday: workdays[yard][set] else panic("a shift that was chosen can be driven"),
    times: 1,
  })
}

fn is_better(cost: Cost, so_far: Partial?) -> Bool {
  if so_far is some(partial) { cost < partial.cost } else { true }
}

fn with_one_more_shift(
  layer: [Partial?],
  yard: Size,
  workdays: [Workday?],
  needs_truck: Bool,
) -> List<Partial?> {
  var next = List<Partial?>.filled(layer.size, none)
  for taken in 1..layer.size {
    empty = workdays[taken]?.empty() else continue
    for_each_subset((layer.size - 1) ^ taken, done => {
      before = layer[done] else return
      cost = Cost {
        extra_trucks: before.cost.extra_trucks + Int(needs_truck),
        empty: before.cost.empty + empty,
      }

      if is_better(cost, next[done | taken]) {
        next[done | taken] = Partial { cost, shifts: before.shifts + [(yard, taken)] }
      }
    })
  }

  next
}

fn for_each_subset(set: Int, visit: fn(Int)) {
  var subset = set
  loop {
    visit(subset)
    if subset == 0 { return }
    subset = (subset - 1) & set
  }
}

// For each set of loads, returns the shift from this yard that delivers it with the least empty
// driving, if any can.
fn best_workdays(catalog: Catalog, yard: Size, loads: [Size]) -> List<Workday?> {
  tours = tours_by_set(catalog, yard, loads)
  var shifts = List.filled(tours.size, Frontier<List<Candidate>>.new())
  shifts[0].add(Way { minutes: 0, cost: 0, how: [] })
  for set in 1..tours.size {
    // Some tour has to take the set's first load, and the order of a shift's tours doesn't matter.
    first = set & -set
    var found = Frontier<List<Candidate>>.new()
    for_each_subset(set ^ first, others => {
      for tour in tours[first | others].ways {
        for rest in shifts[set ^ first ^ others].ways {
          minutes = tour.minutes + rest.minutes
          if minutes > catalog.shift_minutes { continue }
          found.add(Way { minutes, cost: tour.cost + rest.cost, how: rest.how + [tour.how] })
        }
      }
    })

    shifts[set] = found
  }

  shifts.map(found => {
    cheapest = try found.ways.min_by(way => way.cost)
    Workday { yard, batches: cheapest.how.map(tour => Batch { tour, times: 1 }) }
  })
}

fn tours_by_set(catalog: Catalog, yard: Size, loads: [Size]) -> List<Frontier<Candidate>> {
  var sequences = List<List<Size>>()
  for a in 0..loads.size {
    sequences.push([a])
    for b in 0..loads.size {
      if b == a { continue }
      sequences.push([a, b])
      for c in 0..loads.size {
        if c != a and c != b { sequences.push([a, b, c]) }
      }
    }
  }

  var tours = List.filled(1 << loads.size, Frontier<Candidate>.new())
  for sequence in sequences {
    tour = catalog.tour(yard, sequence.map(load => loads[load])) else continue
    set = sequence.sum(load => 1 << load)
    tours[set].add(Way { minutes: tour.minutes, cost: tour.empty, how: tour })
  }

  tours
}
