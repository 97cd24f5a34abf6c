// A slow model of a week with trucks. It follows the rules in NOTES.md, and uses only the week and
// its road times.
import ../samples
import ../tours { Region }
import ../week { Yard }
import ./catalog { Catalog }
import ./schedule { Block, Job }

// How many loads of each order are taken, and in what time and empty distance.
data Work { loads: List<Int>, minutes: Int, empty: Int }

fn drive(region: Region, yard: Str, sequence: [Size]) -> Work {
  week = region.week
  var stops: List<Text> = [yard], loads = List.filled(week.orders.size, 0)
  for order in sequence {
    stops += [week.orders[order].forest, week.orders[order].mill]
    loads[order] += 1
  }

  stops.push(yard)
  var minutes = sequence.size * (week.loading_minutes + week.unloading_minutes), empty = 0
  for at in 0..stops.size - 1 {
    route = region.times.routes[stops[at]][stops[at + 1]]
    minutes += route.minutes
    if at % 2 == 0 { empty += route.km.units }
  }

  Work { loads, minutes, empty }
}

fn tours_from(region: Region, yard: Yard) -> List<Work> {
  samples.sequences(region.week.orders.size).filter_map(sequence => {
    has_trailer = region.week.trailers.any(trailer => {
      yard.trailers.has(trailer.name)
        and sequence.all(order => trailer.carries.has(region.week.orders[order].wood))
    })

    tour = drive(region, yard.name, sequence)
    separate = sequence.sum(order => drive(region, yard.name, [order]).empty)
    if has_trailer and (sequence.size == 1 or tour.empty < separate) { tour } else { none }
  })
}

// Returns the loads of both together, unless that's more than was ordered.
fn together(region: Region, a: [Int], b: [Int]) -> List<Int>? {
  loads = List.filled_by(a.size, order => a[order] + b[order])
  for order, count in loads {
    if count > region.week.orders[order].loads { return none }
  }

  loads
}

// Returns the least empty driving for all the loads that one shift could take, which may be none.
fn shifts_from(region: Region, yard: Yard) -> Map<List<Int>, Int> {
  tours = tours_from(region, yard)
  idle = Work { loads: List.filled(region.week.orders.size, 0), minutes: 0, empty: 0 }
  var seen = Set.of([idle]), open: List<Work> = [idle], least = Map<List<Int>, Int>()
  while open.pop() is some(shift) {
    least[shift.loads] = min(shift.empty, least.get(shift.loads) else shift.empty)
    for tour in tours {
      wait = if shift == idle { 0 } else { region.week.turnaround_minutes else 0 }
      minutes = shift.minutes + wait + tour.minutes
      if minutes > region.week.shift_minutes { continue }
      loads = together(region, shift.loads, tour.loads) else continue
      longer = Work { loads, minutes, empty: shift.empty + tour.empty }
      if seen.add(longer) { open.push(longer) }
    }
  }

  least
}

// Returns the least empty driving of any plan that fits once the yards have these extra trucks.
pub fn least_empty(region: Region, extra: [Int] = [0, 0]) -> Int? {
  var least = Map.of_pairs([(List.filled(region.week.orders.size, 0), 0)])
  for at, yard in region.week.yards {
    shifts = shifts_from(region, yard)
    for _ in 0..job_of(region).shifts[at] + extra[at] * (region.week.days else 0) {
      for done, empty in copy least {
        for taken, more in shifts {
          loads = together(region, done, taken) else continue
          least[loads] = min(empty + more, least.get(loads) else empty + more)
        }
      }
    }
  }

  least.get(job_of(region).loads)
}

// Every yard may be given tours, even one that has no trucks.
pub fn job_of(region: Region) -> Job {
  Job {
    loads: region.week.orders.map(order => Int(order.loads)),
    shifts: region.week.yards.map(yard => Int(yard.trucks else 0) * (region.week.days else 0)),
    yards: List.filled_by(region.week.yards.size, yard => Size(yard)),
  }
}

// Every shift can be driven, and together they carry just the job's loads.
pub fn expect_delivers(catalog: Catalog, job: Job, blocks: [Block]) {
  var carried = List.filled(job.loads.size, 0)
  for block in blocks {
    expect block.times > 0 and block.workday.minutes() <= catalog.shift_minutes
    for batch in block.workday.batches {
      expect catalog.tour(block.workday.yard, batch.tour.orders) == batch.tour
      for order in batch.tour.orders { carried[order] += block.times * batch.times }
    }
  }

  expect carried == job.loads
}
