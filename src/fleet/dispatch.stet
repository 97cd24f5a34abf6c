// Plans a week for the trucks that each yard has. The search only proposes, and its schedule is
// checked as it becomes a plan and a roster.
import ../plan { Assignment, Pick, Plan }
import ../roster { Roster, is_roster_of }
import ../tours { MeasuredTour, Region }
import ../unlimited { Unlimited }
import ../week { Km, Name }
import ./catalog { Catalog }
import ./hiring
import ./schedule { Batch, Block, Job }
import ./search { Found }

// A plan that fits the trucks saves at most `shortfall` more than this one.
pub data Dispatch { plan: Plan, roster: Roster, shortfall: Km }

// No plan was found, and `is_certain` says that there is none. These extra trucks would be enough.
pub data NoPlan { is_certain: Bool, extra_trucks: List<(Name, Int)> }

// `unlimited` is the plan that ignores the trucks. If it fits them, the result is no worse.
pub fn fit(region: Region, unlimited: Unlimited) -> Dispatch {
  from region
  claim if succeeds {
    identical(result.plan.region, region) and is_roster_of(result.plan, result.roster)
  }

  yards = region.week.yards
  catalog = Catalog.new(region)
  job = Job.new(region.week.orders.map(order => Int(order.loads)), region.week.shifts())
  found = best_schedule(region, catalog, job, unlimited) catch shortage {
    enough = hiring.enough_trucks(catalog, job, shortage)
    extra = List.filled_by(yards.size, at => (yards[at].name, enough[at]))
    fail NoPlan {
      is_certain: shortage.is_certain,
      extra_trucks: extra.filter(((_, count)) => count > 0),
    }
  }

  (assignments, groups) = numbered(yards.size, found.blocks)
  plan = Plan.assigning(region, assignments)
  least = Km.units(found.least_empty)
  if plan.empty() < least { panic("the search misjudged the best that's possible") }
  Dispatch { roster: roster.checked(plan, groups), shortfall: plan.empty() - least, plan }
}

// There are two schedules to choose from, and the search's wins a tie:
// - The search's, which is just as it would be if the yards with no trucks weren't listed.
// - The plan that ignores the trucks, if it fits them. That was made with every yard, so in a large
//   week it may happen to be better, even though it gives the truckless ones no tours.
fn best_schedule(region: Region, catalog: Catalog, job: Job, unlimited: Unlimited) -> Found {
  ignoring_trucks = packed(region, catalog, unlimited)
  rival: Found? = if job.has_shifts_for(ignoring_trucks.blocks) { ignoring_trucks } else { none }

  leaves_yards_out = job.yards.size < region.week.yards.size
  start = if leaves_yards_out { planned_for(job.yards, region, catalog) } else { ignoring_trucks }
  searched = search.run(catalog, job, start) catch shortage { return rival else fail shortage }

  if rival is some(other) and other.empty() < searched.empty() { other } else { searched }
}

// Plans the week for just these yards, ignoring their trucks, if they can deliver every order.
fn planned_for(yards: [Size], region: Region, catalog: Catalog) -> Found? {
  var smaller = copy region
  smaller.week.yards = yards.map(yard => region.week.yards[yard])
  var best_trips = List<MeasuredTour>()
  for order in smaller.week.orders { best_trips.push(try smaller.best_tour([order.haul()])) }
  packed(region, catalog, Unlimited.new(smaller, best_trips))
}

// Puts a plan's tours into shifts, however many each yard then needs.
fn packed(region: Region, catalog: Catalog, unlimited: Unlimited) -> Found {
  week = region.week
  plan = unlimited.plan
  var blocks = List<Block>()
  for at, yard in week.yards {
    batches = plan.runs.filter(run => run.tour.yard == yard.name).map(run => {
      orders: List<Size> = run.tour.hauls.map(haul => {
        week.orders.find_where(order => order.haul() == haul) else panic("every load was ordered")
      })

      tour = catalog.tour(at, orders) else panic("a tour that beats any trips beats its own yard's")
      Batch { tour, times: run.times }
    })

    blocks.append(schedule.pack(catalog, at, batches))
  }

  Found { blocks, least_empty: (plan.empty() - unlimited.shortfall).units }
}

// Returns the tours, and each yard's shifts as positions among them. Both go yard by yard with the
// longest first, as they're printed.
fn numbered(yard_count: Size, blocks: [Block]) -> (List<Assignment>, List<List<List<Size>>>) {
  var assignments = List<Assignment>(), groups = List<List<List<Size>>>()
  for yard in 0..yard_count {
    var positions = Map<List<Size>, Size>()
    for batch in schedule.tours_of(blocks, yard) {
      positions[batch.tour.orders] = assignments.size
      pick = Pick { orders: batch.tour.orders, times: batch.times }
      assignments.push(Assignment { yard, pick })
    }

    own = blocks.filter(block => block.workday.yard == yard)
    var shifts = List<List<Size>>()
    for block in own.sorted_by(block => -block.workday.minutes()) {
      var tours = List<Size>()
      for batch in block.workday.batches {
        tours.grow_by(batch.times, positions[batch.tour.orders])
      }

      shifts.grow_by(block.times, tours.sorted())
    }

    groups.push(shifts)
  }

  (assignments, groups)
}

pub fn NoPlan.message(self) -> Text {
  claim result.starts_with(if @is_certain { "too few trucks: " } else { "found no plan " })

  wanted = @extra_trucks.map(((yard, count)) => "{count.with_noun("more truck")} at {yard}")
  verdict = if @is_certain { "too few trucks" } else { "found no plan that fits the trucks" }
  "{verdict}: {wanted.join(" and ")} would be enough"
}
