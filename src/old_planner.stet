// Calls the company's old Python module, legacy/haulage.py, by way of old_planner.py.
import glue
import tasks
import ./week { Km, Name, Road, Week }

pub type RouteLength = Km where 0 <= it <= 1_000_000_000
pub data Route { minutes: u32, km: RouteLength }

// The quickest route from each site to each other that it's joined to, as `times[start][end]`.
pub type RoadTimes = Map<Text, Map<Text, Route>>

pub data Truck { yard: Name, trailer: Name }

pub port OldPlanner {
  road_times(roads: [Road], sites: [Text]) readonly -> RoadTimes fails glue.LibraryError

  // Returns the truck that the old plan sends out and back for each order.
  out_and_back(week: Week, times: RoadTimes) readonly -> List<Truck> fails glue.LibraryError
}

pub fn road_times(week: Week) -> RoadTimes {
  contained(() => OldPlanner.road_times(week.roads, week.sites()))
}

pub fn out_and_back(week: Week, times: RoadTimes) -> List<Truck> {
  contained(() => OldPlanner.out_and_back(week, times))
}

// A call panics if Python dies, or if its answer doesn't fit the types above. That's a failure of
// the module and not a bug of ours, so this makes it the same error as an exception.
fn contained<R: Copy + Owned>(call: concurrent fn() -> R fails glue.LibraryError) -> R {
  tasks.isolated(call) catch tasks.StopReport(_) {
    fail glue.LibraryError { message: "it crashed, or its answer couldn't be read" }
  }
}
