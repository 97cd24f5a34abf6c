// Calls the company's old Python module, legacy/haulage.py, by way of old_planner.py.
import glue
import tasks
import ./week { Km, Name, Road, Week }

// Any numbers fit here, so that road_times.stet can say which route is out of range.
pub data Route { minutes: Int, km: Km }

// The quickest route from each site to each other that it's joined to, as `routes[start][end]`.
pub type Routes = Map<Text, Map<Text, Route>>

pub data Truck { yard: Name, trailer: Name }

pub port OldPlanner {
  road_times(roads: [Road], sites: [Text]) readonly -> Routes fails glue.LibraryError

  // Returns the truck that the old plan sends out and back for each order.
  out_and_back(week: Week, times: Routes) readonly -> List<Truck> fails glue.LibraryError
}

pub fn road_times(week: Week) -> Routes {
  contained(() => OldPlanner.road_times(week.roads, week.sites()))
}

pub fn out_and_back(week: Week, times: Routes) -> List<Truck> {
  contained(() => OldPlanner.out_and_back(week, times))
}

// A call panics if Python dies, or if its answer doesn't fit the types above. That's a failure of
// the module and not a bug of ours, so this makes it the same error as an exception.
fn contained<R: Copy + Owned>(call: concurrent fn() -> R fails glue.LibraryError) -> R {
  tasks.isolated(call) catch tasks.StopReport(_) {
    fail glue.LibraryError { message: "it crashed, or its answer couldn't be read" }
  }
}
