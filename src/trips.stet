// The best separate trip for each order, which is what a combined tour has to beat.
import ./clock
import ./tours { MeasuredTour, Region, Tour, empty_distance, is_drivable }
import ./week { Haul }

pub data Undeliverable { reasons: List<Text> }

pub spec fn is_trip_for(region: Region, trip: Tour, haul: Haul) -> Bool {
  trip.hauls == [haul] and is_drivable(region, trip)
}

pub spec fn is_measured_trip(region: Region, trip: MeasuredTour, haul: Haul) -> Bool {
  is_trip_for(region, trip.tour, haul)
    and trip.empty.units == empty_distance(region.times, trip.tour)
}

pub spec fn is_best_trip(region: Region, best: MeasuredTour, haul: Haul) -> Bool {
  is_measured_trip(region, best, haul) and every other: Tour {
    if is_trip_for(region, other, haul) { best.empty.units <= empty_distance(region.times, other) }
  }
}

pub spec fn are_best_trips(region: Region, trips: [MeasuredTour]) -> Bool {
  trips.size == region.week.orders.size
    and every at, trip in trips { is_best_trip(region, trip, region.week.orders[at].haul()) }
}

// Returns a trip for each order. If an order has none, combining can't help it, since a detour by
// way of other hauls is never quicker than the quickest route.
pub fn best_trips(region: Region) -> List<MeasuredTour> {
  claim if succeeds { are_best_trips(region, result) }

  // A week is only refused if one of its orders can't be driven from any yard.
  claim if fails {
    any order in region.week.orders {
      every trip: Tour { not is_trip_for(region, trip, order.haul()) }
    }
  }

  var trips = List<MeasuredTour>()
  for order in region.week.orders {
    trips.push(region.best_tour([order.haul()])
      else fail Undeliverable { reasons: reasons(region) })
  }

  trips
}

fn reasons(region: Region) -> List<Text> {
  region.week.orders
    .map(order => order.haul())
    .filter(haul => region.best_tour([haul]) is none)
    .map(haul => "can't deliver {haul.description()}: {obstacle(region, haul)}")
}

fn obstacle(region: Region, haul: Haul) -> Text {
  suitable = region.week.yards
    .flat_map(yard => yard.trailers.map(trailer => Tour {
      yard: yard.name,
      trailer,
      hauls: [haul],
    }))
    .filter(trip => tours.is_suitable(region.week, trip))
  if suitable.is_empty() { return "no yard has a trailer for it" }

  quickest = suitable.filter_map(trip => region.itinerary(trip)?.minutes).min()
    else return "no roads join its forest, its mill and a yard with a trailer for it"
  shift = region.week.shift_minutes
  "the quickest trip takes {clock.hours(quickest)}, and the shift is {clock.hours(shift)}"
}
