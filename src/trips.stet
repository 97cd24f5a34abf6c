// The best separate trip for each order, which is what a combined tour has to beat.
import ./clock
import ./tours {
  MeasuredTour, Region, Tour, has_roads, has_suitable_trailer, is_as_good, is_drivable, is_measured,
  tour_minutes,
}
import ./week { Haul, Minutes, Order }

pub data Undeliverable { faults: List<Fault> }

// An order that can't be delivered, and why.
pub data Fault { haul: Haul, obstacle: Obstacle }
pub type Obstacle = no_trailer | no_roads | too_long(quickest: Int, shift: Minutes)

// Some truck can deliver a load of the order, on a tour of any length.
pub spec fn is_deliverable(region: Region, order: Order) -> Bool {
  opaque
  any tour: Tour { is_drivable(region, tour) and tour.hauls.has(order.haul()) }
}

pub spec fn has_undeliverable_order(region: Region) -> Bool {
  any order in region.week.orders { not is_deliverable(region, order) }
}

// What a refusal says of an order is true.
spec fn is_true_of(region: Region, obstacle: Obstacle, haul: Haul) -> Bool {
  match obstacle {
    :no_trailer => every trip: Tour { not is_suitable_trip(region, trip, haul) }
    :no_roads => (any trip: Tour { is_suitable_trip(region, trip, haul) })
      and every trip: Tour { not is_joined_trip(region, trip, haul) }
    :too_long(quickest, shift) => shift == region.week.shift_minutes
      and (any trip: Tour {
        is_joined_trip(region, trip, haul) and tour_minutes(region, trip) == quickest
      })
      and every trip: Tour {
        if is_joined_trip(region, trip, haul) { tour_minutes(region, trip) >= quickest }
      }
  }
}

spec fn is_suitable_trip(region: Region, trip: Tour, haul: Haul) -> Bool {
  trip.hauls == [haul] and has_suitable_trailer(region.week, trip)
}

spec fn is_joined_trip(region: Region, trip: Tour, haul: Haul) -> Bool {
  is_suitable_trip(region, trip, haul) and has_roads(region.times, trip)
}

pub spec fn is_trip_for(region: Region, trip: Tour, haul: Haul) -> Bool {
  trip.hauls == [haul] and is_drivable(region, trip)
}

pub spec fn is_measured_trip(region: Region, trip: MeasuredTour, haul: Haul) -> Bool {
  trip.tour.hauls == [haul] and is_measured(region, trip)
}

pub spec fn is_best_trip(region: Region, best: MeasuredTour, haul: Haul) -> Bool {
  is_measured_trip(region, best, haul) and every other: Tour {
    if is_trip_for(region, other, haul) { is_as_good(region, best.tour, other) }
  }
}

pub spec fn are_best_trips(region: Region, trips: [MeasuredTour]) -> Bool {
  trips.size == region.week.orders.size
    and every at, trip in trips { is_best_trip(region, trip, region.week.orders[at].haul()) }
}

// Returns a trip for each order. If an order has none, combining can't help it.
pub fn best_trips(region: Region) -> List<MeasuredTour> {
  claim if succeeds { are_best_trips(region, result) }
  claim fails == has_undeliverable_order(region)

  // A refusal names all the orders at fault, once each, and no others.
  claim if fails Undeliverable(refusal) {
    refusal.faults.map(fault => fault.haul)
      == region.week.orders
        .filter(order => not is_deliverable(region, order))
        .map(order => order.haul())
  }

  claim if fails Undeliverable(refusal) {
    every fault in refusal.faults { is_true_of(region, fault.obstacle, fault.haul) }
  }

  var trips = List<MeasuredTour>(), faults = List<Fault>()
  for at, order in region.week.orders {
    invariant faults.map(fault => fault.haul)
      == region.week.orders[..at]
        .filter(other => not is_deliverable(region, other))
        .map(other => other.haul())
    invariant if faults.is_empty() {
      trips.size == at and every done, trip in trips {
        is_best_trip(region, trip, region.week.orders[done].haul())
      }
    }

    if best_trip(region, order) is some(trip) {
      trips.push(trip)
    } else {
      faults.push(Fault { haul: order.haul(), obstacle: obstacle(region, order.haul()) })
    }
  }

  if not faults.is_empty() { fail Undeliverable { faults } }
  trips
}

fn best_trip(region: Region, order: Order) -> MeasuredTour? {
  claim if result is some(best) { is_best_trip(region, best, order.haul()) }
  claim (result is not none) == is_deliverable(region, order)

  best = region.best_tour([order.haul()])
  prove every tour: Tour {
    if is_drivable(region, tour) and tour.hauls.has(order.haul()) { best is not none }
  } by {
    if tour.hauls.find(order.haul()) is some(at) { tours.drivable_alone(region, tour, at) }
  }

  best
}

fn obstacle(region: Region, haul: Haul) -> Obstacle {
  claim is_true_of(region, result, haul)

  suitable = suitable_trips(region, haul)
  if suitable.is_empty() { return :no_trailer }

  var quickest: Int? = none
  for at, trip in suitable {
    invariant every tried in suitable[..at] {
      if has_roads(region.times, tried) {
        quickest is some(least) and least <= tour_minutes(region, tried)
      }
    }

    minutes = region.itinerary(trip)?.minutes else continue
    quickest = min(minutes, quickest else minutes)
  }

  :too_long(quickest else return :no_roads, region.week.shift_minutes)
}

fn suitable_trips(region: Region, haul: Haul) -> List<Tour> {
  claim every trip in result { is_suitable_trip(region, trip, haul) }
  claim every trip: Tour {
    if is_suitable_trip(region, trip, haul) { result.has(trip) }
  }

  region.week.yards
    .flat_map(yard => yard.trailers.map(trailer => Tour {
      yard: yard.name,
      trailer,
      hauls: [haul],
    }))
    .filter(trip => tours.is_suitable(region.week, trip))
}

pub fn Fault.message(self) -> Text {
  claim result.starts_with("can't deliver {@haul.wood} from {@haul.forest} to {@haul.mill}: ")

  reason: Text = match @obstacle {
    :no_trailer => "no yard has a trailer for it"
    :no_roads => "no roads join its forest, its mill and a yard with a trailer for it"
    :too_long(quickest, shift) =>
      "the quickest trip takes {clock.hours(quickest)}, and the shift is {clock.hours(shift)}"
  }

  "can't deliver {@haul.description()}: {reason}"
}
