// What a tour is, how long it takes, and whether a truck may drive it.
part proofs/tours

import ./old_planner { Route }
import ./road_times { RoadTimes, distance, is_joined, minutes }
import ./week { Haul, Km, Name, Order, Week, Yard }

pub data Region { week: Week, times: RoadTimes }

// One truck's round: from its yard, through each haul in turn, and home again.
pub data Tour { yard: Name, trailer: Name, hauls: List<Haul> }

// A drive between two stops. It has no wood if the truck is empty, and `leaves` is in minutes from
// the start of the tour.
pub data Leg { leaves: Int, from: Text, to: Text, wood: Text?, km: Km }

pub data Itinerary { legs: List<Leg> = [], minutes: Int = 0, empty: Km = 0, loaded: Km = 0 }

// ## The rules, as the claims state them

// The yard has the trailer, and the trailer carries every load's kind of wood.
pub spec fn has_suitable_trailer(week: Week, tour: Tour) -> Bool {
  (any yard in week.yards { yard.name == tour.yard and yard.trailers.has(tour.trailer) })
    and (any trailer in week.trailers {
      trailer.name == tour.trailer and every haul in tour.hauls { trailer.carries.has(haul.wood) }
    })
}

pub spec fn is_home_within_shift(region: Region, tour: Tour) -> Bool {
  has_roads(region.times, tour) and tour_minutes(region, tour) <= region.week.shift_minutes
}

pub spec fn is_drivable(region: Region, tour: Tour) -> Bool {
  has_suitable_trailer(region.week, tour) and is_home_within_shift(region, tour)
}

// The tour takes a load of each of these orders in turn, given by their positions.
pub spec fn takes_in_turn(tour: Tour, orders: [Order], sequence: [Size]) -> Bool {
  tour.hauls.size == sequence.size and every at, order in sequence {
    order < orders.size and tour.hauls[at] == orders[order].haul()
  }
}

// No truck could take the tour's loads, in any sequence, with less empty driving, and none from a
// yard that's listed earlier with as little.
pub spec fn is_from_best_yard(region: Region, tour: Tour) -> Bool {
  every other: Tour {
    if is_permutation(other.hauls, tour.hauls) and is_drivable(region, other) {
      is_as_good(region, tour, other)
    }
  }
}

pub spec fn is_as_good(region: Region, tour: Tour, other: Tour) -> Bool {
  empty = empty_distance(region.times, tour)
  empty < empty_distance(region.times, other)
    or (empty == empty_distance(region.times, other)
      and yard_position(region.week, tour) <= yard_position(region.week, other))
}

spec fn yard_position(week: Week, tour: Tour) -> Int {
  week.yards.find_where(yard => yard.name == tour.yard and yard.trailers.has(tour.trailer))
    else week.yards.size
}

// The distance driven empty, in tenths of a kilometre.
pub spec fn empty_distance(times: RoadTimes, tour: Tour) -> Int {
  empty_after(times, tour, tour.hauls.size)
    + distance(times.routes, place_after(tour, tour.hauls.size), tour.yard)
}

// The same for a separate trip for each load, from the tour's own yard.
pub spec fn own_trips_distance(times: RoadTimes, tour: Tour) -> Int {
  tour.hauls.sum(haul => trip_distance(times, tour.yard, haul))
}

pub spec fn trip_distance(times: RoadTimes, yard: Str, haul: Haul) -> Int {
  distance(times.routes, yard, haul.forest) + distance(times.routes, haul.mill, yard)
}

// The distance driven loaded, in tenths of a kilometre.
pub spec fn loaded_distance(times: RoadTimes, tour: Tour) -> Int {
  tour.hauls.sum(haul => distance(times.routes, haul.forest, haul.mill))
}

pub spec fn tour_minutes(region: Region, tour: Tour) -> Int {
  minutes_after(region, tour, tour.hauls.size)
    + minutes(region.times.routes, place_after(tour, tour.hauls.size), tour.yard)
}

pub spec fn has_roads(times: RoadTimes, tour: Tour) -> Bool {
  has_roads_for(times, tour, tour.hauls.size)
    and is_joined(times.routes, place_after(tour, tour.hauls.size), tour.yard)
}

spec fn has_roads_for(times: RoadTimes, tour: Tour, done: Int) -> Bool {
  every at, haul in tour.hauls {
    if at < done {
      is_joined(times.routes, place_after(tour, at), haul.forest)
        and is_joined(times.routes, haul.forest, haul.mill)
    }
  }
}

// Where the truck is once it has delivered `done` loads.
pub spec fn place_after(tour: Tour, done: Int) -> Str {
  if tour.hauls.get(done - 1) is some(haul) { haul.mill } else { tour.yard }
}

pub spec fn minutes_after(region: Region, tour: Tour, done: Int) -> Int {
  haul = tour.hauls.get(done - 1) else return 0
  minutes_after(region, tour, done - 1)
    + minutes(region.times.routes, place_after(tour, done - 1), haul.forest)
    + region.week.loading_minutes
    + minutes(region.times.routes, haul.forest, haul.mill)
    + region.week.unloading_minutes
}

pub spec fn empty_after(times: RoadTimes, tour: Tour, done: Int) -> Int {
  haul = tour.hauls.get(done - 1) else return 0
  empty_after(times, tour, done - 1)
    + distance(times.routes, place_after(tour, done - 1), haul.forest)
}

// ## What an itinerary has to say

// For each haul there's an empty leg to its forest and a loaded one to its mill, and then one home.
pub spec fn is_itinerary_of(region: Region, tour: Tour, itinerary: Itinerary) -> Bool {
  opaque
  done = tour.hauls.size
  itinerary.legs.size == 2 * done + 1
    and (every at in 0..done { are_legs_of_haul(region, tour, at, itinerary.legs) })
    and is_empty_leg(region, tour, done, itinerary.legs[2 * done], tour.yard)
}

spec fn are_legs_of_haul(region: Region, tour: Tour, at: Int, legs: [Leg]) -> Bool {
  haul = tour.hauls.get(at) else return false
  empty = legs.get(2 * at) else return false
  loaded = legs.get(2 * at + 1) else return false
  is_empty_leg(region, tour, at, empty, haul.forest)
    and is_drive(region.times, loaded, haul.forest, haul.mill)
    and loaded.wood == haul.wood
    and loaded.leaves == arrival(region.times, empty) + region.week.loading_minutes
}

spec fn is_empty_leg(region: Region, tour: Tour, done: Int, leg: Leg, to: Str) -> Bool {
  is_drive(region.times, leg, place_after(tour, done), to)
    and leg.wood is none
    and leg.leaves == minutes_after(region, tour, done)
}

spec fn is_drive(times: RoadTimes, leg: Leg, from: Str, to: Str) -> Bool {
  leg.from == from and leg.to == to and leg.km.units == distance(times.routes, from, to)
}

spec fn arrival(times: RoadTimes, leg: Leg) -> Int {
  leg.leaves + minutes(times.routes, leg.from, leg.to)
}

// This is the driver's side of it, which looks only at the legs. They lead from the yard and back
// by road, and none leaves before the truck could have got there and been loaded or unloaded.
pub spec fn can_be_followed(region: Region, yard: Str, itinerary: Itinerary) -> Bool {
  opaque
  first = itinerary.legs.first() else return false
  last = itinerary.legs.last() else return false
  first.from == yard
    and first.leaves == 0
    and first.wood is none
    and (every leg in itinerary.legs { is_joined(region.times.routes, leg.from, leg.to) })
    and (every at in 1..itinerary.legs.size {
      can_follow(region, itinerary.legs[at - 1], itinerary.legs[at])
    })
    and last.to == yard
    and last.wood is none
    and arrival(region.times, last) <= itinerary.minutes
}

spec fn can_follow(region: Region, earlier: Leg, next: Leg) -> Bool {
  unloading = if earlier.wood is none { 0 } else { Int(region.week.unloading_minutes) }
  loading = if next.wood is none { 0 } else { Int(region.week.loading_minutes) }
  next.from == earlier.to and next.leaves >= arrival(region.times, earlier) + unloading + loading
}

// ## The code

pub fn Region.route(self, from: Str, to: Str) -> Route? { @times.route(from, to) }

// Follows a tour from its yard and back. Returns none if no road joins two of its stops.
pub fn Region.itinerary(self, tour: Tour) -> Itinerary? {
  claim (result is not none) == has_roads(@times, tour)
  claim if result is some(itinerary) {
    itinerary.minutes == tour_minutes(self, tour)
      and itinerary.empty.units == empty_distance(@times, tour)
      and itinerary.loaded.units == loaded_distance(@times, tour)
  }

  claim if result is some(itinerary) { is_itinerary_of(self, tour, itinerary) }
  claim if result is some(itinerary) { can_be_followed(self, tour.yard, itinerary) }

  var itinerary = Itinerary {}, place = tour.yard
  for at, haul in tour.hauls {
    invariant place == place_after(tour, at) and has_roads_for(@times, tour, at)
    invariant itinerary.minutes == minutes_after(self, tour, at)
    invariant itinerary.empty.units == empty_after(@times, tour, at)
    invariant itinerary.loaded.units
      == tour.hauls[..at].sum(done => distance(@times.routes, done.forest, done.mill))
    invariant itinerary.legs.size == 2 * at
    invariant every done in 0..at { are_legs_of_haul(self, tour, done, itinerary.legs) }

    itinerary.drive(place, haul.forest, none, try @route(place, haul.forest))
    itinerary.minutes += @week.loading_minutes
    itinerary.drive(haul.forest, haul.mill, haul.wood, try @route(haul.forest, haul.mill))
    itinerary.minutes += @week.unloading_minutes
    place = haul.mill
  }

  itinerary.drive(place, tour.yard, none, try @route(place, tour.yard))
  prove is_itinerary_of(self, tour, itinerary)
  proof legs_join_up(self, tour, itinerary)
  itinerary
}

fn Itinerary.drive(edit self, from: Str, to: Str, take wood: Text?, route: Route) {
  if wood is none { @empty += route.km } else { @loaded += route.km }
  @legs.push(Leg { leaves: @minutes, from, to, wood, km: route.km })
  @minutes += route.minutes
}

pub fn is_suitable(week: Week, tour: Tour) -> Bool {
  claim result == has_suitable_trailer(week, tour)

  week.yards.any(yard => yard.name == tour.yard and yard.trailers.has(tour.trailer))
    and week.trailers.any(trailer => {
      trailer.name == tour.trailer and tour.hauls.all(haul => trailer.carries.has(haul.wood))
    })
}

// Returns how far a tour runs empty, or none if a truck may not drive it.
pub fn Region.empty_if_drivable(self, tour: Tour) -> Km? {
  claim (result is not none) == is_drivable(self, tour)
  claim if result is some(empty) { empty.units == empty_distance(@times, tour) }

  if not is_suitable(@week, tour) { return none }
  itinerary = try @itinerary(tour)
  if itinerary.minutes <= @week.shift_minutes { itinerary.empty } else { none }
}

pub data MeasuredTour { tour: Tour, empty: Km }

pub spec fn is_measured(region: Region, found: MeasuredTour) -> Bool {
  is_drivable(region, found.tour) and found.empty.units == empty_distance(region.times, found.tour)
}

// Finds the yard and trailer that take these hauls, in this order, with the least empty driving.
pub fn Region.best_tour(self, hauls: [Haul]) -> MeasuredTour? {
  claim if result is some(best) { best.tour.hauls == hauls and is_measured(self, best) }
  claim every other: Tour {
    if other.hauls == hauls and is_drivable(self, other) {
      result is some(best) and is_as_good(self, best.tour, other)
    }
  }

  @best_among([copy hauls])?.1
}

// The same for a choice of sequences, and returns the position of the one that it took. A tie goes
// to the yard that's listed first, and then to the first trailer and sequence.
pub fn Region.best_among(self, sequences: [List<Haul>]) -> (Size, MeasuredTour)? {
  claim if result is some((at, best)) {
    at < sequences.size and best.tour.hauls == sequences[at] and is_measured(self, best)
  }

  claim every other: Tour {
    if sequences.has(other.hauls) and is_drivable(self, other) {
      result is some((_, best)) and is_as_good(self, best.tour, other)
    }
  }

  var best: (Size, MeasuredTour)? = none
  for position, yard in @week.yards {
    invariant is_best_so_far(self, sequences, best, position, 0, 0)

    for tried, trailer in yard.trailers {
      invariant is_best_so_far(self, sequences, best, position, tried, 0)

      for at, hauls in sequences {
        invariant is_best_so_far(self, sequences, best, position, tried, at)

        tour = Tour { yard: yard.name, trailer, hauls }
        proof comes_next(@week, sequences, position, tried, at, tour)
        empty = @empty_if_drivable(tour) else continue
        if best is some((_, so_far)) and so_far.empty <= empty { continue }
        best = (at, MeasuredTour { tour, empty })
      }
    }
  }

  best
}

// Takes these hauls from this yard, on the first of its trailers that suits, if a truck may.
pub fn Region.tour_from(self, yard: Yard, hauls: [Haul]) -> MeasuredTour? {
  claim if result is some(found) {
    found.tour.yard == yard.name and found.tour.hauls == hauls and is_measured(self, found)
  }

  for trailer in yard.trailers {
    tour = Tour { yard: yard.name, trailer, hauls }
    if @empty_if_drivable(tour) is some(empty) { return MeasuredTour { tour, empty } }
  }

  none
}

// How far a tour's loads would run empty on separate trips from its own yard.
pub fn Region.empty_on_own_trips(self, tour: Tour) -> Km {
  claim result.units == own_trips_distance(@times, tour)

  tour.hauls.sum(haul => {
    out = @route(tour.yard, haul.forest) else panic("a tour's stops all have roads to its yard")
    home = @route(haul.mill, tour.yard) else panic("a tour's stops all have roads to its yard")
    out.km + home.km
  })
}
