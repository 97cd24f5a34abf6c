// Lemmas about tours.
part of tours

// ## Fewer loads are never harder to drive, since the road times have no shortcuts

// Leaving out a load leaves a tour that the same truck can drive.
pub proof fn drivable_without(region: Region, tour: Tour, dropped: Int, shorter: Tour) {
  require is_drivable(region, tour) and is_without(tour, dropped, shorter)
  claim is_drivable(region, shorter)

  size = shorter.hauls.size
  same_start(region, tour, dropped, shorter, dropped)
  if dropped == size {
    skip_haul(region, place_after(tour, dropped), tour.hauls[dropped], tour.yard)
  } else {
    no_later(region, tour, dropped, shorter, size)
  }
}

// Each load of a tour could go on a trip of its own, with the same truck.
pub proof fn drivable_alone(region: Region, tour: Tour, kept: Int) {
  require is_drivable(region, tour) and 0 <= kept < tour.hauls.size
  claim is_drivable(region, Tour { ..tour, hauls: [tour.hauls[kept]] })
  decreases tour.hauls.size

  if tour.hauls.size > 1 {
    dropped = if kept == 0 { 1 } else { 0 }
    shorter = Tour { ..tour, hauls: tour.hauls.without(dropped) }
    drivable_without(region, tour, dropped, shorter)
    drivable_alone(region, shorter, max(kept - 1, 0))
  }
}

pub spec fn is_without(tour: Tour, dropped: Int, shorter: Tour) -> Bool {
  0 <= dropped < tour.hauls.size
    and shorter.yard == tour.yard
    and shorter.trailer == tour.trailer
    and shorter.hauls == tour.hauls.without(dropped)
}

proof fn same_start(region: Region, tour: Tour, dropped: Int, shorter: Tour, done: Int) {
  require is_without(tour, dropped, shorter) and 0 <= done <= dropped
  claim minutes_after(region, shorter, done) == minutes_after(region, tour, done)
  decreases done

  if done > 0 { same_start(region, tour, dropped, shorter, done - 1) }
}

proof fn no_later(region: Region, tour: Tour, dropped: Int, shorter: Tour, done: Int) {
  require is_without(tour, dropped, shorter) and has_roads(region.times, tour)
  require dropped < done <= shorter.hauls.size
  claim has_roads_for(region.times, shorter, done)
  claim minutes_after(region, shorter, done) <= minutes_after(region, tour, done + 1)
  decreases done

  if done == dropped + 1 {
    skip_haul(region, place_after(tour, dropped), tour.hauls[dropped], tour.hauls[done].forest)
  } else {
    no_later(region, tour, dropped, shorter, done - 1)
  }
}

proof fn skip_haul(region: Region, from: Str, haul: Haul, to: Str) {
  require is_joined(region.times.routes, from, haul.forest)
  require is_joined(region.times.routes, haul.forest, haul.mill)
  require is_joined(region.times.routes, haul.mill, to)
  claim is_joined(region.times.routes, from, to)
  claim minutes(region.times.routes, from, to)
    <= minutes(region.times.routes, from, haul.forest)
      + minutes(region.times.routes, haul.forest, haul.mill)
      + minutes(region.times.routes, haul.mill, to)

  // Cut out the forest.
  prove not road_times.is_shortcut(region.times.routes, from, haul.forest, haul.mill)

  // Then cut out the mill.
  prove not road_times.is_shortcut(region.times.routes, from, haul.mill, to)
}

// ## Choosing a yard

// `best` is as good as each tour that comes before this yard's trailer and sequence.
spec fn is_best_so_far(
  region: Region,
  sequences: [List<Haul>],
  best: (Size, MeasuredTour)?,
  yard: Int,
  trailer: Int,
  sequence: Int,
) -> Bool {
  (if best is some((_, found)) { yard_position(region.week, found.tour) <= yard })
    and every other: Tour {
      if is_drivable(region, other)
          and comes_before(region.week, sequences, other, yard, trailer, sequence) {
        best is some((_, found)) and is_as_good(region, found.tour, other)
      }
    }
}

spec fn comes_before(
  week: Week,
  sequences: [List<Haul>],
  tour: Tour,
  yard: Int,
  trailer: Int,
  sequence: Int,
) -> Bool {
  own_sequence = sequences.find(tour.hauls) else return false
  own_yard = yard_position(week, tour)
  own_trailer = week.yards.get(own_yard)?.trailers.find(tour.trailer) else return false
  own_yard < yard
    or (own_yard == yard
      and (own_trailer < trailer or (own_trailer == trailer and own_sequence < sequence)))
}

proof fn comes_next(
  week: Week,
  sequences: [List<Haul>],
  yard: Size,
  trailer: Size,
  sequence: Size,
  tour: Tour,
) {
  require yard < week.yards.size and trailer < week.yards[yard].trailers.size
  require sequence < sequences.size and tour.hauls == sequences[sequence]
  require tour.yard == week.yards[yard].name and tour.trailer == week.yards[yard].trailers[trailer]
  claim yard_position(week, tour) <= yard
  claim every other: Tour {
    if comes_before(week, sequences, other, yard, trailer, sequence + 1) {
      comes_before(week, sequences, other, yard, trailer, sequence)
        or (identical(other, tour) and yard_position(week, other) == yard)
    }
  }
}

// ## Itineraries

proof fn legs_join_up(region: Region, tour: Tour, itinerary: Itinerary) {
  require is_itinerary_of(region, tour, itinerary) and has_roads(region.times, tour)
  require itinerary.minutes == tour_minutes(region, tour)
  claim can_be_followed(region, tour.yard, itinerary)

  legs = itinerary.legs
  prove if tour.hauls.size > 0 { are_legs_of_haul(region, tour, 0, legs) }
  prove every at, leg in legs { is_joined(region.times.routes, leg.from, leg.to) } by {
    if at < 2 * tour.hauls.size { prove are_legs_of_haul(region, tour, at / 2, legs) }
  }

  prove every at in 1..legs.size { can_follow(region, legs[at - 1], legs[at]) } by {
    prove are_legs_of_haul(region, tour, (at - 1) / 2, legs)
    if at < 2 * tour.hauls.size { prove are_legs_of_haul(region, tour, at / 2, legs) }
    cases at % 2 == 0
  }
}
