// A week's work as the dispatcher describes it: the roads, the yards and the mills' orders.
import json { Json }

pub type Name = Text where is_name(it), "must be a name, with no control characters"
pub type Km = Decimal(1)

pub const top_speed = 200  // km/h

// These ranges are far beyond any real week's. They keep every total within an Int.
pub type RoadLength = Km where 0 <= it <= 40_000
pub type Speed = Int where 1 <= it <= top_speed
pub type Loads = Int where 0 <= it <= 1_000_000
pub type Minutes = Int where 0 <= it <= 10_080

pub type Days = Int where 1 <= it <= 7
pub type Trucks = Int where 0 <= it <= 1000

// A road can be driven in both directions.
pub data Road { from: Name, to: Name, km: RoadLength, kmh: Speed }
pub data Order { mill: Name, wood: Name, forest: Name, loads: Loads }
pub data Trailer { name: Name, carries: List<Name> }
pub data Yard { name: Name, trailers: List<Name>, trucks: Trucks? = none }

// A week gives its days and every yard's trucks, or else none of them. Only one that does may give
// a turnaround.
pub data Week {
  days: Days? = none,
  shift_minutes: Minutes,
  loading_minutes: Minutes,
  unloading_minutes: Minutes,
  turnaround_minutes: Minutes? = none,
  trailers: List<Trailer>,
  yards: List<Yard>,
  roads: List<Road>,
  orders: List<Order>,
}

pub Week is Json { null_is_none = false }
pub Yard is Json { null_is_none = false }

// One load of an order.
pub data Haul { wood: Name, forest: Name, mill: Name }

pub data InvalidWeek { mistakes: List<Text> }

fn is_name(text: Str) -> Bool {
  not text.is_blank() and not text.char_list().any(c => c.is_unsafe_to_print() or Int(c) < 32)
}

// A name means one trailer or one yard, and a haul means one order.
pub spec fn has_no_repeats(week: Week) -> Bool {
  week.trailers.all_distinct(trailer => trailer.name)
    and week.yards.all_distinct(yard => yard.name)
    and week.orders.all_distinct(order => order.haul())
}

// Reads a week from JSON. Orders for no loads are left out, since they ask for nothing.
pub fn Week.read(source: [u8]) -> Week {
  claim if succeeds { has_no_repeats(result) }
  claim if succeeds {
    every yard in result.yards { (yard.trucks is none) == (result.days is none) }
  }

  claim if succeeds and result.days is none { result.turnaround_minutes is none }

  // Nothing else is left out or changed.
  claim if succeeds {
    json.decode_strict<Week>(source) returns written
      and result == Week { ..written, orders: written.orders.filter(order => order.loads > 0) }
  }

  var week = json.decode_strict<Week>(source) catch e { fail InvalidWeek { mistakes: ["{e}"] } }
  week.orders.retain(order => order.loads > 0)

  var mistakes = week.repeated_entries() + week.unknown_names() + week.missing_fields()
  if week.turnaround_minutes is not none and week.days is none {
    mistakes.push("the field turnaround_minutes is only for a week with days and trucks")
  }

  if not mistakes.is_empty() { fail InvalidWeek { mistakes } }
  week
}

pub spec fn is_site(week: Week, place: Str) -> Bool {
  (any yard in week.yards { yard.name == place })
    or any order in week.orders { order.forest == place or order.mill == place }
}

// Returns each yard, forest and mill once.
pub fn Week.sites(self) -> List<Text> {
  claim every place: Text { result.has(place) == is_site(self, place) }

  yards: List<Text> = @yards.map(yard => yard.name)
  stops: List<Text> = @orders.flat_map(order => [order.forest, order.mill])
  Set.of(yards + stops).keys()
}

// Returns how many shifts each yard has, in a week with trucks.
pub fn Week.shifts(self) -> List<Int> {
  days = @days else panic("only a week with trucks has shifts")
  @yards.map(yard => days * (yard.trucks else panic("every yard has trucks")))
}

// How long a truck waits at its yard between two tours of a day.
pub fn Week.turnaround(self) -> Minutes { @turnaround_minutes else 0 }

pub fn Order.haul(self) -> Haul { Haul { wood: @wood, forest: @forest, mill: @mill } }

pub fn Haul.description(self) -> Text { "{@wood} from {@forest} to {@mill}" }

fn Week.repeated_entries(self) -> List<Text> {
  claim result.is_empty() == has_no_repeats(self)

  trailers = repeats(@trailers, trailer => trailer.name)
  yards = repeats(@yards, yard => yard.name)
  orders = repeats(@orders, order => order.haul())

  trailers.map(trailer => "the trailer {trailer.name} is listed twice")
    + yards.map(yard => "the yard {yard.name} is listed twice")
    + orders.map(order => "the order for {order.haul().description()} is listed twice")
}

// Returns the items that have the same key as an earlier one.
fn repeats<T: Copy, K: Key + Copy>(items: [T], key: fn(T) -> K) -> List<T> {
  claim result.is_empty() == items.all_distinct(key)

  var seen = Set<K>(), repeated = List<T>()
  for at, item in items {
    invariant every other: K {
      seen.has(other) == items[..at].any(earlier => key(earlier) == other)
    }

    if not seen.add(key(item)) { repeated.push(item) }
  }

  repeated
}

fn Week.unknown_names(self) -> List<Text> {
  var mistakes = List<Text>()
  for yard in @yards {
    for name in yard.trailers {
      if not @trailers.any(trailer => trailer.name == name) {
        mistakes.push("the yard {yard.name} has the trailer {name}, which isn't listed")
      }
    }
  }

  var on_a_road = Set<Text>()
  for road in @roads {
    on_a_road.add(road.from)
    on_a_road.add(road.to)
  }

  for site in @sites() {
    if not on_a_road.has(site) { mistakes.push("no road starts or ends at {site}") }
  }

  mistakes
}

fn Week.missing_fields(self) -> List<Text> {
  claim result.is_empty() == every yard in @yards { (yard.trucks is none) == (@days is none) }

  without_trucks = @yards.filter(yard => yard.trucks is none)
  if @days is none and without_trucks.size == @yards.size { return [] }

  var mistakes = without_trucks.map(yard => "the yard {yard.name} is missing the field trucks")
  if @days is none { mistakes.push("the week is missing the field days") }
  mistakes
}
