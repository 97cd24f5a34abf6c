// The quickest way to do something often isn't the cheapest, and either may be the one that fits a
// shift. A frontier keeps every way that no other matches in both.
pub data Way<T> { minutes: Int, cost: Int, how: T }

pub type Frontier<T> { pub readonly ways: List<Way<T>> }

pub fn Frontier.new<T>() -> Frontier<T> { Frontier { ways: [] } }

pub fn Frontier.add<T>(edit self, take way: Way<T>) {
  if @ways.any(other => matches(other, way)) { return }
  @ways.retain(other => not matches(way, other))
  @ways.push(way)
}

fn matches<T>(a: Way<T>, b: Way<T>) -> Bool { a.minutes <= b.minutes and a.cost <= b.cost }
