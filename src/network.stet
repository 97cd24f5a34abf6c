// Which places the week's roads join. This doesn't come from Python, so its routes can be held to
// it.
import ./week { Road }

// A truck can get from one place to the other by road, however long that takes.
pub spec fn is_reachable(roads: [Road], from: Str, to: Str) -> Bool {
  opaque
  any path: List<Text> {
    is_path(roads, path) and path[0] == from and path[path.size - 1] == to
  }
}

spec fn is_path(roads: [Road], path: [Text]) -> Bool {
  path.size > 0 and every at in 1..path.size { are_neighbors(roads, path[at - 1], path[at]) }
}

spec fn are_neighbors(roads: [Road], a: Str, b: Str) -> Bool {
  any road in roads {
    (road.from == a and road.to == b) or (road.from == b and road.to == a)
  }
}
