// Shows that the given polygons go around no spot twice, without comparing every two edges.
//
// Each edge is replaced by a detour through the corners that face it from outside, which can only
// add to what's enclosed. The detours on the two sides of a gap run opposite ways and cancel. All
// that's left is one path under everything and one path back over it, and those go around a spot
// at most once. The sweep proposes these paths, and this module tests each of those steps.
import ./coverage
import ./geometry { Edge, Point, exact_turn, path_edges, steps_of, turn }
import ./hints { Hints }
import ./pairing
import ./polygons { Polygon }
import ./rules { depth }
import ./spots { Spot, crossing, right_of, side, winding }
import ./walls { trimmed_edges }

// True if no step goes against the way, which is 1 for rightward, -1 for leftward or 0 for neither.
spec fn is_one_way(path: [Point], way: Int) -> Bool {
  every at in 1..path.size {
    path[at].x == path[at - 1].x or (path[at].x - path[at - 1].x).sign() == way
  }
}

fn goes_one_way(path: [Point], way: Int) -> Bool {
  claim result == is_one_way(path, way)

  every at in 1..path.size {
    path[at].x == path[at - 1].x or (path[at].x - path[at - 1].x).sign() == way
  }
}

// Returns none if the corners double back, or one is on the edge's inner side.
fn detour(edge: Edge, corners: [Point]) -> List<Edge>? {
  claim if result is some(steps) {
    every spot: Spot { crossing(edge.from, edge.to, spot) <= winding(steps, spot) }
  }

  path = [edge.from] + corners + [edge.to]
  if not goes_one_way(path, (edge.to.x - edge.from.x).sign()) { return none }
  if not path.all(corner => turn(edge.from, edge.to, corner) <= 0) { return none }

  prove every spot: Spot {
    crossing(edge.from, edge.to, spot) <= winding(path_edges(path), spot)
  } by {
    detour_never_subtracts(edge.from, edge.to, path, spot)
  }

  steps_of(path)
}

fn add_detours(edit steps: List<Edge>, polygon: Polygon, number: Int, hints: Hints) -> Bool {
  claim if result {
    every spot: Spot {
      winding(old steps, spot) + depth(polygon, spot) <= winding(steps, spot)
    }
  }

  edges = trimmed_edges(polygon, number, hints)
  for at, edge in edges {
    invariant every spot: Spot {
      winding(old steps, spot) + winding(edges[..at], spot) <= winding(steps, spot)
    }

    match hints.facing.get(edge) {
      some(corners) => steps.extend(detour(edge, corners) else return false)
      none => steps.push(edge)
    }
  }

  true
}

// Returns the edges of the two paths around everything, both of which are given from left to right.
// They run clockwise, so that they pair off with the outermost detours.
fn envelope(lowest: [Point], highest: [Point]) -> List<Edge>? {
  claim if result is some(edges) {
    every spot: Spot { winding(edges, spot) >= -1 }
  }

  if not goes_one_way(lowest, 1) or not goes_one_way(highest, 1) { return none }

  prove every spot: Spot {
    winding(path_edges(highest) + coverage.all_reversed(path_edges(lowest)), spot) >= -1
  } by {
    path_passes_under_once(lowest, spot)
    path_passes_under_once(highest, spot)
    coverage.reversing_negates(path_edges(lowest), spot)
  }

  steps_of(highest) + steps_of(lowest).map(step => step.reversed())
}

pub fn is_ruled_out(polygons: [Polygon], hints: Hints) -> Bool {
  claim if result {
    every spot: Spot { polygons.sum(polygon => depth(polygon, spot)) <= 1 }
  }

  var steps = envelope(hints.lowest, hints.highest) else return false
  for at, polygon in polygons {
    invariant every spot: Spot {
      polygons[..at].sum(done => depth(done, spot)) - 1 <= winding(steps, spot)
    }

    if not add_detours(edit steps, polygon, at, hints) { return false }
  }

  pairing.pair_off(steps)
}

// 1 if the point is to the spot's right. A path that goes one way changes this at most once.
spec fn is_past(point: Point, spot: Spot) -> Int {
  if right_of(point, spot) > 0 { 1 } else { 0 }
}

proof fn order_is_kept(p: Point, q: Point, spot: Spot) {
  claim (right_of(q, spot) - right_of(p, spot)).sign() == (q.x - p.x).sign()
}

proof fn path_passes_under_once(path: [Point], spot: Spot) {
  require is_one_way(path, 1)
  claim 0
    <= winding(path_edges(path), spot)
    <= if path.last() is some(end) { is_past(end, spot) } else { 0 }

  if path.size > 1 {
    path_passes_under_once(path[..path.size - 1], spot)
    coverage.last_step(path, spot)
    order_is_kept(path[path.size - 2], path[path.size - 1], spot)
  }
}

// What the line from a to b adds to the winding number, over just the width from u to v.
spec fn share(a: Point, b: Point, u: Point, v: Point, spot: Spot) -> Int {
  is_under = if a.x < b.x { side(a, b, spot) > 0 } else { side(a, b, spot) < 0 }
  if is_under { is_past(v, spot) - is_past(u, spot) } else { 0 }
}

// Says which side of a step the spot is on, from where it and the step's ends are beside a line.
proof fn sides_agree(a: Point, b: Point, u: Point, v: Point, spot: Spot) {
  claim side(u, v, spot) * (b.x - a.x)
    == side(a, b, spot) * (v.x - u.x)
      + exact_turn(a, b, v) * right_of(u, spot) * spot.scale
      - exact_turn(a, b, u) * right_of(v, spot) * spot.scale
}

proof fn step_never_subtracts(a: Point, b: Point, u: Point, v: Point, spot: Spot) {
  require exact_turn(a, b, u) <= 0, exact_turn(a, b, v) <= 0
  require u.x == v.x or (v.x - u.x).sign() == (b.x - a.x).sign()
  claim share(a, b, u, v, spot) <= crossing(u, v, spot)

  order_is_kept(u, v, spot)
  sides_agree(a, b, u, v, spot)
  spec near = exact_turn(a, b, v) * right_of(u, spot) * spot.scale
  spec far = exact_turn(a, b, u) * right_of(v, spot) * spot.scale
  if right_of(u, spot) <= 0 < right_of(v, spot) and side(a, b, spot) > 0 {
    prove near >= 0 and far <= 0
    prove side(a, b, spot) * (v.x - u.x) > 0
    prove side(u, v, spot) > 0
  }

  if right_of(v, spot) <= 0 < right_of(u, spot) and side(a, b, spot) >= 0 {
    prove near <= 0 and far >= 0
    prove side(a, b, spot) * (v.x - u.x) <= 0
    prove side(u, v, spot) >= 0
  }
}

proof fn detour_never_subtracts(a: Point, b: Point, path: [Point], spot: Spot) {
  require path.size > 0, path[0] == a, is_one_way(path, (b.x - a.x).sign())
  require every corner in path { exact_turn(a, b, corner) <= 0 }
  claim share(a, b, a, path[path.size - 1], spot) <= winding(path_edges(path), spot)
  claim share(a, b, a, b, spot) == crossing(a, b, spot)

  if path.size > 1 {
    detour_never_subtracts(a, b, path[..path.size - 1], spot)
    coverage.last_step(path, spot)
    step_never_subtracts(a, b, path[path.size - 2], path[path.size - 1], spot)
  }
}
