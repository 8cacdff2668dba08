// Tests that edges which touch along a line are the same edge, without comparing every two. They're
// sorted by their lines and then along them, and it's proved that testing each beside the next is
// enough.
import ./convex { bend }
import ./geometry { Edge, Point, exact_turn, turn }
import ./rules { match_if_they_touch }

spec fn heads_right(edge: Edge) -> Bool { edge.from < edge.to }

fn rightward(edge: Edge) -> Edge {
  if edge.to < edge.from { edge.reversed() } else { edge }
}

// For edges that head right. True if the other is steeper, is parallel and to the left, or is
// further along the same line with no more than a point in common.
spec fn precedes(one: Edge, other: Edge) -> Bool {
  steeper = bend(one.from, one.to, other.from, other.to)
  offset = exact_turn(one.from, one.to, other.from)
  steeper > 0 or (steeper == 0 and (offset > 0 or (offset == 0 and one.to <= other.from)))
}

fn comes_first(one: Edge, other: Edge) -> Bool {
  claim result == precedes(one, other)

  start = turn(one.from, one.to, other.from)
  end = turn(one.from, one.to, other.to)
  if start != end { return start < end }
  if start != 0 { start > 0 } else { one.to <= other.from }
}

spec fn is_in_order(edges: [Edge]) -> Bool {
  (every edge in edges { heads_right(edge) }) and every at in 1..edges.size {
    edges[at - 1] == edges[at] or precedes(edges[at - 1], edges[at])
  }
}

pub fn are_whole(edges: [Edge]) -> Bool {
  claim if result {
    every one in edges {
      every other in edges { match_if_they_touch(one, other) }
    }
  }

  var lined_up = edges.map(rightward)
  lined_up.sort_with(comes_first)
  if not lined_up.all(edge => edge.from < edge.to) { return false }
  is_ordered = every at in 1..lined_up.size {
    lined_up[at - 1] == lined_up[at] or comes_first(lined_up[at - 1], lined_up[at])
  }

  if not is_ordered { return false }

  prove every i in 0..lined_up.size {
    every j in 0..lined_up.size { match_if_they_touch(lined_up[i], lined_up[j]) }
  } by {
    order_holds_throughout(lined_up, min(i, j), max(i, j))
    ordered_edges_match(lined_up[min(i, j)], lined_up[max(i, j)])
  }

  prove every one in edges {
    every other in edges { match_if_they_touch(one, other) }
  } by {
    direction_is_ignored(one, other)
  }

  true
}

proof fn direction_is_ignored(one: Edge, other: Edge) {
  require match_if_they_touch(rightward(one), rightward(other))
  claim match_if_they_touch(one, other)
}

// Parallel edges that head right agree on whether a step from p to q goes to their left.
proof fn parallels_agree(one: Edge, other: Edge, p: Point, q: Point) {
  require heads_right(one), heads_right(other), bend(one.from, one.to, other.from, other.to) == 0
  claim bend(one.from, one.to, p, q).sign() == bend(other.from, other.to, p, q).sign()

  sides_agree(
    one.to.x - one.from.x,
    one.to.y - one.from.y,
    other.to.x - other.from.x,
    other.to.y - other.from.y,
    q.x - p.x,
    q.y - p.y,
  )
}

proof fn sides_agree(ux: Int, uy: Int, vx: Int, vy: Int, wx: Int, wy: Int) {
  require ux > 0 or (ux == 0 and uy > 0)
  require vx > 0 or (vx == 0 and vy > 0)
  require ux * vy - uy * vx == 0
  claim (ux * wy - uy * wx).sign() == (vx * wy - vy * wx).sign()
}

proof fn steepness_chains(ux: Int, uy: Int, vx: Int, vy: Int, wx: Int, wy: Int) {
  require ux > 0 or (ux == 0 and uy > 0)
  require vx > 0 or (vx == 0 and vy > 0)
  require wx > 0 or (wx == 0 and wy > 0)
  require ux * vy - uy * vx > 0, vx * wy - vy * wx > 0
  claim ux * wy - uy * wx > 0
}

proof fn order_chains(a: Edge, b: Edge, c: Edge) {
  require heads_right(a), heads_right(b), heads_right(c), precedes(a, b), precedes(b, c)
  claim precedes(a, c)

  if bend(a.from, a.to, b.from, b.to) == 0 {
    parallels_agree(a, b, c.from, c.to)
    parallels_agree(a, b, b.from, c.from)
  } else if bend(b.from, b.to, c.from, c.to) == 0 {
    parallels_agree(b, c, a.from, a.to)
  } else {
    steepness_chains(
      a.to.x - a.from.x,
      a.to.y - a.from.y,
      b.to.x - b.from.x,
      b.to.y - b.from.y,
      c.to.x - c.from.x,
      c.to.y - c.from.y,
    )
  }
}

proof fn order_holds_throughout(edges: [Edge], i: Int, j: Int) {
  require is_in_order(edges), 0 <= i <= j < edges.size
  claim edges[i] == edges[j] or precedes(edges[i], edges[j])
  decreases j

  if i < j {
    order_holds_throughout(edges, i, j - 1)
    if edges[i] != edges[j - 1] and edges[j - 1] != edges[j] {
      order_chains(edges[i], edges[j - 1], edges[j])
    }
  }
}

proof fn ordered_edges_match(one: Edge, other: Edge) {
  require heads_right(one), heads_right(other), one == other or precedes(one, other)
  claim match_if_they_touch(one, other) and match_if_they_touch(other, one)

  if bend(one.from, one.to, other.from, other.to) == 0 {
    parallels_agree(one, other, one.from, other.from)
  }
}
