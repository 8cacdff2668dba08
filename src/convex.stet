// Tests a ring for dents by looking at each corner once, and proves that this is enough.
import ./geometry { Point, exact_turn, ring_edges, turn }
import ./rules { has_no_dent }

// Straight up counts as rightward, and straight down as leftward.
spec fn heads(from: Point, to: Point, rightward: Bool) -> Bool {
  if rightward { from < to } else { to < from }
}

// An arc keeps heading the same way and never turns right, so it makes less than half a turn.
spec fn is_arc(path: [Point], rightward: Bool) -> Bool {
  (every at in 1..path.size { heads(path[at - 1], path[at], rightward) })
    and every at in 2..path.size { exact_turn(path[at - 2], path[at - 1], path[at]) >= 0 }
}

fn makes_arc(path: [Point], rightward: Bool) -> Bool {
  claim result == is_arc(path, rightward)

  (every at in 1..path.size {
    if rightward { path[at - 1] < path[at] } else { path[at] < path[at - 1] }
  }) and every at in 2..path.size { turn(path[at - 2], path[at - 1], path[at]) >= 0 }
}

// True if the ring is an arc from its first corner to its rightmost, and another arc back. So it
// has to start from its leftmost corner, and go around just once, as a star doesn't.
pub fn is_convex(ring: [Point]) -> Bool {
  claim if result { has_no_dent(ring) }

  rightmost = ring.find_max_by(corner => corner) else return false
  closed = ring + [ring[0]]
  if not makes_arc(closed[..=rightmost], true) or not makes_arc(closed[rightmost..], false) {
    return false
  }

  proof two_arcs_have_no_dent(ring, closed, rightmost)
  true
}

// Positive if the direction from c to d points to the left of that from a to b.
pub spec fn bend(a: Point, b: Point, c: Point, d: Point) -> Int {
  exact_turn(a, b, d) - exact_turn(a, b, c)
}

// Among the directions u, v and w that head right, turning left is transitive.
proof fn left_turns_chain(ux: Int, uy: Int, vx: Int, vy: Int, wx: Int, wy: Int) {
  require ux > 0 or (ux == 0 and uy > 0)
  require vx > 0 or (vx == 0 and vy > 0)
  require wx > 0 or (wx == 0 and wy > 0)
  require ux * vy - uy * vx >= 0, vx * wy - vy * wx >= 0
  claim ux * wy - uy * wx >= 0

  // Nothing on the right is negative, which settles it unless v points straight up.
  prove (ux * wy - uy * wx) * vx == (ux * vy - uy * vx) * wx + (vx * wy - vy * wx) * ux
}

proof fn bends_chain(a: Point, b: Point, c: Point, d: Point, e: Point, f: Point, rightward: Bool) {
  require heads(a, b, rightward), heads(c, d, rightward), heads(e, f, rightward)
  require bend(a, b, c, d) >= 0, bend(c, d, e, f) >= 0
  claim bend(a, b, e, f) >= 0

  if rightward {
    left_turns_chain(b.x - a.x, b.y - a.y, d.x - c.x, d.y - c.y, f.x - e.x, f.y - e.y)
  } else {
    left_turns_chain(a.x - b.x, a.y - b.y, c.x - d.x, c.y - d.y, e.x - f.x, e.y - f.y)
  }
}

proof fn later_steps_bend_left(arc: [Point], rightward: Bool, i: Int, j: Int) {
  require is_arc(arc, rightward), 0 <= i <= j < arc.size - 1
  claim bend(arc[i], arc[i + 1], arc[j], arc[j + 1]) >= 0
  decreases j

  if i < j {
    later_steps_bend_left(arc, rightward, i, j - 1)
    bends_chain(arc[i], arc[i + 1], arc[j - 1], arc[j], arc[j], arc[j + 1], rightward)
  }
}

// A path whose steps all point to the left of a line ends up further to its left.
proof fn path_moves_left(a: Point, b: Point, path: [Point], from: Int, to: Int) {
  require 0 <= from <= to < path.size
  require every at in from..to { bend(a, b, path[at], path[at + 1]) >= 0 }
  claim exact_turn(a, b, path[from]) <= exact_turn(a, b, path[to])
  decreases to

  if from < to { path_moves_left(a, b, path, from, to - 1) }
}

proof fn arc_is_left_of_its_step(arc: [Point], rightward: Bool, i: Int, j: Int) {
  require is_arc(arc, rightward), 0 <= i < arc.size - 1, 0 <= j < arc.size
  claim exact_turn(arc[i], arc[i + 1], arc[j]) >= 0

  spec a = arc[i]
  spec b = arc[i + 1]
  if i <= j {
    prove every at in i..j { bend(a, b, arc[at], arc[at + 1]) >= 0 } by {
      later_steps_bend_left(arc, rightward, i, at)
    }

    path_moves_left(a, b, arc, i, j)
  } else {
    prove every at in j..i { bend(b, a, arc[at], arc[at + 1]) >= 0 } by {
      later_steps_bend_left(arc, rightward, at, i)
    }

    path_moves_left(b, a, arc, j, i)
  }
}

// An arc that heads the other way first moves off to a line's left and then comes back, so it's
// nearest at one of its ends.
proof fn arc_is_left_if_its_ends_are(a: Point, b: Point, arc: [Point], rightward: Bool, j: Int) {
  require is_arc(arc, rightward), heads(b, a, rightward), 0 <= j < arc.size - 1
  require exact_turn(a, b, arc[0]) >= 0, exact_turn(a, b, arc[arc.size - 1]) >= 0
  claim exact_turn(a, b, arc[j]) >= 0

  if bend(arc[j], arc[j + 1], b, a) >= 0 {
    prove every at in 0..j { bend(a, b, arc[at], arc[at + 1]) >= 0 } by {
      later_steps_bend_left(arc, rightward, at, j)
      bends_chain(arc[at], arc[at + 1], arc[j], arc[j + 1], b, a, rightward)
    }

    path_moves_left(a, b, arc, 0, j)
  } else {
    prove every at in j..arc.size - 1 { bend(b, a, arc[at], arc[at + 1]) >= 0 } by {
      later_steps_bend_left(arc, rightward, j, at)
      bends_chain(b, a, arc[j], arc[j + 1], arc[at], arc[at + 1], rightward)
    }

    path_moves_left(b, a, arc, j, arc.size - 1)
  }
}

proof fn both_arcs_are_left(out: [Point], back: [Point], rightward: Bool, i: Int) {
  require is_arc(out, rightward), is_arc(back, not rightward), 0 <= i < out.size - 1, back.size > 0
  require back[0] == out[out.size - 1], out[0] == back[back.size - 1]
  claim every j in 0..out.size { exact_turn(out[i], out[i + 1], out[j]) >= 0 }
  claim every j in 0..back.size - 1 { exact_turn(out[i], out[i + 1], back[j]) >= 0 }

  prove every j in 0..out.size { exact_turn(out[i], out[i + 1], out[j]) >= 0 } by {
    arc_is_left_of_its_step(out, rightward, i, j)
  }

  prove every j in 0..back.size - 1 { exact_turn(out[i], out[i + 1], back[j]) >= 0 } by {
    arc_is_left_if_its_ends_are(out[i], out[i + 1], back, not rightward, j)
  }
}

proof fn corner_is_left_of_step(closed: [Point], rightmost: Int, i: Int, j: Int) {
  require 0 <= rightmost < closed.size, closed[0] == closed[closed.size - 1]
  require is_arc(closed[..=rightmost], true), is_arc(closed[rightmost..], false)
  require 0 <= i < closed.size - 1, 0 <= j < closed.size - 1
  claim exact_turn(closed[i], closed[i + 1], closed[j]) >= 0

  spec lower = closed[..=rightmost]
  spec upper = closed[rightmost..]
  if i < rightmost {
    both_arcs_are_left(lower, upper, true, i)
  } else {
    both_arcs_are_left(upper, lower, false, i - rightmost)
  }
}

proof fn two_arcs_have_no_dent(ring: [Point], closed: [Point], rightmost: Int) {
  require 0 <= rightmost < ring.size, closed == ring + [ring[0]]
  require is_arc(closed[..=rightmost], true), is_arc(closed[rightmost..], false)
  claim has_no_dent(ring)

  prove every i in 0..ring.size {
    every j in 0..ring.size { exact_turn(closed[i], closed[i + 1], closed[j]) >= 0 }
  } by {
    corner_is_left_of_step(closed, rightmost, i, j)
  }
}
