// Points between the whole-number ones, for claims to speak of. Nothing here runs.
import ./geometry { Edge, Point }

// The point (x / scale, y / scale).
pub spec data Spot { x: Int, y: Int, scale: Int } where scale > 0

// How far the point is from the spot along each axis, times the spot's scale.
pub spec fn right_of(point: Point, spot: Spot) -> Int { point.x * spot.scale - spot.x }
pub spec fn above(point: Point, spot: Spot) -> Int { point.y * spot.scale - spot.y }

// Positive if the spot is to the left of the line from a to b, and zero if it's on that line.
pub spec fn side(a: Point, b: Point, spot: Spot) -> Int {
  right_of(a, spot) * above(b, spot) - above(a, spot) * right_of(b, spot)
}

// 1 if the edge passes under the spot going right, -1 if it does so going left, and otherwise 0.
pub spec fn crossing(a: Point, b: Point, spot: Spot) -> Int {
  if right_of(a, spot) <= 0 < right_of(b, spot) and side(a, b, spot) > 0 { return 1 }
  if right_of(b, spot) <= 0 < right_of(a, spot) and side(a, b, spot) < 0 { return -1 }
  0
}

// The winding number: 1 inside a counterclockwise ring, -1 inside a clockwise one, and 0 outside.
// A spot that's right on an edge counts as being just below it, or else just to its right.
pub spec fn winding(edges: [Edge], spot: Spot) -> Int {
  edges.sum(edge => crossing(edge.from, edge.to, spot))
}
