// Points between the whole-number ones, for claims to speak of. Nothing here runs.
import ./geometry { Point }

// The point (x / scale, y / scale).
pub spec data Spot { x: Int, y: Int, scale: Int } where scale > 0

// How far the point is from the spot along each axis, times the spot's scale.
pub spec fn right_of(point: Point, spot: Spot) -> Int { point.x * spot.scale - spot.x }
pub spec fn above(point: Point, spot: Spot) -> Int { point.y * spot.scale - spot.y }

// Positive if the spot is to the left of the line from a to b, and zero if it's on that line.
pub spec fn side(a: Point, b: Point, spot: Spot) -> Int {
  right_of(a, spot) * above(b, spot) - above(a, spot) * right_of(b, spot)
}
