// A rectangle around some points, which leans the way that they run. So unlike an upright one, it's
// thin around any row. It's worked out in floats, and only says where there's no need to look.
import ./geometry { Point }

// Rounding moves a result by about 1e-15 of the distances that went into it, at most.
const tolerance = 1e-14

data Vector { x: F64, y: F64 }

const zero = Vector { x: 0.0, y: 0.0 }

// This is exact, since a float holds the difference of any two coordinates.
fn Vector.between(from: Point, to: Point) -> Vector {
  Vector { x: F64(to.x - from.x), y: F64(to.y - from.y) }
}

// The same vector, with x measured along the direction and y to its left.
fn Vector.seen_along(self, direction: Vector) -> Vector {
  Vector { x: @x * direction.x + @y * direction.y, y: @y * direction.x - @x * direction.y }
}

fn Vector.reach(self) -> F64 { @x.abs() + @y.abs() }

// The direction in which the points spread most, with a length of 1. Only speed depends on it.
fn main_direction(points: [Point]) -> Vector {
  var sum = zero, difference = 0.0, product = 0.0
  for point in points {
    Vector { x, y } = Vector.between(points[0], point)
    sum = Vector { x: sum.x + x, y: sum.y + y }
    difference += x * x - y * y
    product += x * y
  }

  // From here on, these two are measured from the points' center.
  difference -= (sum.x * sum.x - sum.y * sum.y) / F64(points.size)
  product -= sum.x * sum.y / F64(points.size)
  angle = (2.0 * product).atan2(difference) / 2.0
  Vector { x: angle.cos(), y: angle.sin() }
}

// `low` and `high` are two of its corners, as seen from the anchor along the direction.
pub type Frame { anchor: Point, direction: Vector, low: Vector, high: Vector }

// Returns none if there are no points.
pub fn Frame.around(points: [Point]) -> Frame? {
  anchor = try points.first()
  var frame = Frame { anchor, direction: main_direction(points), low: zero, high: zero }
  for point in points {
    Vector { x, y } = frame.place(point)
    frame.low = Vector { x: min(frame.low.x, x), y: min(frame.low.y, y) }
    frame.high = Vector { x: max(frame.high.x, x), y: max(frame.high.y, y) }
  }

  frame
}

fn Frame.place(self, point: Point) -> Vector {
  Vector.between(@anchor, point).seen_along(@direction)
}

pub fn Frame.along(self, point: Point) -> F64 { @place(point).x }
pub fn Frame.across(self, point: Point) -> F64 { @place(point).y }

// True if the frame's points lie in rows, with empty lanes between them.
pub fn Frame.has_lanes(self, points: [Point]) -> Bool {
  width = @high.y - @low.y
  if width <= tolerance * (@high.x - @low.x) { return false }

  var is_empty = List.filled(points.size / 2, true)
  for point in points {
    lane = (@across(point) - @low.y) / width * F64(is_empty.size)
    is_empty[lane.to_int_clamped(0, is_empty.size - 1)] = false
  }

  2 * is_empty.count(empty => empty) >= is_empty.size
}

// True if all three are on one side of the range.
fn miss(a: F64, b: F64, c: F64, low: F64, high: F64) -> Bool {
  (a < low and b < low and c < low) or (a > high and b > high and c > high)
}

// True if some part is to the left of the line, or within `slack` of it.
fn Frame.reaches_left_of(self, from: Point, to: Point, slack: F64) -> Bool {
  start = @place(from)
  step = Vector.between(from, to).seen_along(@direction)
  x = if step.y > 0.0 { @low.x } else { @high.x }
  y = if step.x > 0.0 { @high.y } else { @low.y }
  step.x * (y - start.y) - step.y * (x - start.x) >= -slack * step.reach()
}

// False only if none of the frame's points is in the counterclockwise triangle or on its sides.
pub fn Frame.may_meet(self, a: Point, b: Point, c: Point) -> Bool {
  (p, q, r) = (@place(a), @place(b), @place(c))
  slack = tolerance * (p.reach() + q.reach() + r.reach() + @low.reach() + @high.reach())
  not miss(p.x, q.x, r.x, @low.x - slack, @high.x + slack)
    and not miss(p.y, q.y, r.y, @low.y - slack, @high.y + slack)
    and @reaches_left_of(a, b, slack)
    and @reaches_left_of(b, c, slack)
    and @reaches_left_of(c, a, slack)
}
