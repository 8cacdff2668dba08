// Finds where two edges cross, so that a refusal can say where to look.
import ./geometry { Coordinate, Edge, Point, exact_turn, turn }
import ./spots { Spot, above, right_of, side }

// True if the other edge's ends are on opposite sides of this one's line.
spec fn separates(edge: Edge, other: Edge) -> Bool {
  from = exact_turn(edge.from, edge.to, other.from)
  to = exact_turn(edge.from, edge.to, other.to)
  from < 0 < to or to < 0 < from
}

// Where one edge passes through the line of the other.
spec fn meeting(one: Edge, other: Edge) -> Spot {
  require separates(other, one)
  claim side(one.from, one.to, result) == 0 and side(other.from, other.to, result) == 0

  before = exact_turn(other.from, other.to, one.from).abs()
  after = exact_turn(other.from, other.to, one.to).abs()
  Spot {
    x: one.from.x * after + one.to.x * before,
    y: one.from.y * after + one.to.y * before,
    scale: before + after,
  }
}

spec fn is_nearest(point: Point, spot: Spot) -> Bool {
  2 * right_of(point, spot).abs() <= spot.scale and 2 * above(point, spot).abs() <= spot.scale
}

fn are_opposite(one: i128, other: i128) -> Bool { one < 0 < other or other < 0 < one }

// Returns the whole number nearest to the place that's `before` from one end and `after` from the
// other, in any unit.
fn part_way(from: Coordinate, to: Coordinate, before: i128, after: i128) -> Coordinate {
  require before > 0, after > 0
  claim 2 * (result * (before + after) - (from * after + to * before)).abs() <= before + after

  step = i128(to - from).mul_div(before, before + after, :half_even)
    else panic("a part is no longer than the whole")
  Coordinate(from + step)
}

// Returns the whole point nearest to where the edges cross. Touching doesn't count.
pub fn crossing_of(one: Edge, other: Edge) -> Point? {
  claim (result is not none) == (separates(one, other) and separates(other, one))
  claim if result is some(near) { is_nearest(near, meeting(one, other)) }

  before = turn(other.from, other.to, one.from)
  after = turn(other.from, other.to, one.to)
  if not are_opposite(before, after) { return none }
  if not are_opposite(turn(one.from, one.to, other.from), turn(one.from, one.to, other.to)) {
    return none
  }

  spec spot = meeting(one, other)
  prove spot.scale == before.abs() + after.abs()
  prove spot.x == one.from.x * after.abs() + one.to.x * before.abs()
  prove spot.y == one.from.y * after.abs() + one.to.y * before.abs()
  Point {
    x: part_way(one.from.x, one.to.x, before.abs(), after.abs()),
    y: part_way(one.from.y, one.to.y, before.abs(), after.abs()),
  }
}
