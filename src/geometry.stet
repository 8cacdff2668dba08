// Exact geometry on whole numbers. Nothing here rounds, so "in a line" means exactly that.

// Fifteen digits are the most that every JSON reader keeps exactly.
pub const max_coordinate = 999_999_999_999_999

pub type Coordinate = Int where -max_coordinate <= it <= max_coordinate

// The y axis points up. Points are ordered from left to right, and then from bottom to top.
pub data Point { x: Coordinate, y: Coordinate }

pub Point is Ordered

pub Point is Shown {
  fn text(self) -> Text { "[{@x}, {@y}]" }
}

// An edge of a shape has the shape's inside on its left.
pub data Edge { from: Point, to: Point }

pub Edge is Ordered

pub fn Edge.reversed(self) -> Edge { Edge { from: @to, to: @from } }

pub fn Edge.length_squared(self) -> i128 {
  width = i128(@to.x - @from.x)
  height = i128(@to.y - @from.y)
  width * width + height * height
}

// Its corners run counterclockwise.
pub data Triangle { a: Point, b: Point, c: Point }

// The shoelace formula for a triangle.
pub spec fn exact_turn(a: Point, b: Point, c: Point) -> Int {
  a.x * b.y - b.x * a.y + b.x * c.y - c.x * b.y + c.x * a.y - a.x * c.y
}

// Returns twice the area of the triangle. It's positive if the path a, b, c turns left, negative if
// it turns right, and zero if the three are in a line.
pub fn turn(a: Point, b: Point, c: Point) -> i128 {
  claim never panics
  claim result == exact_turn(a, b, c)

  i128(b.x - a.x) * (c.y - a.y) - i128(b.y - a.y) * (c.x - a.x)
}

// True if the path turns left at the corner or goes straight on. Doubling back doesn't count.
pub fn is_convex_corner(before: Point, corner: Point, after: Point) -> Bool {
  bend = turn(before, corner, after)
  bend > 0 or (bend == 0 and (before < corner < after or after < corner < before))
}

pub spec fn ring_edges(ring: [Point]) -> [Edge] {
  range_list(0, ring.size)
    .map(at => Edge { from: ring[at], to: ring[if at + 1 < ring.size { at + 1 } else { 0 }] })
}

// Returns the edges of a closed ring of corners, in order.
pub fn edges_of(ring: [Point]) -> List<Edge> {
  claim result == ring_edges(ring)

  List.filled_by(ring.size, at => Edge { from: ring[at], to: ring[(at + 1) % ring.size] })
}

pub spec fn path_edges(path: [Point]) -> [Edge] {
  range_list(1, path.size).map(at => Edge { from: path[at - 1], to: path[at] })
}

// Returns the edges of a path that isn't closed, in order.
pub fn steps_of(path: [Point]) -> List<Edge> {
  claim result == path_edges(path)

  List.filled_by(max(path.size - 1, 0), at => Edge { from: path[at], to: path[at + 1] })
}

pub const origin = Point { x: 0, y: 0 }

// Returns twice the area that the edges enclose, which is always a whole number. It's negative if
// they run clockwise.
pub fn double_area(edges: [Edge]) -> i128 { edges.sum(edge => turn(origin, edge.from, edge.to)) }

// An upright rectangle, which includes its sides.
pub data Bounds { low: Point, high: Point }

// Returns none if there are no points.
pub fn Bounds.around(points: [Point]) -> Bounds? {
  first = try points.first()
  var low = first, high = first
  for point in points {
    low = Point { x: min(low.x, point.x), y: min(low.y, point.y) }
    high = Point { x: max(high.x, point.x), y: max(high.y, point.y) }
  }

  Bounds { low, high }
}

pub fn Bounds.width(self) -> Int { @high.x - @low.x }
pub fn Bounds.height(self) -> Int { @high.y - @low.y }
