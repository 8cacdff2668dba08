// Triangles that know their neighbors, and a pass that trades slivers for better triangles.
import ./geometry { Edge, Point, Triangle, turn }

// The sides of triangle t are at 3t, 3t + 1 and 3t + 2, counterclockwise. A side on a diagonal has
// a twin, which runs the other way in the neighboring triangle.
pub data Side { from: Point, twin: Int? }

pub type Mesh { pub readonly sides: List<Side> }

pub fn side_after(side: Int) -> Int { side - side % 3 + (side + 1) % 3 }
pub fn side_before(side: Int) -> Int { side - side % 3 + (side + 2) % 3 }

pub fn Mesh.new(triangles: [Triangle]) -> Mesh {
  var mesh = Mesh { sides: [] }
  for triangle in triangles {
    for from in [triangle.a, triangle.b, triangle.c] { mesh.sides.push(Side { from, twin: none }) }
  }

  var unmatched = Map<Edge, Int>()
  for side in 0..mesh.sides.size {
    edge = mesh.edge(side)
    match unmatched.swap_remove(edge.reversed()) {
      some(twin) => mesh.put(side, Side { from: edge.from, twin })
      none => unmatched[edge] = side
    }
  }

  mesh
}

pub fn Mesh.edge(self, side: Int) -> Edge {
  Edge { from: @sides[side].from, to: @sides[side_after(side)].from }
}

fn Mesh.put(edit self, at: Int, side: Side) {
  @sides[at] = side
  if side.twin is some(twin) { @sides[twin].twin = at }
}

// What makes one diagonal better than the other. `rounder` is Delaunay's rule.
pub type Aim = shorter | rounder

// Positive if the corner sees the edge at an acute angle, and negative at an obtuse one.
fn dot(edge: Edge, corner: Point) -> i128 {
  Edge { from, to } = edge
  i128(from.x - corner.x) * (to.x - corner.x) + i128(from.y - corner.y) * (to.y - corner.y)
}

// Rounding mustn't break a tie, or four corners on a circle could be flipped back and forth.
const tolerance = 1e-14

// True if the two angles that face the current diagonal add up to more than 180 degrees, so that
// the sine of their sum is negative. The other diagonal runs from its right to its left.
fn is_rounder(other: Edge, current: Edge) -> Bool {
  (left, right) = (dot(current, other.to), dot(current, other.from))
  if left >= 0 and right >= 0 { return false }

  first = F64(left) * F64(turn(current.to, current.from, other.from))
  second = F64(right) * F64(turn(current.from, current.to, other.to))
  first + second < -tolerance * first.abs()
}

// True if the two triangles could be divided by their other diagonal, and that one is better.
fn Mesh.should_flip(self, side: Int, twin: Int, aim: Aim) -> Bool {
  current = @edge(side)
  other = Edge { from: @sides[side_before(twin)].from, to: @sides[side_before(side)].from }
  is_better = match aim {
    :shorter => other.length_squared() < current.length_squared()
    :rounder => is_rounder(other, current)
  }

  is_better
    and turn(other.from, other.to, current.from) > 0
    and turn(other.from, other.to, current.to) < 0
}

// Turns the diagonal a quarter turn. Returns the four sides around it.
fn Mesh.flip(edit self, side: Int, twin: Int) -> [Int; 4] {
  around = [side_after(side), side_before(side), side_after(twin), side_before(twin)]
  moved = [@sides[around[1]], @sides[around[2]], @sides[around[3]], @sides[around[0]]]
  for at, place in around { @put(place, moved[at]) }
  @sides[side].from = moved[2].from
  @sides[twin].from = moved[0].from
  around
}

// Undoing a bridge that runs the length of a corridor takes the square of its corners in flips. The
// triangles are right after any number of flips, so stopping early only leaves some of them thin.
const flips_per_side = 20

// A long bridge leaves slivers on both sides, which would become many thin pieces. Diagonals wait
// their turn, so that one hard spot can't use up the flips that the rest need.
pub fn Mesh.flip_diagonals(edit self, aim: Aim) {
  var pending = Deque<Int>(), is_pending = List.filled(@sides.size, true)
  for side in 0..@sides.size { pending.push_back(side) }

  var flips_left = flips_per_side * @sides.size
  while flips_left > 0 and pending.pop_front() is some(side) {
    is_pending[side] = false
    twin = @sides[side].twin else continue
    if not @should_flip(side, twin, aim) { continue }

    flips_left -= 1
    for changed in @flip(side, twin) {
      if not is_pending[changed] { pending.push_back(changed) }
      is_pending[changed] = true
    }
  }
}
