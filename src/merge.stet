// Merges triangles into convex pieces by removing the diagonals between them.
import graph { UnionFind }
import ./ears { Triangle }
import ./geometry { Edge, Point, is_convex_corner }

pub type CornerLimit = Int where it >= 3

// One side of a piece. Each piece is a circular list of them, linked by their positions in the
// mesh.
data Side { from: Point, before: Int, after: Int, is_removed: Bool = false }

// The two sides that lie on a diagonal, one in each direction.
data Diagonal { length_squared: i128, side: Int, twin: Int }

// The sides of triangle t are at 3t, 3t + 1 and 3t + 2.
type Mesh {
  sides: List<Side>,
  pieces: UnionFind,         // the triangles that have been merged
  corner_counts: List<Int>,  // of each piece, at the triangle that `pieces` finds for it
}

fn Mesh.new(triangles: [Triangle]) -> Mesh {
  var sides = List<Side>()
  for triangle in triangles {
    first = sides.size
    for at, from in [triangle.a, triangle.b, triangle.c] {
      sides.push(Side { from, before: first + (at + 2) % 3, after: first + (at + 1) % 3 })
    }
  }

  Mesh { sides, pieces: UnionFind(), corner_counts: List.filled(triangles.size, 3) }
}

fn Mesh.edge(self, side: Int) -> Edge {
  Edge { from: @sides[side].from, to: @sides[@sides[side].after].from }
}

fn Mesh.diagonals(self) -> List<Diagonal> {
  var unmatched = Map<Edge, Int>(), diagonals = List<Diagonal>()
  for side in 0..@sides.size {
    edge = @edge(side)
    match unmatched.swap_remove(edge.reversed()) {
      some(twin) => diagonals.push(Diagonal { length_squared: edge.length_squared(), side, twin })
      none => unmatched[edge] = side
    }
  }

  diagonals
}

// True if the corner where `side` starts would be convex without the diagonal.
fn Mesh.stays_convex(self, side: Int, twin: Int) -> Bool {
  is_convex_corner(
    @sides[@sides[side].before].from,
    @sides[side].from,
    @edge(@sides[twin].after).to,
  )
}

// Makes the outline go around the corner where `side` starts, and not along the diagonal.
fn Mesh.bypass(edit self, side: Int, twin: Int) {
  before = @sides[side].before
  after = @sides[twin].after
  @sides[before].after = after
  @sides[after].before = before
  @sides[side].is_removed = true
}

// Both pieces are convex, and only the corners at the diagonal's two ends change.
fn Mesh.remove_if_allowed(edit self, diagonal: Diagonal, limit: CornerLimit) {
  Diagonal { side, twin, .. } = diagonal
  one = @pieces.find(side / 3)
  other = @pieces.find(twin / 3)
  corner_count = @corner_counts[one] + @corner_counts[other] - 2
  if corner_count > limit or not @stays_convex(side, twin) or not @stays_convex(twin, side) {
    return
  }

  @bypass(side, twin)
  @bypass(twin, side)
  _ = @pieces.union(one, other)
  @corner_counts[@pieces.find(one)] = corner_count
}

fn Mesh.into_pieces(take self) -> List<List<Point>> {
  var pieces = List<List<Point>>()
  for first in 0..@sides.size {
    var corners = List<Point>(), side = first
    while not @sides[side].is_removed {
      @sides[side].is_removed = true
      corners.push(@sides[side].from)
      side = @sides[side].after
    }

    if not corners.is_empty() { pieces.push(corners) }
  }

  pieces
}

// Returns each piece's corners, counterclockwise. One pass leaves no two pieces that could still be
// merged, since a merge never narrows a corner or shrinks a piece.
pub fn into_convex_pieces(triangles: [Triangle], limit: CornerLimit) -> List<List<Point>> {
  var mesh = Mesh(triangles)

  // Removing the longest diagonals first gives rounder pieces.
  for diagonal in mesh.diagonals().sorted_by(diagonal => -diagonal.length_squared) {
    mesh.remove_if_allowed(diagonal, limit)
  }

  mesh.into_pieces()
}
