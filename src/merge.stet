// Merges triangles into convex pieces by removing the diagonals between them.
import graph { UnionFind }
import ./geometry { Point, is_convex_corner }
import ./mesh { Mesh, side_after, side_before }

pub type CornerLimit = Int where it >= 3

// One side of a piece. Each piece is a circular list of them, at the positions they have in the
// mesh.
data Link { from: Point, before: Int, after: Int, is_removed: Bool = false }

// The two sides that lie on a diagonal, one in each direction.
data Diagonal { length_squared: i128, side: Int, twin: Int }

fn diagonals_of(mesh: Mesh) -> List<Diagonal> {
  var diagonals = List<Diagonal>()
  for at, side in mesh.sides {
    if side.twin is some(twin) and at < twin {
      diagonals.push(Diagonal { length_squared: mesh.edge(at).length_squared(), side: at, twin })
    }
  }

  diagonals
}

type Merger {
  sides: List<Link>,
  pieces: UnionFind,         // the triangles that have been merged
  corner_counts: List<Int>,  // of each piece, at the triangle that `pieces` finds for it
}

fn Merger.new(mesh: Mesh) -> Merger {
  sides = List.filled_by(mesh.sides.size, at => Link {
    from: mesh.sides[at].from,
    before: side_before(at),
    after: side_after(at),
  })

  Merger { sides, pieces: UnionFind(), corner_counts: List.filled(sides.size / 3, 3) }
}

// True if the corner where `side` starts would be convex without the diagonal.
fn Merger.stays_convex(self, side: Int, twin: Int) -> Bool {
  is_convex_corner(
    @sides[@sides[side].before].from,
    @sides[side].from,
    @sides[@sides[@sides[twin].after].after].from,
  )
}

// Makes the outline go around the corner where `side` starts, and not along the diagonal.
fn Merger.bypass(edit self, side: Int, twin: Int) {
  before = @sides[side].before
  after = @sides[twin].after
  @sides[before].after = after
  @sides[after].before = before
  @sides[side].is_removed = true
}

// Both pieces are convex, and only the corners at the diagonal's two ends change.
fn Merger.remove_if_allowed(edit self, diagonal: Diagonal, limit: CornerLimit) {
  Diagonal { side, twin, .. } = diagonal
  one = @pieces.find(side / 3)
  other = @pieces.find(twin / 3)
  corner_count = @corner_counts[one] + @corner_counts[other] - 2
  if corner_count > limit or not @stays_convex(side, twin) or not @stays_convex(twin, side) {
    return
  }

  @bypass(side, twin)
  @bypass(twin, side)
  _ = @pieces.union(one, other)
  @corner_counts[@pieces.find(one)] = corner_count
}

fn Merger.into_pieces(take self) -> List<List<Point>> {
  var pieces = List<List<Point>>()
  for first in 0..@sides.size {
    var corners = List<Point>(), side = first
    while not @sides[side].is_removed {
      @sides[side].is_removed = true
      corners.push(@sides[side].from)
      side = @sides[side].after
    }

    if not corners.is_empty() { pieces.push(corners) }
  }

  pieces
}

// One pass leaves no two pieces that could still be merged, since a merge never narrows a corner or
// shrinks a piece.
fn merge_in_order(mesh: Mesh, diagonals: [Diagonal], limit: CornerLimit) -> List<List<Point>> {
  var merger = Merger(mesh)
  for diagonal in diagonals { merger.remove_if_allowed(diagonal, limit) }
  merger.into_pieces()
}

// Returns each piece's corners, counterclockwise. Removing the longest diagonals first does best
// among dents and holes, but along a curve it strands small triangles, so both orders are tried.
pub fn into_convex_pieces(mesh: Mesh, limit: CornerLimit) -> List<List<Point>> {
  diagonals = diagonals_of(mesh).sorted_by(diagonal => -diagonal.length_squared)
  longest_first = merge_in_order(mesh, diagonals, limit)
  shortest_first = merge_in_order(mesh, diagonals.reversed(), limit)
  if shortest_first.size < longest_first.size { shortest_first } else { longest_first }
}
