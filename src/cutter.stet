// Takes polygons through each stage: sweep, bridge, clip, flip, merge and check.
import ./check
import ./ears
import ./loops
import ./merge { CornerLimit }
import ./mesh { Mesh }
import ./pieces { Piece }
import ./polygons { Polygon }
import ./sweep { Region }

fn pieces_of(regions: [Region], limit: CornerLimit) -> List<Piece> {
  var pieces = List<Piece>()
  for polygon, region in regions {
    var mesh = Mesh(loops.loops_of(region).flat_map(ring => ears.triangulate(ring)))
    mesh.shorten_diagonals()
    for corners in take merge.into_convex_pieces(mesh, limit) {
      pieces.push(Piece { corners, polygon })
    }
  }

  for edit piece in pieces {
    leftmost = piece.corners.find_min_by(corner => corner) else panic("a piece has corners")
    piece.corners.rotate_left(leftmost)
  }

  pieces.sort_by(piece => (piece.polygon, piece.corners[0], piece.corners[1]))
  pieces
}

// Fails with a Flaw if the polygons can't be cut.
pub fn cut(polygons: [Polygon], limit: CornerLimit) -> List<Piece> {
  regions = sweep.regions_of(polygons)
  pieces = pieces_of(regions, limit)
  boundary = regions.flat_map(region => region.edges)
  if not check.is_right(pieces, polygons, boundary, limit) {
    panic("the pieces failed their final check, which is a bug in this program")
  }

  pieces
}
