// Takes polygons through each stage: sweep, bridge, clip, flip, merge and check.
import ./check
import ./coverage { is_covered_rightly }
import ./ears
import ./geometry { Edge }
import ./loops
import ./merge { CornerLimit }
import ./mesh { Mesh }
import ./pieces { Piece }
import ./polygons { Polygon }
import ./rules { has_no_dent, is_original, polygon_area, ring_area }
import ./spots { Spot }
import ./sweep { Region }

fn pieces_of(regions: [Region], limit: CornerLimit) -> List<Piece> {
  var pieces = List<Piece>()
  for polygon, region in regions {
    var mesh = Mesh(loops.loops_of(region).flat_map(ring => ears.triangulate(ring)))
    mesh.shorten_diagonals()
    for corners in take merge.into_convex_pieces(mesh, limit) {
      pieces.push(Piece { corners, polygon })
    }
  }

  for edit piece in pieces {
    leftmost = piece.corners.find_min_by(corner => corner) else panic("a piece has corners")
    piece.corners.rotate_left(leftmost)
  }

  pieces.sort_by(piece => (piece.polygon, piece.corners[0], piece.corners[1]))
  pieces
}

fn boundary_of(regions: [Region]) -> List<Edge> { regions.flat_map(region => region.edges) }

// Fails with a Flaw if the polygons can't be cut.
pub fn cut(polygons: [Polygon], limit: CornerLimit) -> List<Piece> {
  // No gap, no overlap, and nothing outside.
  claim if succeeds {
    every spot: Spot {
      is_covered_rightly(result, boundary_of(sweep.regions_of(polygons)), spot)
    }
  }

  // The other rules that the final check tests. An edit that skips it can't be released.
  claim if succeeds {
    check.is_right(result, polygons, boundary_of(sweep.regions_of(polygons)), limit)
  }

  // No piece has a dent.
  claim if succeeds {
    every piece in result { has_no_dent(piece.corners) }
  }

  // No piece is flat or over the limit.
  claim if succeeds {
    every piece in result {
      3 <= piece.corners.size <= limit and ring_area(piece.corners) > 0
    }
  }

  // Every corner is one of the given ones.
  claim if succeeds {
    every piece in result {
      every corner in piece.corners { is_original(corner, polygons) }
    }
  }

  // The areas add up exactly to the original's.
  claim if succeeds {
    result.sum(piece => ring_area(piece.corners)) == polygons.sum(polygon => polygon_area(polygon))
  }

  regions = sweep.regions_of(polygons)
  pieces = pieces_of(regions, limit)
  boundary = boundary_of(regions)
  if not check.is_right(pieces, polygons, boundary, limit) {
    panic("the pieces failed their final check, which is a bug in this program")
  }

  pieces
}
