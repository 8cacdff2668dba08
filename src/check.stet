// Checks a finished cut, without relying on how it was made. It's fast enough to run every time.
import ./convex { is_convex }
import ./coverage
import ./geometry { Edge, Point, double_area, edges_of }
import ./pieces { Piece }
import ./polygons { Polygon }
import ./rules { is_original, polygon_area, ring_area }
import ./spots { Spot }

fn is_good_piece(piece: Piece, limit: Int) -> Bool {
  3 <= piece.corners.size <= limit and piece.double_area() > 0 and is_convex(piece.corners)
}

// True if the pieces' edges pair off in opposite directions, apart from just the boundary's.
fn fills(pieces: [Piece], boundary: [Edge]) -> Bool {
  claim if result { coverage.edges_pair_off(pieces, boundary) }

  edges = pieces.flat_map(piece => edges_of(piece.corners)) + boundary.map(edge => edge.reversed())
  edges.sorted() == edges.map(edge => edge.reversed()).sorted()
}

fn area_of(ring: [Point]) -> i128 {
  claim result == ring_area(ring)

  double_area(edges_of(ring))
}

fn given_area(polygon: Polygon) -> i128 {
  claim result == polygon_area(polygon)

  area_of(polygon.outline).abs() - polygon.holes.sum(hole => area_of(hole).abs())
}

fn has_given_area(pieces: [Piece], polygons: [Polygon]) -> Bool {
  claim if result {
    pieces.sum(piece => ring_area(piece.corners)) == polygons.sum(polygon => polygon_area(polygon))
  }

  pieces.sum(piece => piece.double_area()) == polygons.sum(polygon => given_area(polygon))
}

fn uses_only_given_corners(pieces: [Piece], polygons: [Polygon]) -> Bool {
  claim if result {
    every piece in pieces {
      every corner in piece.corners { is_original(corner, polygons) }
    }
  }

  given = Set.of(polygons.flat_map(polygon => polygon.outline + polygon.holes.flatten()))
  pieces.all(piece => piece.corners.all(corner => given.has(corner)))
}

// `boundary` has the edges of all the polygons, as the sweep turned and split them.
pub fn is_right(pieces: [Piece], polygons: [Polygon], boundary: [Edge], limit: Int) -> Bool {
  claim every spot: Spot {
    if result { coverage.is_covered_rightly(pieces, boundary, spot) }
  } by {
    if result { coverage.fans_that_pair_off_cover(pieces, boundary, spot) }
  }

  pieces.all(piece => is_good_piece(piece, limit))
    and has_given_area(pieces, polygons)
    and uses_only_given_corners(pieces, polygons)
    and fills(pieces, boundary)
}
