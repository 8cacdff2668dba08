// Checks a finished cut against the given polygons, without relying on how it was made. It's fast
// enough to run every time.
import ./convex { is_convex }
import ./coverage
import ./geometry { Edge, edges_of }
import ./hints { Hints }
import ./overlap
import ./pairing { pair_off }
import ./pieces { Piece, has_edge, pieces_from }
import ./polygons { Polygon }
import ./rules { depth, is_original, is_walled, laps, match_if_they_touch, polygon_area, ring_area }
import ./seams
import ./spots { Spot, winding }
import ./walls { area_of, joined_walls }

fn is_good_piece(piece: Piece, limit: Int) -> Bool {
  3 <= piece.corners.size <= limit and piece.double_area() > 0 and is_convex(piece.corners)
}

// True if each edge of the pieces is a wall, or has one of the pieces on its other side.
pub spec fn fit_together(pieces: [Piece], polygon: Polygon, drops_straight: Bool) -> Bool {
  every edge in coverage.all_edges(pieces) {
    is_walled(edge, polygon, drops_straight) or coverage.all_edges(pieces).has(edge.reversed())
  }
}

// True if the pieces' edges pair off in opposite directions, apart from just the polygon's own.
fn fills(
  pieces: [Piece],
  polygon: Polygon,
  number: Int,
  hints: Hints,
  drops_straight: Bool,
) -> Bool {
  proved require every piece in pieces { ring_area(piece.corners) > 0 }
  claim if result { fit_together(pieces, polygon, drops_straight) }
  claim every spot: Spot {
    if result {
      pieces.sum(piece => laps(piece.corners, spot)) == depth(polygon, spot)
    }
  }

  walls = joined_walls(polygon, number, hints, drops_straight) else return false
  edges = pieces.flat_map(piece => edges_of(piece.corners)) + walls.map(wall => wall.reversed())
  if not pair_off(edges) { return false }

  prove every spot: Spot {
    pieces.sum(piece => laps(piece.corners, spot)) == depth(polygon, spot)
  } by {
    coverage.reversing_negates(walls, spot)
    coverage.laps_add_up(pieces, spot)
  }

  prove every edge in coverage.all_edges(pieces) {
    walls.has(edge) or coverage.all_edges(pieces).has(edge.reversed())
  }

  true
}

fn given_area(polygon: Polygon) -> i128 {
  claim result == polygon_area(polygon)

  area_of(polygon.outline).abs() - polygon.holes.sum(hole => area_of(hole).abs())
}

fn has_given_area(pieces: [Piece], polygon: Polygon) -> Bool {
  claim if result {
    pieces.sum(piece => ring_area(piece.corners)) == polygon_area(polygon)
  }

  pieces.sum(piece => piece.double_area()) == given_area(polygon)
}

// True if the pieces have the polygon's area, fit together, and are just where it is.
spec fn make_up(pieces: [Piece], polygon: Polygon, drops_straight: Bool) -> Bool {
  pieces.sum(piece => ring_area(piece.corners)) == polygon_area(polygon)
    and fit_together(pieces, polygon, drops_straight)
    and every spot: Spot {
      pieces.sum(piece => laps(piece.corners, spot)) == depth(polygon, spot)
    }
}

fn make_up_each_polygon(
  pieces: [Piece],
  polygons: [Polygon],
  hints: Hints,
  drops_straight: Bool,
) -> Bool {
  proved require every piece in pieces { ring_area(piece.corners) > 0 }
  claim if result {
    every number, polygon in polygons {
      make_up(pieces_from(pieces, number), polygon, drops_straight)
    }
  }

  groups = pieces.group_by(piece => piece.polygon)
  for number, polygon in polygons {
    own = groups.get(number) else []  // A map's holes may leave nothing of a polygon.
    prove own == pieces_from(pieces, number)
    if not has_given_area(own, polygon) or not fills(own, polygon, number, hints, drops_straight) {
      return false
    }
  }

  true
}

fn uses_only_given_corners(pieces: [Piece], polygons: [Polygon]) -> Bool {
  claim if result {
    every piece in pieces {
      every corner in piece.corners { is_original(corner, polygons) }
    }
  }

  given = Set.of(polygons.flat_map(polygon => polygon.outline + polygon.holes.flatten()))
  pieces.all(piece => piece.corners.all(corner => given.has(corner)))
}

// In a map, each polygon's pieces might split a border in their own way.
fn has_whole_borders(pieces: [Piece]) -> Bool {
  claim if result {
    every one in coverage.all_edges(pieces) {
      every other in coverage.all_edges(pieces) { match_if_they_touch(one, other) }
    }
  }

  edges = pieces.flat_map(piece => edges_of(piece.corners))
  seams.are_whole(edges)
}

// The whole check, for pieces that were cut with these options. What it shows is claimed in
// src/cutter.stet. Wrong hints can't make a wrong cut pass.
pub fn is_right(
  pieces: [Piece],
  polygons: [Polygon],
  hints: Hints,
  limit: Int,
  is_map: Bool,
  drops_straight: Bool,
) -> Bool {
  pieces.all(piece => is_good_piece(piece, limit) and 0 <= piece.polygon < polygons.size)
    and uses_only_given_corners(pieces, polygons)
    and make_up_each_polygon(pieces, polygons, hints, drops_straight)
    and overlap.is_ruled_out(polygons, hints)
    and (not is_map or has_whole_borders(pieces))
}

pub proof fn wall_or_neighbor(
  pieces: [Piece],
  polygon: Polygon,
  piece: Piece,
  edge: Edge,
  drops_straight: Bool,
) {
  require fit_together(pieces_from(pieces, piece.polygon), polygon, drops_straight)
  require pieces.has(piece), has_edge(piece, edge)
  claim is_walled(edge, polygon, drops_straight)
    or any other in pieces { has_edge(other, edge.reversed()) }

  spec own = pieces_from(pieces, piece.polygon)
  prove own.has(piece)
  prove coverage.all_edges(own).has(edge)
  prove is_walled(edge, polygon, drops_straight)
    or any other in own { has_edge(other, edge.reversed()) }
}
