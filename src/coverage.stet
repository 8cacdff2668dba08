// Lemmas about how often edges go around a spot, for the final check. Nothing here runs.
import ./geometry { Edge, Point, exact_turn, path_edges, ring_edges }
import ./pieces { Piece, pieces_from }
import ./polygons { Polygon }
import ./rules { covers, depth, has_no_dent, is_on, laps, polygon_area, ring_area }
import ./spots { Spot, crossing, right_of, side, winding }

proof fn triangle_never_subtracts(a: Point, b: Point, c: Point, spot: Spot) {
  require exact_turn(a, b, c) >= 0
  claim crossing(a, b, spot) + crossing(b, c, spot) + crossing(c, a, spot) >= 0

  spec ab = side(a, b, spot)
  spec bc = side(b, c, spot)
  spec ca = side(c, a, spot)
  prove ab + bc + ca == exact_turn(a, b, c) * spot.scale * spot.scale
  prove ab + bc + ca >= 0
  prove right_of(a, spot) * bc + right_of(b, spot) * ca + right_of(c, spot) * ab == 0
}

// The first `count` edges of a convex ring, closed by a diagonal, are a fan of triangles.
proof fn part_of_fan_never_subtracts(ring: [Point], count: Int, spot: Spot) {
  require has_no_dent(ring), 0 <= count < ring.size
  claim winding(ring_edges(ring)[..count], spot) + crossing(ring[count], ring[0], spot) >= 0

  if count > 0 {
    part_of_fan_never_subtracts(ring, count - 1, spot)
    prove ring_edges(ring)[count - 1] == Edge { from: ring[count - 1], to: ring[count] }
    triangle_never_subtracts(ring[0], ring[count - 1], ring[count], spot)
  }
}

proof fn fan_never_subtracts(ring: [Point], spot: Spot) {
  require has_no_dent(ring), ring.size > 0
  claim winding(ring_edges(ring), spot) >= 0

  part_of_fan_never_subtracts(ring, ring.size - 1, spot)
}

pub spec fn all_reversed(edges: [Edge]) -> [Edge] { edges.map(edge => edge.reversed()) }

pub proof fn reversing_negates(edges: [Edge], spot: Spot) {
  claim winding(all_reversed(edges), spot) == -winding(edges, spot)

  if edges.last() is some(last) { reversing_negates(edges[..edges.size - 1], spot) }
}

pub spec fn all_edges(pieces: [Piece]) -> [Edge] {
  pieces.flat_map(piece => ring_edges(piece.corners))
}

pub proof fn laps_add_up(pieces: [Piece], spot: Spot) {
  require every piece in pieces { ring_area(piece.corners) > 0 }
  claim winding(all_edges(pieces), spot) == pieces.sum(piece => laps(piece.corners, spot))

  if pieces.size > 0 { laps_add_up(pieces[..pieces.size - 1], spot) }
}

proof fn points_on_an_edge_line_up(edge: Edge, p: Point, q: Point) {
  require is_on(p, edge), is_on(q, edge)
  claim exact_turn(edge.from, p, q) == 0

  spec a = edge.from
  spec b = edge.to
  prove exact_turn(a, p, q) * (b.x - a.x)
    == exact_turn(a, b, q) * (p.x - a.x) - exact_turn(a, b, p) * (q.x - a.x)
}

pub proof fn on_part_is_on_whole(point: Point, part: Edge, whole: Edge) {
  require is_on(point, part), is_on(part.from, whole), is_on(part.to, whole)
  claim is_on(point, whole)

  // Each right side is zero. The first settles it unless the part is upright.
  spec (a, b, p, q) = (whole.from, whole.to, part.from, part.to)
  prove exact_turn(a, b, point) * (q.x - p.x)
    == exact_turn(a, b, p) * (q.x - point.x)
      + exact_turn(a, b, q) * (point.x - p.x)
      + exact_turn(p, q, point) * (b.x - a.x)

  // And then this one does.
  prove exact_turn(a, b, point) * (q.y - p.y)
    == exact_turn(a, b, p) * (q.y - point.y)
      + exact_turn(a, b, q) * (point.y - p.y)
      + exact_turn(p, q, point) * (b.y - a.y)
}

// A triangle that's flat never subtracts in either direction, so it's nothing.
proof fn flat_triangle_is_empty(a: Point, b: Point, c: Point, spot: Spot) {
  require exact_turn(a, b, c) == 0
  claim crossing(a, b, spot) + crossing(b, c, spot) == crossing(a, c, spot)

  triangle_never_subtracts(a, b, c, spot)
  triangle_never_subtracts(a, c, b, spot)
}

pub proof fn last_step(path: [Point], spot: Spot) {
  require path.size > 1
  claim winding(path_edges(path), spot)
    == winding(path_edges(path[..path.size - 1]), spot)
      + crossing(path[path.size - 2], path[path.size - 1], spot)

  prove path_edges(path)
    == path_edges(path[..path.size - 1])
      + [Edge { from: path[path.size - 2], to: path[path.size - 1] }]
}

pub proof fn splitting_changes_nothing(edge: Edge, path: [Point], spot: Spot) {
  require path.size > 0, path[0] == edge.from, every point in path { is_on(point, edge) }
  claim winding(path_edges(path), spot) == crossing(edge.from, path[path.size - 1], spot)

  if path.size > 1 {
    splitting_changes_nothing(edge, path[..path.size - 1], spot)
    last_step(path, spot)
    points_on_an_edge_line_up(edge, path[path.size - 2], path[path.size - 1])
    flat_triangle_is_empty(edge.from, path[path.size - 2], path[path.size - 1], spot)
  }
}

spec fn pieces_before(pieces: [Piece], number: Int) -> [Piece] {
  pieces.filter(piece => 0 <= piece.polygon < number)
}

// A total over the pieces can be added up a polygon at a time.
proof fn sum_by_polygon(
  pieces: [Piece],
  polygons: [Polygon],
  of_piece: fn(Piece) -> Int,
  of_polygon: fn(Polygon) -> Int,
) {
  require every number, polygon in polygons {
    pieces_from(pieces, number).sum(of_piece) == of_polygon(polygon)
  }

  claim polygons.sum(of_polygon) == pieces_before(pieces, polygons.size).sum(of_piece)

  if polygons.size > 0 {
    sum_by_polygon(pieces, polygons[..polygons.size - 1], of_piece, of_polygon)
  }
}

pub proof fn areas_add_up(pieces: [Piece], polygons: [Polygon]) {
  require every piece in pieces { 0 <= piece.polygon < polygons.size }
  require every number, polygon in polygons {
    pieces_from(pieces, number).sum(piece => ring_area(piece.corners)) == polygon_area(polygon)
  }

  claim pieces.sum(piece => ring_area(piece.corners))
    == polygons.sum(polygon => polygon_area(polygon))

  sum_by_polygon(
    pieces,
    polygons,
    piece => ring_area(piece.corners),
    polygon => polygon_area(polygon),
  )
}

// Amounts that are never negative, and add up to at most 1, are each 0 or 1.
proof fn count_follows_sum(pieces: [Piece], spot: Spot) {
  require every piece in pieces { laps(piece.corners, spot) >= 0 }
  claim pieces.sum(piece => laps(piece.corners, spot)) >= 0
  claim if pieces.sum(piece => laps(piece.corners, spot)) <= 1 {
    pieces.count(piece => covers(piece.corners, spot))
      == pieces.sum(piece => laps(piece.corners, spot))
  }

  if pieces.size > 0 { count_follows_sum(pieces[..pieces.size - 1], spot) }
}

proof fn part_is_no_more(pieces: [Piece], number: Int, spot: Spot) {
  require every piece in pieces { laps(piece.corners, spot) >= 0 }
  claim pieces_from(pieces, number).sum(piece => laps(piece.corners, spot))
    <= pieces.sum(piece => laps(piece.corners, spot))

  if pieces.size > 0 { part_is_no_more(pieces[..pieces.size - 1], number, spot) }
}

pub spec fn is_covered_rightly(pieces: [Piece], polygons: [Polygon], spot: Spot) -> Bool {
  pieces.count(piece => covers(piece.corners, spot)) <= 1 and every number, polygon in polygons {
    pieces_from(pieces, number).count(piece => covers(piece.corners, spot)) == depth(polygon, spot)
  }
}

pub proof fn laps_become_counts(pieces: [Piece], polygons: [Polygon], spot: Spot) {
  require every piece in pieces { 0 <= piece.polygon < polygons.size }
  require every piece in pieces { has_no_dent(piece.corners) and ring_area(piece.corners) > 0 }
  require every number, polygon in polygons {
    pieces_from(pieces, number).sum(piece => laps(piece.corners, spot)) == depth(polygon, spot)
  }

  require polygons.sum(polygon => depth(polygon, spot)) <= 1
  claim is_covered_rightly(pieces, polygons, spot)

  prove every piece in pieces { laps(piece.corners, spot) >= 0 } by {
    fan_never_subtracts(piece.corners, spot)
  }

  sum_by_polygon(
    pieces,
    polygons,
    piece => laps(piece.corners, spot),
    polygon => depth(polygon, spot),
  )

  // This rules out an overlap, and the step below does the same for each polygon's own pieces.
  count_follows_sum(pieces, spot)
  prove every number, polygon in polygons {
    pieces_from(pieces, number).count(piece => covers(piece.corners, spot)) == depth(polygon, spot)
  } by {
    part_is_no_more(pieces, number, spot)
    count_follows_sum(pieces_from(pieces, number), spot)
  }
}
