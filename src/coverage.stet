// Lemmas about how often edges go around a spot, for the final check. Nothing here runs.
import ./geometry { Edge, Point, exact_turn, path_edges, ring_edges }
import ./pieces { Piece, pieces_from }
import ./polygons { Polygon }
import ./rules { has_no_dent, is_on, laps, polygon_area, ring_area }
import ./spots { Spot, crossing, right_of, side, winding }

proof fn opposite_edges_cancel(a: Point, b: Point, spot: Spot) {
  claim crossing(a, b, spot) + crossing(b, a, spot) == 0
}

proof fn triangle_never_subtracts(a: Point, b: Point, c: Point, spot: Spot) {
  require exact_turn(a, b, c) >= 0
  claim crossing(a, b, spot) + crossing(b, c, spot) + crossing(c, a, spot) >= 0

  spec ab = side(a, b, spot)
  spec bc = side(b, c, spot)
  spec ca = side(c, a, spot)
  prove ab + bc + ca == exact_turn(a, b, c) * spot.scale * spot.scale
  prove ab + bc + ca >= 0
  prove right_of(a, spot) * bc + right_of(b, spot) * ca + right_of(c, spot) * ab == 0
}

// The first `count` edges of a convex ring, closed by a diagonal, are a fan of triangles.
proof fn part_of_fan_never_subtracts(ring: [Point], count: Int, spot: Spot) {
  require has_no_dent(ring), 0 <= count < ring.size
  claim winding(ring_edges(ring)[..count], spot) + crossing(ring[count], ring[0], spot) >= 0

  if count > 0 {
    part_of_fan_never_subtracts(ring, count - 1, spot)
    prove ring_edges(ring)[count - 1] == Edge { from: ring[count - 1], to: ring[count] }
    prove exact_turn(ring[count - 1], ring[count], ring[0]) >= 0
    triangle_never_subtracts(ring[0], ring[count - 1], ring[count], spot)
    opposite_edges_cancel(ring[0], ring[count - 1], spot)
  }
}

pub proof fn fan_never_subtracts(ring: [Point], spot: Spot) {
  require has_no_dent(ring), ring.size > 0
  claim winding(ring_edges(ring), spot) >= 0

  part_of_fan_never_subtracts(ring, ring.size - 1, spot)
}

pub spec fn all_reversed(edges: [Edge]) -> [Edge] { edges.map(edge => edge.reversed()) }

pub proof fn reversing_negates(edges: [Edge], spot: Spot) {
  claim winding(all_reversed(edges), spot) == -winding(edges, spot)

  if edges.last() is some(last) { reversing_negates(edges[..edges.size - 1], spot) }
}

// True if each edge has a partner that runs the other way.
pub spec fn pair_off(edges: [Edge]) -> Bool {
  is_permutation(
    edges.filter(edge => edge.from < edge.to),
    all_reversed(edges.filter(edge => edge.to < edge.from)),
  )
}

pub proof fn pairs_cancel(edges: [Edge], spot: Spot) {
  require pair_off(edges)
  claim winding(edges, spot) == 0

  spec rightward = edges.filter(edge => edge.from < edge.to)
  spec leftward = edges.filter(edge => edge.to < edge.from)
  directions_add_up(edges, spot)
  reversing_negates(leftward, spot)
  prove winding(rightward, spot) == winding(all_reversed(leftward), spot)
}

proof fn directions_add_up(edges: [Edge], spot: Spot) {
  claim winding(edges, spot)
    == winding(edges.filter(edge => edge.from < edge.to), spot)
      + winding(edges.filter(edge => edge.to < edge.from), spot)

  if edges.size > 0 { directions_add_up(edges[..edges.size - 1], spot) }
}

pub spec fn all_edges(pieces: [Piece]) -> [Edge] {
  pieces.flat_map(piece => ring_edges(piece.corners))
}

pub proof fn laps_add_up(pieces: [Piece], spot: Spot) {
  require every piece in pieces { ring_area(piece.corners) > 0 }
  claim winding(all_edges(pieces), spot) == pieces.sum(piece => laps(piece.corners, spot))

  if pieces.size > 0 { laps_add_up(pieces[..pieces.size - 1], spot) }
}

proof fn points_on_an_edge_line_up(edge: Edge, p: Point, q: Point) {
  require is_on(p, edge), is_on(q, edge)
  claim exact_turn(edge.from, p, q) == 0

  spec a = edge.from
  spec b = edge.to
  prove exact_turn(a, p, q) * (b.x - a.x)
    == exact_turn(a, b, q) * (p.x - a.x) - exact_turn(a, b, p) * (q.x - a.x)
  prove exact_turn(a, p, q) * (b.y - a.y)
    == exact_turn(a, b, q) * (p.y - a.y) - exact_turn(a, b, p) * (q.y - a.y)
}

// A triangle that's flat never subtracts in either direction, so it's nothing.
proof fn flat_triangle_is_empty(a: Point, b: Point, c: Point, spot: Spot) {
  require exact_turn(a, b, c) == 0
  claim crossing(a, b, spot) + crossing(b, c, spot) == crossing(a, c, spot)

  triangle_never_subtracts(a, b, c, spot)
  triangle_never_subtracts(a, c, b, spot)
  opposite_edges_cancel(a, b, spot)
  opposite_edges_cancel(b, c, spot)
  opposite_edges_cancel(a, c, spot)
}

pub proof fn last_step(path: [Point], spot: Spot) {
  require path.size > 1
  claim winding(path_edges(path), spot)
    == winding(path_edges(path[..path.size - 1]), spot)
      + crossing(path[path.size - 2], path[path.size - 1], spot)

  prove path_edges(path)
    == path_edges(path[..path.size - 1])
      + [Edge { from: path[path.size - 2], to: path[path.size - 1] }]
}

pub proof fn splitting_changes_nothing(edge: Edge, path: [Point], spot: Spot) {
  require path.size > 0, path[0] == edge.from, every point in path { is_on(point, edge) }
  claim winding(path_edges(path), spot) == crossing(edge.from, path[path.size - 1], spot)

  if path.size > 1 {
    splitting_changes_nothing(edge, path[..path.size - 1], spot)
    last_step(path, spot)
    points_on_an_edge_line_up(edge, path[path.size - 2], path[path.size - 1])
    flat_triangle_is_empty(edge.from, path[path.size - 2], path[path.size - 1], spot)
  }
}

spec fn pieces_before(pieces: [Piece], number: Int) -> [Piece] {
  pieces.filter(piece => 0 <= piece.polygon < number)
}

proof fn one_more_polygon(pieces: [Piece], number: Int, of_piece: fn(Piece) -> Int) {
  require number >= 0
  claim pieces_before(pieces, number + 1).sum(of_piece)
    == pieces_before(pieces, number).sum(of_piece) + pieces_from(pieces, number).sum(of_piece)

  if pieces.size > 0 {
    one_more_polygon(pieces[..pieces.size - 1], number, of_piece)
  }
}

// A total over the pieces can be added up a polygon at a time.
proof fn sum_by_polygon(
  pieces: [Piece],
  polygons: [Polygon],
  of_piece: fn(Piece) -> Int,
  of_polygon: fn(Polygon) -> Int,
) {
  require every number, polygon in polygons {
    pieces_from(pieces, number).sum(of_piece) == of_polygon(polygon)
  }

  claim polygons.sum(of_polygon) == pieces_before(pieces, polygons.size).sum(of_piece)

  if polygons.size > 0 {
    sum_by_polygon(pieces, polygons[..polygons.size - 1], of_piece, of_polygon)
    one_more_polygon(pieces, polygons.size - 1, of_piece)
  }
}

pub proof fn areas_add_up(pieces: [Piece], polygons: [Polygon]) {
  require every piece in pieces { 0 <= piece.polygon < polygons.size }
  require every number, polygon in polygons {
    pieces_from(pieces, number).sum(piece => ring_area(piece.corners)) == polygon_area(polygon)
  }

  claim pieces.sum(piece => ring_area(piece.corners))
    == polygons.sum(polygon => polygon_area(polygon))

  sum_by_polygon(
    pieces,
    polygons,
    piece => ring_area(piece.corners),
    polygon => polygon_area(polygon),
  )
}
