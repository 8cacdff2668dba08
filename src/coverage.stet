// What it means for pieces to cover a shape exactly, and the lemmas that the final check needs to
// prove it. Nothing here runs.
import ./geometry { Edge, Point, exact_turn, ring_edges }
import ./pieces { Piece }
import ./rules { has_no_dent }
import ./spots { Spot, above, side }

// 1 if the edge passes upward on the spot's right, -1 if it passes downward there, and otherwise 0.
spec fn crossing(a: Point, b: Point, spot: Spot) -> Int {
  if above(a, spot) <= 0 < above(b, spot) and side(a, b, spot) > 0 { return 1 }
  if above(b, spot) <= 0 < above(a, spot) and side(a, b, spot) < 0 { return -1 }
  0
}

// The winding number: 1 inside a counterclockwise ring, -1 inside a clockwise one, and 0 outside.
// A spot that's right on an edge counts as being just to its right, or else just above it.
pub spec fn winding(edges: [Edge], spot: Spot) -> Int {
  edges.sum(edge => crossing(edge.from, edge.to, spot))
}

proof fn opposite_edges_cancel(a: Point, b: Point, spot: Spot) {
  claim crossing(a, b, spot) + crossing(b, a, spot) == 0
}

proof fn triangle_never_subtracts(a: Point, b: Point, c: Point, spot: Spot) {
  require exact_turn(a, b, c) >= 0
  claim crossing(a, b, spot) + crossing(b, c, spot) + crossing(c, a, spot) >= 0

  spec ab = side(a, b, spot)
  spec bc = side(b, c, spot)
  spec ca = side(c, a, spot)
  prove ab + bc + ca == exact_turn(a, b, c) * spot.scale * spot.scale
  prove ab + bc + ca >= 0
  prove above(a, spot) * bc + above(b, spot) * ca + above(c, spot) * ab == 0
}

// The first `count` edges of a convex ring, closed by a diagonal, are a fan of triangles.
proof fn part_of_fan_never_subtracts(ring: [Point], count: Int, spot: Spot) {
  require has_no_dent(ring), 0 <= count < ring.size
  claim winding(ring_edges(ring)[..count], spot) + crossing(ring[count], ring[0], spot) >= 0

  if count > 0 {
    part_of_fan_never_subtracts(ring, count - 1, spot)
    prove ring_edges(ring)[count - 1] == Edge { from: ring[count - 1], to: ring[count] }
    prove exact_turn(ring[count - 1], ring[count], ring[0]) >= 0
    triangle_never_subtracts(ring[0], ring[count - 1], ring[count], spot)
    opposite_edges_cancel(ring[0], ring[count - 1], spot)
  }
}

pub proof fn fan_never_subtracts(ring: [Point], spot: Spot) {
  require has_no_dent(ring), ring.size > 0
  claim winding(ring_edges(ring), spot) >= 0

  part_of_fan_never_subtracts(ring, ring.size - 1, spot)
}

pub spec fn all_reversed(edges: [Edge]) -> [Edge] { edges.map(edge => edge.reversed()) }

proof fn reversing_negates(edges: [Edge], spot: Spot) {
  claim winding(all_reversed(edges), spot) == -winding(edges, spot)

  if edges.last() is some(last) { reversing_negates(edges[..edges.size - 1], spot) }
}

pub spec fn all_edges(pieces: [Piece]) -> [Edge] {
  pieces.flat_map(piece => ring_edges(piece.corners))
}

// True if the pieces' edges pair off in opposite directions, apart from just the boundary's.
pub spec fn edges_pair_off(pieces: [Piece], boundary: [Edge]) -> Bool {
  edges = all_edges(pieces) + all_reversed(boundary)
  is_permutation(edges, all_reversed(edges))
}

pub spec fn layers(piece: Piece, spot: Spot) -> Int { winding(ring_edges(piece.corners), spot) }

proof fn windings_add_up(pieces: [Piece], spot: Spot) {
  claim winding(all_edges(pieces), spot) == pieces.sum(piece => layers(piece, spot))

  if pieces.size > 0 { windings_add_up(pieces[..pieces.size - 1], spot) }
}

// Outside the boundary, where the depth is 0, no piece covers the spot. Inside, where it's 1,
// exactly one does.
pub spec fn is_covered_rightly(pieces: [Piece], boundary: [Edge], spot: Spot) -> Bool {
  depth = winding(boundary, spot)
  covering = pieces.count(piece => layers(piece, spot) != 0)
  covering <= depth and (covering == 0) == (depth == 0)
}

proof fn count_follows_sum(pieces: [Piece], spot: Spot) {
  require every piece in pieces { layers(piece, spot) >= 0 }
  claim pieces.count(piece => layers(piece, spot) != 0) <= pieces.sum(piece => layers(piece, spot))
  claim if pieces.count(piece => layers(piece, spot) != 0) == 0 {
    pieces.sum(piece => layers(piece, spot)) == 0
  }

  if pieces.size > 0 { count_follows_sum(pieces[..pieces.size - 1], spot) }
}

pub proof fn fans_that_pair_off_cover(pieces: [Piece], boundary: [Edge], spot: Spot) {
  require every piece in pieces { piece.corners.size > 0 and has_no_dent(piece.corners) }
  require edges_pair_off(pieces, boundary)
  claim is_covered_rightly(pieces, boundary, spot)

  spec edges = all_edges(pieces) + all_reversed(boundary)
  reversing_negates(edges, spot)

  // Reversing these edges negates their winding, but only reorders them.
  prove winding(edges, spot) == 0
  windings_add_up(pieces, spot)
  prove every piece in pieces { layers(piece, spot) >= 0 } by {
    fan_never_subtracts(piece.corners, spot)
  }

  count_follows_sum(pieces, spot)
}

// Shows on an example that these definitions mean what they say.
pub proof fn a_triangle_covers_just_its_inside() {
  spec corners = [Point { x: 0, y: 0 }, Point { x: 1, y: 0 }, Point { x: 0, y: 1 }]
  claim winding(ring_edges(corners), Spot { x: 1, y: 1, scale: 3 }) == 1
  claim winding(ring_edges(corners), Spot { x: 2, y: 2, scale: 3 }) == 0
  claim winding(ring_edges(corners), Spot { x: -1, y: 1, scale: 3 }) == 0
}
