// Takes polygons through each stage:
// 1. `survey` refuses their flaws and bridges their holes, and may then drop straight corners.
// 2. `loops` joins each polygon's edges and bridges into rings with no holes.
// 3. `ears` clips triangles off those rings, for as long as that's quick.
// 4. `ridges` cuts whatever is left into triangles too.
// 5. `mesh` flips poor diagonals to better ones.
// 6. `merge` removes diagonals to make convex pieces.
// 7. `check` tests the pieces against the given polygons.
import ./bridges { Region }
import ./check
import ./coverage
import ./ears { Patience }
import ./geometry { Edge, Triangle, ring_edges }
import ./loops
import ./merge { CornerLimit }
import ./mesh { Mesh }
import ./pieces { Piece, has_edge, pieces_from }
import ./polygons { Flaw, Polygon }
import ./ridges
import ./rules {
  covers, depth, has_no_dent, is_original, is_walled, match_if_they_touch, polygon_area, ring_area,
}
import ./spots { Spot }
import ./survey { Survey }

fn survey_of(polygons: [Polygon], is_map: Bool) -> Survey {
  if is_map { survey.of_map(polygons) } else { survey.of_polygons(polygons) }
}

// Clipping the shortest ears first follows curves and long walls best, and leaves least to flip.
// Once the search for them gets slow, ridges take over.
fn mesh_of(region: Region, patience: Patience) -> Mesh {
  var triangles = List<Triangle>(), rest = List<Edge>()
  for ring in loops.loops_of(region) {
    clipped = ears.clip_while_quick(ring, patience)
    triangles.append(take clipped.triangles)
    rest.append(take clipped.rest)
  }

  triangles.append(ridges.triangulate(rest))
  var mesh = Mesh(triangles)

  // Rounder triangles merge into fewer pieces, which makes up for the ears that weren't clipped.
  mesh.flip_diagonals(if rest.is_empty() { :shorter } else { :rounder })
  mesh
}

fn pieces_of(
  regions: [Region],
  limit: CornerLimit,
  patience: Patience = ears.usual_patience,
) -> List<Piece> {
  var pieces = List<Piece>()
  for polygon, region in regions {
    for corners in take merge.into_convex_pieces(mesh_of(region, patience), limit) {
      pieces.push(Piece { corners, polygon })
    }
  }

  for edit piece in pieces {
    leftmost = piece.corners.find_min_by(corner => corner) else panic("a piece has corners")
    piece.corners.rotate_left(leftmost)
  }

  pieces.sort_by(piece => (piece.polygon, piece.corners[0], piece.corners[1]))
  pieces
}

// Fails with a Flaw if the polygons can't be cut. Only in a map may edges run along each other.
pub fn cut(
  polygons: [Polygon],
  limit: CornerLimit,
  is_map: Bool = false,
  drops_straight: Bool = false,
) -> List<Piece> {
  // It refuses just what the survey does, for the same flaw, with or without straight corners.
  claim if survey_of(polygons, is_map) fails Flaw(flaw) { fails flaw } else { succeeds }

  // Each piece names one of the given polygons.
  claim if succeeds {
    every piece in result { 0 <= piece.polygon < polygons.size }
  }

  // No two pieces overlap, even if they're from different polygons.
  claim if succeeds {
    every spot: Spot { result.count(piece => covers(piece.corners, spot)) <= 1 }
  }

  // One of a polygon's pieces covers each spot that's inside its outline and outside its holes, and
  // none of them covers any other.
  claim if succeeds {
    every number, polygon in polygons {
      every spot: Spot {
        pieces_from(result, number).count(piece => covers(piece.corners, spot))
          == depth(polygon, spot)
      }
    }
  }

  // Each edge of a piece is a wall of its polygon, or else a whole edge of a neighbor too, so
  // `shared_edges` lists every edge that isn't a wall. Walls in a line are joined only on request.
  claim if succeeds {
    every piece in result {
      every edge in ring_edges(piece.corners) {
        is_walled(edge, polygons[piece.polygon], drops_straight)
          or any other in result { has_edge(other, edge.reversed()) }
      }
    }
  }

  // Wherever two of a map's pieces touch along a line, that's a whole edge of both, so
  // `shared_edges` lists it.
  claim if succeeds and is_map {
    every one in coverage.all_edges(result) {
      every other in coverage.all_edges(result) { match_if_they_touch(one, other) }
    }
  }

  // No piece has a dent.
  claim if succeeds {
    every piece in result { has_no_dent(piece.corners) }
  }

  // No piece is flat or over the limit.
  claim if succeeds {
    every piece in result {
      3 <= piece.corners.size <= limit and ring_area(piece.corners) > 0
    }
  }

  // Every corner is one of the given ones.
  claim if succeeds {
    every piece in result {
      every corner in piece.corners { is_original(corner, polygons) }
    }
  }

  // The areas add up exactly to the original's, for each polygon and in all.
  claim if succeeds {
    every number, polygon in polygons {
      pieces_from(result, number).sum(piece => ring_area(piece.corners)) == polygon_area(polygon)
    }
  }

  claim if succeeds {
    result.sum(piece => ring_area(piece.corners)) == polygons.sum(polygon => polygon_area(polygon))
  }

  var surveyed = survey_of(polygons, is_map)

  // This comes after the survey, so that it can't change what's refused.
  if drops_straight { surveyed.drop_straight_corners() }

  pieces = pieces_of(surveyed.regions, limit)
  if not check.is_right(pieces, polygons, surveyed.hints, limit, is_map, drops_straight) {
    panic("the pieces failed their final check, which is a bug in this program")
  }

  prove every spot: Spot { coverage.is_covered_rightly(pieces, polygons, spot) } by {
    coverage.laps_become_counts(pieces, polygons, spot)
  }

  prove every piece in pieces {
    every edge in ring_edges(piece.corners) {
      is_walled(edge, polygons[piece.polygon], drops_straight)
        or any other in pieces { has_edge(other, edge.reversed()) }
    }
  } by {
    check.wall_or_neighbor(pieces, polygons[piece.polygon], piece, edge, drops_straight)
  }

  proof coverage.areas_add_up(pieces, polygons)
  pieces
}

// Each polygon's pieces cover just the same spots, with or without their straight corners.
pub proof fn the_shape_is_the_same(polygons: [Polygon], limit: CornerLimit, is_map: Bool) {
  claim if cut(polygons, limit, is_map, drops_straight: false) returns usual
      and cut(polygons, limit, is_map, drops_straight: true) returns straightened {
    every number in 0..polygons.size {
      every spot: Spot {
        pieces_from(straightened, number).count(piece => covers(piece.corners, spot))
          == pieces_from(usual, number).count(piece => covers(piece.corners, spot))
      }
    }
  }
}
