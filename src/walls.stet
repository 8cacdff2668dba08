// The edges of the given polygons, as the final check reads them. It takes hints from the survey,
// but what's claimed here is true whatever those say.
import ./coverage
import ./geometry { Edge, Point, double_area, edges_of, path_edges, ring_edges, steps_of, turn }
import ./hints { Facing, Hints }
import ./pairing { pair_off }
import ./polygons { Polygon }
import ./rules { depth, follows_walls, is_on, is_wall, is_walled, laps, polygon_edges, ring_area }
import ./spots { Spot, crossing, winding }

pub fn area_of(ring: [Point]) -> i128 {
  claim result == ring_area(ring)

  double_area(edges_of(ring))
}

spec fn has_either_way(edges: [Edge], edge: Edge) -> Bool {
  edges.has(edge) or edges.has(edge.reversed())
}

fn turned(ring: [Point], counterclockwise: Bool) -> List<Edge> {
  claim every edge in result { has_either_way(ring_edges(ring), edge) }
  claim every spot: Spot {
    winding(result, spot) == if counterclockwise { laps(ring, spot) } else { -laps(ring, spot) }
  } by {
    coverage.reversing_negates(ring_edges(ring), spot)
  }

  edges = edges_of(ring)
  if (area_of(ring) > 0) == counterclockwise { edges } else { edges.map(edge => edge.reversed()) }
}

// Returns the edges of the outline and the holes, with the polygon's inside on their left.
fn given_edges(polygon: Polygon) -> List<Edge> {
  claim every edge in result { has_either_way(polygon_edges(polygon), edge) }
  claim every spot: Spot { winding(result, spot) == depth(polygon, spot) }

  var edges = turned(polygon.outline, counterclockwise: true)
  for at, hole in polygon.holes {
    invariant every spot: Spot {
      winding(edges, spot)
        == laps(polygon.outline, spot) - polygon.holes[..at].sum(done => laps(done, spot))
    }

    edges.extend(turned(hole, counterclockwise: false))
  }

  edges
}

fn touches(corner: Point, edge: Edge) -> Bool {
  claim result == is_on(corner, edge)

  turn(edge.from, edge.to, corner) == 0
    and min(edge.from, edge.to) <= corner <= max(edge.from, edge.to)
}

spec fn path_along(edge: Edge, corners: [Point]) -> [Point] {
  [edge.from] + corners.filter(corner => is_on(corner, edge)) + [edge.to]
}

fn split(edge: Edge, corners: [Point]) -> List<Edge> {
  claim result == path_edges(path_along(edge, corners))
  claim every part in result { is_on(part.from, edge) and is_on(part.to, edge) }
  claim every spot: Spot { winding(result, spot) == crossing(edge.from, edge.to, spot) }

  path = [edge.from] + corners.filter(corner => touches(corner, edge)) + [edge.to]
  prove every spot: Spot {
    winding(path_edges(path), spot) == crossing(edge.from, edge.to, spot)
  } by {
    coverage.splitting_changes_nothing(edge, path, spot)
  }

  steps_of(path)
}

spec fn is_part(part: Edge, edge: Edge) -> Bool { is_on(part.from, edge) and is_on(part.to, edge) }

spec fn is_part_of_any(part: Edge, edges: [Edge]) -> Bool {
  any edge in edges { is_part(part, edge) }
}

proof fn parts_are_walls(part: Edge, walls: [Edge], polygon: Polygon) {
  require is_part_of_any(part, walls), every wall in walls { is_wall(wall, polygon) }
  claim is_wall(part, polygon)

  prove every wall in walls {
    every given in polygon_edges(polygon) {
      if is_part(part, wall) and is_part(wall, given) { is_part(part, given) }
    }
  } by {
    // The same goes for both ends.
    coverage.on_part_is_on_whole(part.from, wall, given)
    coverage.on_part_is_on_whole(part.to, wall, given)
  }
}

// Splits the edges wherever a corner touches one.
fn split_all(edges: [Edge], facing: Facing) -> List<Edge> {
  claim every part in result { is_part_of_any(part, edges) }
  claim every spot: Spot { winding(result, spot) == winding(edges, spot) }

  var parts = List<Edge>()
  for at, edge in edges {
    invariant every spot: Spot { winding(parts, spot) == winding(edges[..at], spot) }

    match facing.get(edge) {
      some(corners) => parts.extend(split(edge, corners))
      none => parts.push(edge)
    }
  }

  parts
}

// Leaves out the edges that cancel each other, or else none, if one is there twice.
fn without_pairs(edges: [Edge]) -> List<Edge> {
  claim every edge in result { edges.has(edge) }
  claim every spot: Spot { winding(result, spot) == winding(edges, spot) }

  all = Set.of(edges)
  var paired = List<Edge>(), single = List<Edge>()
  for at, edge in edges {
    invariant every spot: Spot {
      winding(paired, spot) + winding(single, spot) == winding(edges[..at], spot)
    }

    if all.has(edge.reversed()) { paired.push(edge) } else { single.push(edge) }
  }

  if pair_off(paired) { single } else { copy edges }
}

// Returns the given edges, less any stretch of a map where the polygon's rings run along each
// other.
pub fn trimmed_edges(polygon: Polygon, number: Int, hints: Hints) -> List<Edge> {
  claim every edge in result { is_wall(edge, polygon) }
  claim every spot: Spot { winding(result, spot) == depth(polygon, spot) }

  edges = given_edges(polygon)
  facing = hints.trims.get(number) else return edges
  parts = split_all(edges, facing)
  prove every part in parts { is_wall(part, polygon) } by { parts_are_walls(part, edges, polygon) }
  without_pairs(parts)
}

// Returns the same, split wherever a corner touches one.
fn walls_of(polygon: Polygon, number: Int, hints: Hints) -> List<Edge> {
  claim every wall in result { is_wall(wall, polygon) }
  claim every spot: Spot { winding(result, spot) == depth(polygon, spot) }

  edges = trimmed_edges(polygon, number, hints)
  walls = split_all(edges, hints.facing)
  prove every wall in walls { is_wall(wall, polygon) } by { parts_are_walls(wall, edges, polygon) }
  walls
}

// Returns the same, joined into the polygon's runs if straight corners are left out. It's none
// unless those runs are made of just its walls.
pub fn joined_walls(
  polygon: Polygon,
  number: Int,
  hints: Hints,
  drops_straight: Bool,
) -> List<Edge>? {
  claim if result is some(edges) {
    every edge in edges { is_walled(edge, polygon, drops_straight) }
  }

  claim if result is some(edges) {
    every spot: Spot { winding(edges, spot) == depth(polygon, spot) }
  }

  walls = walls_of(polygon, number, hints)
  if not drops_straight { return walls }

  var joined = List<Edge>(), parts = List<Edge>()
  for run in hints.runs[number] {
    invariant every spot: Spot { winding(joined, spot) == winding(parts, spot) }
    invariant if every part in parts { is_wall(part, polygon) } {
      every edge in joined { is_walled(edge, polygon, drops_straight: true) }
    }

    joined.push(run.edge)
    parts.extend(split(run.edge, run.left_out))
    prove if every part in parts { is_wall(part, polygon) } {
      follows_walls(path_along(run.edge, run.left_out), run.edge, polygon)
    }
  }

  // A repeated corner makes a wall of no length, which no run has.
  var proper = walls.filter(wall => wall.from != wall.to)
  parts.sort()
  proper.sort()
  if parts != proper { return none }

  prove every part in parts { is_wall(part, polygon) }
  prove every spot: Spot { winding(parts, spot) == winding(walls, spot) } by {
    points_add_nothing(walls, spot)
    prove winding(parts, spot) == winding(proper, spot)
  }

  joined
}

proof fn points_add_nothing(edges: [Edge], spot: Spot) {
  claim winding(edges.filter(edge => edge.from != edge.to), spot) == winding(edges, spot)

  if edges.size > 0 { points_add_nothing(edges[..edges.size - 1], spot) }
}
