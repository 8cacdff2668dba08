// The edges of the given polygons, as the final check reads them. It takes hints from the sweep,
// but what's claimed here is true whatever those say.
import ./coverage
import ./geometry { Edge, Point, double_area, edges_of, path_edges, ring_edges, steps_of, turn }
import ./polygons { Polygon }
import ./rules { depth, is_on, is_wall, laps, polygon_edges, ring_area }
import ./spots { Spot, crossing, winding }
import ./sweep { Outside }

pub fn area_of(ring: [Point]) -> i128 {
  claim result == ring_area(ring)

  double_area(edges_of(ring))
}

spec fn has_either_way(edges: [Edge], edge: Edge) -> Bool {
  edges.has(edge) or edges.has(edge.reversed())
}

fn turned(ring: [Point], counterclockwise: Bool) -> List<Edge> {
  claim every edge in result { has_either_way(ring_edges(ring), edge) }
  claim every spot: Spot {
    winding(result, spot) == if counterclockwise { laps(ring, spot) } else { -laps(ring, spot) }
  } by {
    coverage.reversing_negates(ring_edges(ring), spot)
  }

  edges = edges_of(ring)
  if (area_of(ring) > 0) == counterclockwise { edges } else { edges.map(edge => edge.reversed()) }
}

// Returns the edges of the outline and the holes, with the polygon's inside on their left.
pub fn given_edges(polygon: Polygon) -> List<Edge> {
  claim every edge in result { has_either_way(polygon_edges(polygon), edge) }
  claim every spot: Spot { winding(result, spot) == depth(polygon, spot) }

  var edges = turned(polygon.outline, counterclockwise: true)
  for at, hole in polygon.holes {
    invariant every spot: Spot {
      winding(edges, spot)
        == laps(polygon.outline, spot) - polygon.holes[..at].sum(done => laps(done, spot))
    }

    edges.extend(turned(hole, counterclockwise: false))
  }

  edges
}

fn touches(corner: Point, edge: Edge) -> Bool {
  claim result == is_on(corner, edge)

  turn(edge.from, edge.to, corner) == 0
    and min(edge.from, edge.to) <= corner <= max(edge.from, edge.to)
}

fn split(edge: Edge, corners: [Point]) -> List<Edge> {
  claim every part in result { is_on(part.from, edge) and is_on(part.to, edge) }
  claim every spot: Spot { winding(result, spot) == crossing(edge.from, edge.to, spot) }

  path = [edge.from] + corners.filter(corner => touches(corner, edge)) + [edge.to]
  prove every spot: Spot {
    winding(path_edges(path), spot) == crossing(edge.from, edge.to, spot)
  } by {
    coverage.splitting_changes_nothing(edge, path, spot)
  }

  steps_of(path)
}

proof fn parts_are_walls(part: Edge, edge: Edge, polygon: Polygon) {
  require has_either_way(polygon_edges(polygon), edge)
  require is_on(part.from, edge), is_on(part.to, edge)
  claim is_wall(part, polygon)
}

// Returns the given edges, split wherever a corner touches one.
pub fn walls_of(polygon: Polygon, outside: Outside) -> List<Edge> {
  claim every wall in result { is_wall(wall, polygon) }
  claim every spot: Spot { winding(result, spot) == depth(polygon, spot) }

  edges = given_edges(polygon)
  var walls = List<Edge>()
  for at, edge in edges {
    invariant every wall in walls { is_wall(wall, polygon) }
    invariant every spot: Spot { winding(walls, spot) == winding(edges[..at], spot) }

    prove every part: Edge {
      if is_on(part.from, edge) and is_on(part.to, edge) { is_wall(part, polygon) }
    } by {
      parts_are_walls(part, edge, polygon)
    }

    prove is_wall(edge, polygon) by { parts_are_walls(edge, edge, polygon) }
    match outside.facing.get(edge) {
      some(corners) => walls.extend(split(edge, corners))
      none => walls.push(edge)
    }
  }

  walls
}
