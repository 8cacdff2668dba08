// What the rules in NOTES.md mean, in terms of the given polygons. Nothing here runs, and nothing
// here calls the code that it judges.
import ./geometry { Edge, Point, exact_turn, path_edges, ring_edges }
import ./polygons { Polygon }
import ./spots { Spot, winding }

// Twice the ring's area, by the shoelace formula. It's negative if the ring runs clockwise.
pub spec fn ring_area(ring: [Point]) -> Int {
  ring_edges(ring).sum(edge => edge.from.x * edge.to.y - edge.to.x * edge.from.y)
}

// Twice the area of the outline, less that of the holes.
pub spec fn polygon_area(polygon: Polygon) -> Int {
  ring_area(polygon.outline).abs() - polygon.holes.sum(hole => ring_area(hole).abs())
}

// True if no corner is on the outer side of any edge's line.
pub spec fn has_no_dent(ring: [Point]) -> Bool {
  every edge in ring_edges(ring) {
    every corner in ring { exact_turn(edge.from, edge.to, corner) >= 0 }
  }
}

pub spec fn is_original(corner: Point, polygons: [Polygon]) -> Bool {
  any polygon in polygons {
    polygon.outline.has(corner) or any hole in polygon.holes { hole.has(corner) }
  }
}

// How often the ring goes around the spot, in whichever direction it runs. Unless the ring crosses
// itself, that's 1 inside it and 0 outside.
pub spec fn laps(ring: [Point], spot: Spot) -> Int {
  turns = winding(ring_edges(ring), spot)
  if ring_area(ring) > 0 { turns } else { -turns }
}

pub spec fn covers(ring: [Point], spot: Spot) -> Bool { laps(ring, spot) != 0 }

// 1 if the spot is inside the outline and in no hole, and 0 if it's outside or in a hole.
pub spec fn depth(polygon: Polygon, spot: Spot) -> Int {
  laps(polygon.outline, spot) - polygon.holes.sum(hole => laps(hole, spot))
}

pub spec fn is_on(point: Point, edge: Edge) -> Bool {
  exact_turn(edge.from, edge.to, point) == 0
    and (edge.from <= point <= edge.to or edge.to <= point <= edge.from)
}

// True if the edges are on one line, and have more than a point in common.
spec fn touch_along_a_line(one: Edge, other: Edge) -> Bool {
  exact_turn(one.from, one.to, other.from) == 0
    and exact_turn(one.from, one.to, other.to) == 0
    and max(min(one.from, one.to), min(other.from, other.to))
      < min(max(one.from, one.to), max(other.from, other.to))
}

pub spec fn match_if_they_touch(one: Edge, other: Edge) -> Bool {
  not touch_along_a_line(one, other) or one == other or one == other.reversed()
}

pub spec fn polygon_edges(polygon: Polygon) -> [Edge] {
  ring_edges(polygon.outline) + polygon.holes.flat_map(hole => ring_edges(hole))
}

// True if the edge is all or part of an edge of the outline or a hole.
pub spec fn is_wall(edge: Edge, polygon: Polygon) -> Bool {
  any given in polygon_edges(polygon) { is_on(edge.from, given) and is_on(edge.to, given) }
}

// True if the path goes from one end of the edge to the other, and never leaves it or the walls.
pub spec fn follows_walls(path: [Point], edge: Edge, polygon: Polygon) -> Bool {
  path.first() == edge.from
    and path.last() == edge.to
    and every step in path_edges(path) { is_on(step.to, edge) and is_wall(step, polygon) }
}

// True if the edge is a wall, or several in a line if straight corners are left out.
pub spec fn is_walled(edge: Edge, polygon: Polygon, drops_straight: Bool) -> Bool {
  is_wall(edge, polygon)
    or (drops_straight and any path: List<Point> { follows_walls(path, edge, polygon) })
}

// Shows on examples that these definitions mean what they say.
pub proof fn a_triangle_goes_around_just_its_inside() {
  spec corners = [Point { x: 0, y: 0 }, Point { x: 1, y: 0 }, Point { x: 0, y: 1 }]
  claim winding(ring_edges(corners), Spot { x: 1, y: 1, scale: 3 }) == 1
  claim winding(ring_edges(corners), Spot { x: 2, y: 2, scale: 3 }) == 0
  claim winding(ring_edges(corners), Spot { x: -1, y: 1, scale: 3 }) == 0
}

pub proof fn a_hole_is_taken_out_whichever_way_the_rings_run() {
  spec outline = [Point { x: 0, y: 0 }, Point { x: 0, y: 9 }, Point { x: 9, y: 0 }]
  spec hole = [Point { x: 1, y: 1 }, Point { x: 4, y: 1 }, Point { x: 1, y: 4 }]
  spec polygon = Polygon { outline, holes: [hole] }
  claim polygon_area(polygon) == 81 - 9
  claim depth(polygon, Spot { x: 5, y: 2, scale: 1 }) == 1
  claim depth(polygon, Spot { x: 2, y: 2, scale: 1 }) == 0
  claim depth(polygon, Spot { x: 5, y: 5, scale: 1 }) == 0
}
