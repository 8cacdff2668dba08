// What the rules in NOTES.md mean, in terms of the given polygons. Nothing here runs, and nothing
// here calls the code that it judges.
import ./geometry { Point, exact_turn, ring_edges }
import ./polygons { Polygon }

// Twice the ring's area, by the shoelace formula. It's negative if the ring runs clockwise.
pub spec fn ring_area(ring: [Point]) -> Int {
  ring_edges(ring).sum(edge => edge.from.x * edge.to.y - edge.to.x * edge.from.y)
}

// Twice the area of the outline, less that of the holes.
pub spec fn polygon_area(polygon: Polygon) -> Int {
  ring_area(polygon.outline).abs() - polygon.holes.sum(hole => ring_area(hole).abs())
}

// True if no corner is on the outer side of any edge's line.
pub spec fn has_no_dent(ring: [Point]) -> Bool {
  every edge in ring_edges(ring) {
    every corner in ring { exact_turn(edge.from, edge.to, corner) >= 0 }
  }
}

pub spec fn is_original(corner: Point, polygons: [Polygon]) -> Bool {
  any polygon in polygons {
    polygon.outline.has(corner) or any hole in polygon.holes { hole.has(corner) }
  }
}
