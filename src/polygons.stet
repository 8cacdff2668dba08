// The shapes that a user gives, and what can be wrong with them.
import ./geometry { Edge, Point, double_area, edges_of }

// Each ring may run in either direction.
pub data Polygon { outline: List<Point>, holes: List<List<Point>> = [] }

// Names a polygon's outline or one of its holes, by their positions in the input.
pub data RingName { polygon: Int, hole: Int? }

pub RingName is Shown {
  fn text(self) -> Text {
    match @hole {
      some(hole) => "polygons[{@polygon}].holes[{hole}]"
      none => "polygons[{@polygon}].outline"
    }
  }
}

pub type Flaw =
  | too_few_corners(RingName)
  | crossing(RingName, RingName, near: Point)
  | edges_overlap(RingName, RingName, from: Point)
  | stray_hole(polygon: Int, at: Point)
  | polygons_overlap(Int, Int, at: Point)

pub fn Flaw.message(self) -> Text {
  match self {
    :too_few_corners(ring) => "{ring} needs at least 3 corners"
    :crossing(one, other, near) => "{one} crosses {name_beside(one, other)} near {near}"
    :edges_overlap(one, other, from) => "{one} runs along {name_beside(one, other)} from {from}"
    :stray_hole(polygon, at) =>
      "a hole of polygons[{polygon}] is outside its outline or inside another hole, at {at}"
    :polygons_overlap(one, other, at) => "polygons[{one}] overlaps polygons[{other}] at {at}"
  }
}

fn name_beside(one: RingName, other: RingName) -> Text {
  if one == other { "itself" } else { "{other}" }
}

// A ring with no corner repeated twice in a row, and with its polygon's inside on its left. So an
// outline runs counterclockwise, and a hole runs clockwise.
pub data Ring { name: RingName, corners: List<Point> }

fn Ring.new(name: RingName, given: [Point]) -> Ring {
  var corners = copy given
  corners.dedup()
  if corners.first() == corners.last() { _ = corners.pop() }
  if corners.size < 3 { fail Flaw.too_few_corners(name) }

  is_counterclockwise = double_area(edges_of(corners)) > 0
  if is_counterclockwise != (name.hole is none) { corners.reverse() }
  Ring { name, corners }
}

pub fn rings_of(polygons: [Polygon]) -> List<Ring> {
  var rings = List<Ring>()
  for at, polygon in polygons {
    rings.push(Ring(RingName { polygon: at, hole: none }, polygon.outline))
    for hole, corners in polygon.holes { rings.push(Ring(RingName { polygon: at, hole }, corners)) }
  }

  rings
}

// Edges with a polygon's inside on their left. `rings` has the ring that each of them is from.
pub data Boundary { edges: List<Edge> = [], rings: List<RingName> = [] }

// Lists the rings' edges in order.
pub fn Boundary.new(rings: [Ring]) -> Boundary {
  var boundary = Boundary {}
  for ring in rings { boundary.add_ring(ring) }
  boundary
}

pub fn Boundary.add_ring(edit self, ring: Ring) {
  @edges.append(edges_of(ring.corners))
  @rings.grow_by(ring.corners.size, ring.name)
}

pub fn Boundary.add(edit self, edge: Edge, ring: RingName) {
  @edges.push(edge)
  @rings.push(ring)
}
