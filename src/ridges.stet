// Cuts an area into triangles with no search for ears, so its shape hardly affects the time.
//
// A sweep bridges it into ridges. A ridge is a ring that runs from its leftmost corner to its
// rightmost in a single edge, and back without ever turning around, or the same upside down.
// Apart from those two ends, each of its corners that turns left is an ear.
import ./bridges { Region, bridge_from }
import ./ears
import ./geometry { Bounds, Edge, Point, Triangle }
import ./loops
import ./sweep { Span, Stop }

// Each stretch of the inside that reaches a corner from the left gets a bridge to its latest
// corner, unless its floor or its ceiling joins the two already.
fn bridges_for(edges: [Edge]) -> List<Edge> {
  var found = List<Edge>()
  sweep.across(edges, :nowhere, stop => {
    Stop { corner, arriving, below, .. } = stop
    for at in 0..=arriving.size {
      floor: Span? = if at == 0 { below } else { arriving[at - 1] }
      bridge = bridge_from(corner, floor) else continue
      is_joined = arriving.get(at - 1)?.left == bridge.to or arriving.get(at)?.left == bridge.to
      if not is_joined { found.push(bridge) }
    }
  })

  found
}

// True if the middle corner is a ridge's leftmost or its rightmost, since a ridge turns around only
// at those two.
fn is_at_an_end(triangle: Triangle) -> Bool {
  arrives_rightward = triangle.a < triangle.b
  leaves_rightward = triangle.b < triangle.c
  arrives_rightward != leaves_rightward
}

fn triangulate_ridge(ridge: [Point]) -> List<Triangle> {
  ears.clip(ridge, triangle => if is_at_an_end(triangle) { :skip } else { :clip }).triangles
}

fn triangulate_from_left(take edges: List<Edge>) -> List<Triangle> {
  region = Region { bridges: bridges_for(edges), edges }
  loops.loops_of(region).flat_map(ridge => triangulate_ridge(ridge))
}

fn turned_right(point: Point) -> Point { Point { x: point.y, y: -point.x } }
fn turned_left(point: Point) -> Point { Point { x: -point.y, y: point.x } }

// The edges have the area on their left, and meet only at their ends. A bridge that's among them
// both ways is dropped, since it may be a long one.
pub fn triangulate(given: [Edge]) -> List<Triangle> {
  bounds = Bounds.around(given.map(edge => edge.from)) else return []
  all = Set.of(given)
  edges = given.filter(edge => not all.has(edge.reversed()))
  if bounds.width() >= bounds.height() { return triangulate_from_left(edges) }

  // Bridges run across the sweep, and long ones take many flips to undo.
  lying = edges.map(edge => Edge { from: turned_right(edge.from), to: turned_right(edge.to) })
  triangulate_from_left(lying).map(triangle => Triangle {
    a: turned_left(triangle.a),
    b: turned_left(triangle.b),
    c: turned_left(triangle.c),
  })
}
