// Finds a bridge for each hole while a line sweeps across the edges.
import graph { UnionFind }
import ./geometry { Edge, Point }
import ./sweep { Span, Stop }

// One polygon's boundary, with its inside on the left. An edge is split wherever a corner touches
// it, so edges meet only at their ends. The bridges cross the inside, and link every hole to the
// outline, perhaps by way of other holes.
pub data Region { edges: List<Edge> = [], bridges: List<Edge> = [] }

// Nothing stands between a corner and the latest one above the same floor, so that's a safe bridge.
pub fn bridge_from(corner: Point, below: Span?) -> Edge? {
  floor = try below
  if floor.is_floor { Edge { from: corner, to: floor.latest } } else { none }
}

// A corner that no edge reaches from the left, known by an edge that leaves it. It has a bridge if
// a polygon's inside is on its left.
data Tip { source: Int, bridge: Edge? }

pub type BridgeFinder {
  tips: List<Tip>,
  touching: UnionFind,  // groups of edges that are linked without a bridge
}

pub fn BridgeFinder.new() -> BridgeFinder { BridgeFinder { tips: [], touching: UnionFind() } }

pub fn BridgeFinder.visit(edit self, stop: Stop) {
  first = stop.arriving.first() else stop.leaving[0]
  for span in stop.arriving { _ = @touching.union(first.source, span.source) }
  for span in stop.leaving { _ = @touching.union(first.source, span.source) }
  if stop.arriving.is_empty() {
    @tips.push(Tip { source: first.source, bridge: bridge_from(stop.corner, stop.below) })
  }
}

// Returns each bridge, after the position of an edge that it starts from. A group of edges needs
// only the bridge of its leftmost tip.
pub fn BridgeFinder.finish(take self) -> List<(Int, Edge)> {
  var found = List<(Int, Edge)>(), linked = Set<Int>()
  for tip in @tips {
    is_leftmost = linked.add(@touching.find(tip.source))
    if is_leftmost and tip.bridge is some(bridge) { found.push((tip.source, bridge)) }
  }

  found
}

// Finds the bridges for one polygon's edges, which have no flaw and meet only at their ends.
pub fn region_within(take edges: List<Edge>) -> Region {
  var finder = BridgeFinder()
  sweep.across(edges, :nowhere, stop => finder.visit(stop))
  Region { edges, bridges: finder.finish().map(((_, bridge)) => bridge) }
}
