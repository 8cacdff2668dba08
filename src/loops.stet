// Joins a region's edges and bridges into rings that have no holes, which ears can be clipped from.
import ./bridges { Region }
import ./geometry { Edge, Point, turn }

// Orders edges by where they start, and then counterclockwise, ending with straight down.
fn comes_first(one: Edge, other: Edge) -> Bool {
  if one.from != other.from { return one.from < other.from }
  heads_right = one.from < one.to
  if heads_right != (other.from < other.to) { return heads_right }
  turn(one.from, one.to, other.to) > 0
}

// Returns the position of the edge that takes the sharpest left turn, and so follows the same
// stretch of the inside. That's the first one clockwise from the way back.
fn next_after(edge: Edge, sorted_edges: [Edge]) -> Int {
  way_back = sorted_edges.partition_point(other => comes_first(other, edge.reversed()))
  if sorted_edges.get(way_back - 1)?.from == edge.to { return way_back - 1 }
  sorted_edges.partition_point(other => other.from <= edge.to) - 1
}

// Each bridge is walked once in each direction. There's just one loop, unless rings that touch
// have pinched the inside into separate parts.
pub fn loops_of(region: Region) -> List<List<Point>> {
  var edges = region.edges + region.bridges + region.bridges.map(bridge => bridge.reversed())
  edges.sort_with(comes_first)

  var loops = List<List<Point>>(), is_walked = List.filled(edges.size, false)
  for first in 0..edges.size {
    var corners = List<Point>(), at = first
    while not is_walked[at] {
      is_walked[at] = true
      corners.push(edges[at].from)
      at = next_after(edges[at], edges)
    }

    if not corners.is_empty() { loops.push(corners) }
  }

  loops
}
