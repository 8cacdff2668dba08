// Finds the straight corners that can be left out, and joins the edges on either side of each.
import ./bridges { Region }
import ./geometry { Edge, Point, turn }

// One or more of a region's edges in a line, as a single edge, and the corners between them in
// order.
pub data Run { edge: Edge, left_out: List<Point> = [] }

// Returns the edge that arrives and the edge that leaves, for each of the region's straight
// corners. A region never doubles back, so two edges in a line go straight on.
fn straight_corners(region: Region) -> List<(Edge, Edge)> {
  leaving = region.edges.group_by(edge => edge.from)
  region.edges.filter_map(edge => {
    [next] = leaving[edge.to] else return none
    if turn(edge.from, edge.to, next.to) == 0 { (edge, next) } else { none }
  })
}

// Returns the next edge for each that's to be joined to it. A border has to be split alike on both
// sides, so a corner at one is left out only if it's straight for the neighbor too.
fn joins_of(regions: [Region]) -> Map<Edge, Edge> {
  edges = Set.of(regions.flat_map(region => region.edges))
  straight = Map.of_pairs(regions.flat_map(straight_corners))
  var joins = Map<Edge, Edge>()
  for edge, next in straight {
    is_at_border = edges.has(edge.reversed()) or edges.has(next.reversed())
    if not is_at_border or straight.has(next.reversed()) { joins[edge] = next }
  }

  joins
}

fn run_from(first: Edge, joins: Map<Edge, Edge>) -> Run {
  var last = first, left_out = List<Point>()
  while joins.get(last) is some(next) {
    left_out.push(next.from)
    last = next
  }

  Run { edge: Edge { from: first.from, to: last.to }, left_out }
}

// Returns each region's runs. Each of its edges is in just one of them.
pub fn runs_of(regions: [Region]) -> List<List<Run>> {
  joins = joins_of(regions)
  followers = Set.of(joins.values())
  regions.map(region => {
    region.edges.filter(edge => not followers.has(edge)).map(first => run_from(first, joins))
  })
}
