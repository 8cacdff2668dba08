// Sweeps across the polygons to refuse their flaws, to bridge their holes, and to gather hints for
// the final check.
import ./bridges { BridgeFinder, Region }
import ./flaws { FlawFinder }
import ./hints { Facing, HintFinder, Hints }
import ./polygons { Boundary, Polygon, Ring, rings_of }
import ./straight
import ./sweep { Contact }

// There's a region for each polygon.
pub data Survey { regions: List<Region>, hints: Hints }

fn of_boundary(boundary: Boundary, contact: Contact, polygon_count: Size) -> Survey {
  var flaw_finder = FlawFinder(boundary, contact), hint_finder = HintFinder(boundary.edges)
  var bridge_finder = BridgeFinder(), regions = List.filled(polygon_count, Region {})
  sweep.across(boundary.edges, contact, stop => {
    flaw_finder.visit(stop)
    hint_finder.visit(stop)
    bridge_finder.visit(stop)
    for span in stop.arriving {
      regions[boundary.rings[span.source].polygon].edges.push(span.edge_until(stop.corner))
    }
  })

  flaw_finder.finish()
  for (source, bridge) in bridge_finder.finish() {
    regions[boundary.rings[source].polygon].bridges.push(bridge)
  }

  Survey { regions, hints: hint_finder.finish() }
}

// Fails with a Flaw if there is one. Rings may touch, but only at points.
pub fn of_polygons(polygons: [Polygon]) -> Survey {
  of_boundary(Boundary(rings_of(polygons)), :nowhere, polygons.size)
}

// Fails if the ring crosses itself or runs along itself. How it nests is judged with its polygon.
fn refuse_own_flaws(ring: Ring) {
  var boundary = Boundary {}
  boundary.add_ring(ring)
  var flaw_finder = FlawFinder(boundary, :nowhere)
  sweep.across(boundary.edges, :nowhere, stop => flaw_finder.visit(stop))
}

// Where two rings of one polygon run along each other, it has no area on either side. This adds the
// rest of its edges to `kept`, and returns the corners that face its whole edges.
fn trim(rings: [Ring], edit kept: Boundary) -> Facing {
  boundary = Boundary(rings)
  var flaw_finder = FlawFinder(boundary, :within_polygon), hint_finder = HintFinder(boundary.edges)
  var parts = Boundary {}
  sweep.across(boundary.edges, :within_polygon, stop => {
    flaw_finder.visit(stop)
    hint_finder.visit(stop)
    for span in stop.arriving {
      parts.add(span.edge_until(stop.corner), boundary.rings[span.source])
    }
  })

  flaw_finder.finish()
  all = Set.of(parts.edges)
  for at, edge in parts.edges {
    if not all.has(edge.reversed()) { kept.add(edge, parts.rings[at]) }
  }

  hint_finder.finish().facing
}

// Surveys a map, where different rings may also run along each other. It sweeps each ring,
// then each polygon, and then all that the holes have left. Each sweep relies on those before it.
pub fn of_map(polygons: [Polygon]) -> Survey {
  given = rings_of(polygons)
  for ring in given { refuse_own_flaws(ring) }

  var kept = Boundary {}, trims = Map<Int, Facing>()
  for rings in given.chunks_by(ring => ring.name.polygon) {
    if rings is [outline] {
      kept.add_ring(outline)
    } else {
      trims[rings[0].name.polygon] = trim(rings, edit kept)
    }
  }

  var whole = of_boundary(kept, :between_polygons, polygons.size)
  whole.hints.trims = trims
  whole
}

// Joins the edges at each straight corner. The bridges are found again, since one may have ended at
// a corner that's left out.
pub fn Survey.drop_straight_corners(edit self) {
  @hints.runs = straight.runs_of(@regions)
  @regions = @hints.runs.map(runs => bridges.region_within(runs.map(run => run.edge)))
}
