// Sweeps across the polygons to find their flaws, a bridge for each hole, and hints for the final
// check.
import ./bridges { BridgeFinder, Region }
import ./crossings { crossing_of }
import ./geometry { Edge, Point }
import ./polygons { Boundary, Flaw, Polygon, RingName, rings_of }
import ./sweep { Contact, Span, Stop }

// For an edge with the inside on its left, the corners that touch it, or that are straight above or
// below it across empty space, in order along it.
pub type Facing = Map<Edge, List<Point>>

// What the final check needs to know about the space around the polygons. It's tested there, so a
// mistake in it can't let a wrong cut through.
pub data Outside {
  facing: Facing = Map(),

  // For each of a map's polygons that has holes, the same among just its own rings. Its edges are
  // split at those corners and trimmed first, and `facing` is about the parts that are left.
  trims: Map<Int, Facing> = Map(),

  lowest: List<Point> = [],   // the corners with nothing below them, from left to right
  highest: List<Point> = [],  // and those with nothing above them
}

// There's a region for each polygon.
pub data Survey { regions: List<Region>, outside: Outside }

type Surveyor {
  contact: Contact,
  boundary: read Boundary,
  parts: Boundary = Boundary {},  // the same edges, split wherever a corner touches one
  outside: Outside = Outside {},
  bridge_finder: BridgeFinder = BridgeFinder(),

  // This waits until the sweep ends, since a crossing that's found later explains more.
  nesting_flaw: Flaw? = none,
}

fn Surveyor.ring_of(self, span: Span) -> RingName { @boundary.rings[span.source] }
fn Surveyor.polygon_of(self, span: Span) -> Int { @ring_of(span).polygon }

// A ring may pass through a point several times. Each pass has two spans there, and is known by the
// position of the edge that it leaves along. The boundary has to be one of whole rings, in order.
fn Surveyor.pass_of(self, span: Span, point: Point) -> Int {
  if @boundary.edges[span.source].to != point { return span.source }
  ring = @ring_of(span)
  if @boundary.rings.get(span.source + 1) == ring { return span.source + 1 }

  // After the ring's last edge comes its first.
  (@boundary.rings[..span.source].find_last_where(other => other != ring) else -1) + 1
}

fn Surveyor.crossing(self, one: Span, other: Span, near: Point) -> Flaw {
  (earlier, later) = (min(one.source, other.source), max(one.source, other.source))
  :crossing(@boundary.rings[later], @boundary.rings[earlier], near)
}

// Two spans that cross are always next to each other at some corner before they do.
fn Surveyor.refuse_crossing(self, lower: Span?, upper: Span?) {
  (some(one), some(other)) = (lower, upper) else return
  if crossing_of(one.segment(), other.segment()) is some(near) { fail @crossing(one, other, near) }
}

// Refuses what shows only where more than two spans meet.
fn Surveyor.refuse_tangle(self, stop: Stop) {
  Stop { corner, arriving, leaving, .. } = stop
  passing = arriving.filter(span => span.right != corner)
  if passing.first_where(span => not span.runs_along(passing[0])) is some(other) {
    fail @crossing(passing[0], other, corner)
  }

  if @contact != :nowhere { return }

  // Around the corner, the passes of a ring that only touches itself nest as brackets do.
  around = arriving.reversed() + leaving
  var open_passes = Map<RingName, List<Int>>()
  for span in around {
    pass = @pass_of(span, corner)
    edit open = open_passes.get_or_insert(@ring_of(span), [])
    if open.last() == pass { _ = open.pop() } else { open.push(pass) }
  }

  for span in around {
    if not open_passes[@ring_of(span)].is_empty() { fail @crossing(span, span, corner) }
  }
}

// Refuses spans that run along each other from the corner on, unless they may.
fn Surveyor.refuse_contact(self, stop: Stop) {
  for at in 1..stop.leaving.size {
    (lower, upper) = (stop.leaving[at - 1], stop.leaving[at])
    if not lower.runs_along(upper) { continue }
    if @contact == :nowhere {
      fail Flaw.edges_overlap(@ring_of(upper), @ring_of(lower), stop.corner)
    }

    // Two that face the same way are a flaw in the nesting. It can't wait, since every later corner
    // would split the whole of such a pile.
    if lower.is_floor == upper.is_floor {
      fail @nesting_flaw else @find_nesting_flaw(stop) else panic("a pile nests wrongly")
    }
  }
}

// Going up the line, each floor enters a polygon, and the next span has to leave the same one.
fn Surveyor.find_nesting_flaw(self, stop: Stop) -> Flaw? {
  var inside: Int? = if stop.below is some(span) and span.is_floor {
    @polygon_of(span)
  } else {
    none
  }

  for span in stop.leaving {
    polygon = @polygon_of(span)
    if span.is_floor {
      if inside is some(other) { return :polygons_overlap(polygon, other, span.left) }
      inside = polygon
    } else {
      if inside != polygon { return :stray_hole(polygon, span.left) }
      inside = none
    }
  }

  none
}

fn Surveyor.note_facing(edit self, span: Span, point: Point) {
  edge = @boundary.edges[span.source]
  @outside.facing.get_or_insert(edge, []).push(point)
}

fn Surveyor.note_outside(edit self, stop: Stop) {
  for span in stop.arriving {
    if span.right != stop.corner { @note_facing(span, stop.corner) }
  }

  match stop.below {
    some(span) => if not span.is_floor { @note_facing(span, stop.corner) }
    none => @outside.lowest.push(stop.corner)
  }

  match stop.above {
    some(span) => if span.is_floor { @note_facing(span, stop.corner) }
    none => @outside.highest.push(stop.corner)
  }
}

fn Surveyor.visit(edit self, stop: Stop) {
  Stop { corner, arriving, leaving, below, above } = stop
  @refuse_contact(stop)
  if arriving.size + leaving.size > 2 { @refuse_tangle(stop) }
  @refuse_crossing(below, leaving.first() else above)
  @refuse_crossing(leaving.last(), above)
  @nesting_flaw = @nesting_flaw else @find_nesting_flaw(stop)

  for span in arriving { @parts.add(span.edge_until(corner), @ring_of(span)) }

  @note_outside(stop)
  @bridge_finder.visit(stop)
}

// Fails if edges cross, or run along each other where they mayn't. A flaw in how they nest may just
// be noted.
fn sweep_across(boundary: Boundary, contact: Contact) -> Surveyor {
  var surveyor = Surveyor { contact, boundary }
  sweep.across(boundary.edges, contact, stop => surveyor.visit(stop))

  // The corners were noted from left to right.
  for edge, edit facing in surveyor.outside.facing {
    if edge.to < edge.from { facing.reverse() }
  }

  surveyor
}

fn Surveyor.into_survey(take self, polygon_count: Size) -> Survey {
  if @nesting_flaw is some(flaw) { fail flaw }

  var regions = List.filled(polygon_count, Region {})
  for at, ring in @parts.rings { regions[ring.polygon].edges.push(@parts.edges[at]) }

  for (source, bridge) in @bridge_finder.finish() {
    regions[@boundary.rings[source].polygon].bridges.push(bridge)
  }

  Survey { regions, outside: take @outside }
}

// Fails with a Flaw if there is one. Rings may touch, but only at points.
pub fn of_polygons(polygons: [Polygon]) -> Survey {
  boundary = Boundary(rings_of(polygons))
  sweep_across(boundary, :nowhere).into_survey(polygons.size)
}

// The same for a map, where different rings may also run along each other. It sweeps each ring,
// then each polygon, and then all that the holes have left. Each sweep relies on those before it.
pub fn of_map(polygons: [Polygon]) -> Survey {
  given = rings_of(polygons)
  for ring in given.chunks(1) { _ = sweep_across(Boundary(ring), :nowhere) }

  var left = Boundary {}, trims = Map<Int, Facing>()
  for rings in given.chunks_by(ring => ring.name.polygon) {
    if rings is [outline] {
      left.add_ring(outline)
      continue
    }

    own = Boundary(rings)
    surveyor = sweep_across(own, :within_polygon)
    if surveyor.nesting_flaw is some(flaw) { fail flaw }

    // Where two rings of a polygon run along each other, it has no area on either side.
    edges = Set.of(surveyor.parts.edges)
    for at, edge in surveyor.parts.edges {
      if not edges.has(edge.reversed()) { left.add(edge, surveyor.parts.rings[at]) }
    }

    trims[rings[0].name.polygon] = surveyor.outside.facing
  }

  var whole = sweep_across(left, :between_polygons).into_survey(polygons.size)
  whole.outside.trims = trims
  whole
}
