// Finds what's wrong with the polygons while a line sweeps across their edges.
import ./crossings { crossing_of }
import ./geometry { Point }
import ./polygons { Boundary, Flaw, RingName }
import ./sweep { Contact, Span, Stop }

pub type FlawFinder {
  boundary: read Boundary,
  contact: Contact,

  // This waits until the sweep ends, since a crossing that's found later explains more.
  nesting_flaw: Flaw?,
}

// If the contact is `nowhere`, the boundary has to list whole rings, each with its edges in order.
pub fn FlawFinder.new(boundary: Boundary, contact: Contact) -> FlawFinder {
  FlawFinder { boundary, contact, nesting_flaw: none }
}

// Fails if edges cross, or run along each other where they mayn't.
pub fn FlawFinder.visit(edit self, stop: Stop) {
  @refuse_contact(stop)
  if stop.arriving.size + stop.leaving.size > 2 { @refuse_tangle(stop) }
  @refuse_crossing(stop.below, stop.leaving.first() else stop.above)
  @refuse_crossing(stop.leaving.last(), stop.above)
  @nesting_flaw = @nesting_flaw else @find_nesting_flaw(stop)
}

// Fails if a hole has strayed, or two polygons overlap.
pub fn FlawFinder.finish(self) {
  if @nesting_flaw is some(flaw) { fail flaw }
}

fn FlawFinder.ring_of(self, span: Span) -> RingName { @boundary.rings[span.source] }
fn FlawFinder.polygon_of(self, span: Span) -> Int { @ring_of(span).polygon }

// A ring may pass through a point several times. Each pass has two spans there, and is known by the
// position of the edge that it leaves along.
fn FlawFinder.pass_of(self, span: Span, point: Point) -> Int {
  if @boundary.edges[span.source].to != point { return span.source }
  ring = @ring_of(span)
  if @boundary.rings.get(span.source + 1) == ring { return span.source + 1 }

  // After the ring's last edge comes its first.
  (@boundary.rings[..span.source].find_last_where(other => other != ring) else -1) + 1
}

fn FlawFinder.crossing(self, one: Span, other: Span, near: Point) -> Flaw {
  (earlier, later) = (min(one.source, other.source), max(one.source, other.source))
  :crossing(@boundary.rings[later], @boundary.rings[earlier], near)
}

// Two spans that cross are always next to each other at some corner before they do.
fn FlawFinder.refuse_crossing(self, lower: Span?, upper: Span?) {
  (some(one), some(other)) = (lower, upper) else return
  if crossing_of(one.segment(), other.segment()) is some(near) { fail @crossing(one, other, near) }
}

// Refuses what shows only where more than two spans meet.
fn FlawFinder.refuse_tangle(self, stop: Stop) {
  Stop { corner, arriving, leaving, .. } = stop
  passing = arriving.filter(span => span.right != corner)
  if passing.first_where(span => not span.runs_along(passing[0])) is some(other) {
    fail @crossing(passing[0], other, corner)
  }

  if @contact != :nowhere { return }

  // Around the corner, the passes of a ring that only touches itself nest as brackets do.
  around = arriving.reversed() + leaving
  var open_passes = Map<RingName, List<Int>>()
  for span in around {
    pass = @pass_of(span, corner)
    edit open = open_passes.get_or_insert(@ring_of(span), [])
    if open.last() == pass { _ = open.pop() } else { open.push(pass) }
  }

  for span in around {
    if not open_passes[@ring_of(span)].is_empty() { fail @crossing(span, span, corner) }
  }
}

// Refuses spans that run along each other from the corner on, unless they may.
fn FlawFinder.refuse_contact(self, stop: Stop) {
  for at in 1..stop.leaving.size {
    (lower, upper) = (stop.leaving[at - 1], stop.leaving[at])
    if not lower.runs_along(upper) { continue }
    if @contact == :nowhere {
      fail Flaw.edges_overlap(@ring_of(upper), @ring_of(lower), stop.corner)
    }

    // Two that face the same way are a flaw in the nesting. It can't wait, since every later corner
    // would split the whole of such a pile.
    if lower.is_floor == upper.is_floor {
      fail @nesting_flaw else @find_nesting_flaw(stop) else panic("a pile nests wrongly")
    }
  }
}

// Going up the line, each floor enters a polygon, and the next span has to leave the same one.
fn FlawFinder.find_nesting_flaw(self, stop: Stop) -> Flaw? {
  var inside: Int? = if stop.below is some(span) and span.is_floor {
    @polygon_of(span)
  } else {
    none
  }

  for span in stop.leaving {
    polygon = @polygon_of(span)
    if span.is_floor {
      if inside is some(other) { return :polygons_overlap(polygon, other, span.left) }
      inside = polygon
    } else {
      if inside != polygon { return :stray_hole(polygon, span.left) }
      inside = none
    }
  }

  none
}
