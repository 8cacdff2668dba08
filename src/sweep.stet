// Sweeps a line across some edges from left to right, and tells its caller what it finds at each
// corner. Corners with the same x are visited from the bottom up, as if the line were tilted a
// little, so a vertical edge needs no special case.
import ./block_list { BlockList }
import ./geometry { Edge, Point, turn }

// An edge as the line meets it, with left < right. A corner that touches an edge ends one span and
// begins another. The inside is above a floor, and below any other span.
pub data Span {
  left: Point,
  right: Point,
  source: Int,  // the position of its whole edge among those that are swept
  is_floor: Bool,
  latest: Point,  // the last corner that was visited from this span up to the next
}

// Positive if the point is above the span's line, and negative if it's below.
fn Span.side_of(self, point: Point) -> i128 { turn(@left, @right, point).sign() }

// For two spans that have a point in common.
pub fn Span.runs_along(self, other: Span) -> Bool {
  @side_of(other.left) == 0 and @side_of(other.right) == 0
}

pub fn Span.segment(self) -> Edge { Edge { from: @left, to: @right } }

pub fn Span.edge_until(self, point: Point) -> Edge {
  if @is_floor { Edge { from: @left, to: point } } else { Edge { from: point, to: @left } }
}

fn spans_of(edges: [Edge]) -> List<Span> {
  var spans = List.filled_by(edges.size, source => {
    Edge { from, to } = edges[source]
    left = min(from, to)
    Span { left, right: max(from, to), source, is_floor: from < to, latest: left }
  })

  spans.sort_by(span => span.left)
  spans
}

// What the line finds at one corner. Both lists are from bottom to top.
pub data Stop {
  corner: Point,
  arriving: List<Span>,  // those that reach the corner from the left
  leaving: List<Span>,   // those that go on from it to the right
  below: Span?,          // the nearest that passes under it
  above: Span?,          // and the nearest that passes over it
}

// Where edges may run along each other.
pub type Contact =
  | nowhere
  | within_polygon    // whose rings are known not to cross or run along themselves
  | between_polygons  // each of which is known to have no flaw of its own

// For spans that start at one point. Where two run along each other, the order keeps the count of
// areas between them at 0 or 1: a polygon ends before the next begins, but begins before its hole.
fn is_below(one: Span, other: Span, contact: Contact) -> Bool {
  side = one.side_of(other.right)
  if side != 0 { return side > 0 }
  match contact {
    :nowhere => false
    :within_polygon => one.is_floor and not other.is_floor
    :between_polygons => other.is_floor and not one.is_floor
  }
}

fn spans_leaving(
  corner: Point,
  arriving: [Span],
  starting: [Span],
  contact: Contact,
) -> List<Span> {
  var leaving = copy starting
  for span in arriving {
    if span.right != corner { leaving.push(Span { ..span, left: corner, latest: corner }) }
  }

  leaving.sort_with((lower, upper) => is_below(lower, upper, contact))
  leaving
}

// The edges form closed rings, but may be in any order. The stops are right only until two edges
// cross, so if that's possible, `visit` has to fail before then.
pub fn across<E>(edges: [Edge], contact: Contact, visit: fn(Stop) fails E) {
  spans = spans_of(edges)
  var corners = edges.map(edge => edge.from).sorted()
  corners.dedup()

  // The spans that the line is cutting, from bottom to top.
  var active = BlockList<Span>(), next = 0
  for corner in corners {
    first = next
    while next < spans.size and spans[next].left == corner { next += 1 }

    low = active.partition_point(span => span.side_of(corner) > 0)
    high = active.partition_point(span => span.side_of(corner) >= 0)
    arriving = active.between(low, high)
    leaving = spans_leaving(corner, arriving, spans[first..next], contact)
    stop = Stop { corner, arriving, leaving, below: active.before(low), above: active.after(high) }
    visit(stop)

    if edit active.before(low) is some(span) { span.latest = corner }
    active.replace_range(low, high, stop.leaving)
  }
}
