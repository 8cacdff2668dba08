// Sweeps a line across the polygons from left to right, stopping at each corner, to find their
// flaws and a bridge for each hole. Corners with the same x are visited from the bottom up, as if
// the line were tilted a little, so a vertical edge needs no special case.
import graph { UnionFind }
import ./block_list { BlockList }
import ./crossings { crossing_of }
import ./geometry { Edge, Point, edges_of, turn }
import ./polygons { Flaw, Polygon, RingName, rings_of }

// One polygon's boundary, with its inside on the left. An edge is split wherever a corner touches
// it, so edges meet only at their ends. The bridges cross the inside, and link every hole to the
// outline, perhaps by way of other holes.
pub data Region { edges: List<Edge> = [], bridges: List<Edge> = [] }

// For an edge with the inside on its left, the corners that touch it, or that are straight above or
// below it across empty space, in order along it.
pub type Facing = Map<Edge, List<Point>>

// What the final check needs to know about the space around the polygons. It's tested there, so a
// mistake in it can't let a wrong cut through.
pub data Outside {
  facing: Facing = Map(),

  // For each of a map's polygons that has holes, the same among just its own rings. Its edges are
  // split at those corners and trimmed first, and `facing` is about the parts that are left.
  trims: Map<Int, Facing> = Map(),

  lowest: List<Point> = [],   // the corners with nothing below them, from left to right
  highest: List<Point> = [],  // and those with nothing above them
}

// There's a region for each polygon.
pub data Survey { regions: List<Region>, outside: Outside }

// Edges of one ring that are joined end to end, with the polygon's inside on their left.
data Chain { name: RingName, edges: List<Edge> }

fn chains_of(polygons: [Polygon]) -> List<Chain> {
  rings_of(polygons).map(ring => Chain { name: ring.name, edges: edges_of(ring.corners) })
}

// An edge as the sweep meets it, with left < right. The inside is above a floor, and below any
// other.
data Span {
  left: Point,
  right: Point,
  chain: Int,
  position: u32,  // of its whole edge in that chain
  is_floor: Bool,
  latest: Point,  // the last corner that was visited from this span up to the next
}

// Positive if the point is above the span's line, and negative if it's below.
fn Span.side_of(self, point: Point) -> i128 { turn(@left, @right, point).sign() }

// For two spans that have a point in common.
fn Span.runs_along(self, other: Span) -> Bool {
  @side_of(other.left) == 0 and @side_of(other.right) == 0
}

fn Span.segment(self) -> Edge { Edge { from: @left, to: @right } }

fn Span.edge_until(self, point: Point) -> Edge {
  if @is_floor { Edge { from: @left, to: point } } else { Edge { from: point, to: @left } }
}

fn spans_of(chains: [Chain]) -> List<Span> {
  var spans = List<Span>()
  for at, chain in chains {
    for position, edge in chain.edges {
      Edge { from, to } = edge
      left = min(from, to)
      spans.push(Span {
        left,
        right: max(from, to),
        chain: at,
        position: u32(position),
        is_floor: from < to,
        latest: left,
      })
    }
  }

  spans.sort_by(span => span.left)
  spans
}

// A corner that no edge reaches from the left. It has a bridge if a polygon's inside is on its
// left.
data Tip { chain: Int, bridge: Edge? }

// Where edges may run along each other.
type Contact =
  | nowhere
  | within_polygon    // whose rings are known not to cross or run along themselves
  | between_polygons  // each of which is known to have no flaw of its own

type Sweep {
  contact: Contact,
  chains: List<Chain>,
  parts: List<List<Edge>>,  // each chain's edges, split wherever a corner touches one
  outside: Outside = Outside {},
  active: BlockList<Span> = BlockList(),  // the spans that the line is cutting, from bottom to top
  tips: List<Tip> = [],
  touching: UnionFind = UnionFind(),  // groups of chains that touch

  // This waits until the sweep ends, since a crossing that's found later explains more.
  nesting_flaw: Flaw? = none,

  finds_ridges: Bool,
  ridge_bridges: List<Edge> = [],
}

fn Sweep.ring_of(self, span: Span) -> RingName { @chains[span.chain].name }
fn Sweep.polygon_of(self, span: Span) -> Int { @ring_of(span).polygon }

// The span's edge as its chain has it, before any corner split it.
fn Sweep.whole_edge(self, span: Span) -> Edge { @chains[span.chain].edges[span.position] }

// A ring may pass through a point several times. Each pass has two spans there, and is known by the
// position of the edge that it leaves along.
fn Sweep.pass_of(self, span: Span, point: Point) -> Int {
  if @whole_edge(span).to != point { return span.position }
  (span.position + 1) % @chains[span.chain].edges.size
}

fn Sweep.crossing(self, one: Span, other: Span, near: Point) -> Flaw {
  (earlier, later) = (min(one.chain, other.chain), max(one.chain, other.chain))
  :crossing(@chains[later].name, @chains[earlier].name, near)
}

// Two spans that cross are always next to each other at some corner before they do.
fn Sweep.refuse_crossing(self, lower: Span?, upper: Span?) {
  (some(one), some(other)) = (lower, upper) else return
  if crossing_of(one.segment(), other.segment()) is some(near) { fail @crossing(one, other, near) }
}

// Refuses what shows only where more than two spans meet. Both lists are from bottom to top.
fn Sweep.refuse_tangle(self, arriving: [Span], leaving: [Span], point: Point) {
  passing = arriving.filter(span => span.right != point)
  if passing.first_where(span => not span.runs_along(passing[0])) is some(other) {
    fail @crossing(passing[0], other, point)
  }

  if @contact != :nowhere { return }

  // Around the point, the passes of a ring that only touches itself nest as brackets do.
  around = arriving.reversed() + leaving
  var open_passes = Map<Int, List<Int>>()
  for span in around {
    pass = @pass_of(span, point)
    edit open = open_passes.get_or_insert(span.chain, [])
    if open.last() == pass { _ = open.pop() } else { open.push(pass) }
  }

  for span in around {
    if not open_passes[span.chain].is_empty() { fail @crossing(span, span, point) }
  }
}

// For spans that start at one point. Where two run along each other, the order keeps the count of
// areas between them at 0 or 1: a polygon ends before the next begins, but begins before its hole.
fn Sweep.is_below(self, one: Span, other: Span) -> Bool {
  side = one.side_of(other.right)
  if side != 0 { return side > 0 }
  match @contact {
    :nowhere => false
    :within_polygon => one.is_floor and not other.is_floor
    :between_polygons => other.is_floor and not one.is_floor
  }
}

// Returns the spans that go on from the point, from bottom to top.
fn Sweep.leaving(
  self,
  below: Span?,
  arriving: [Span],
  starting: [Span],
  point: Point,
) -> List<Span> {
  var leaving = copy starting
  for span in arriving {
    if span.right != point { leaving.push(Span { ..span, left: point, latest: point }) }
  }

  leaving.sort_with((lower, upper) => @is_below(lower, upper))
  for at in 1..leaving.size {
    (lower, upper) = (leaving[at - 1], leaving[at])
    if not lower.runs_along(upper) { continue }
    if @contact == :nowhere {
      fail Flaw.edges_overlap(@ring_of(upper), @ring_of(lower), point)
    }

    // Two that face the same way are a flaw in the nesting. It can't wait, since every later corner
    // would split the whole of such a pile.
    if lower.is_floor == upper.is_floor {
      fail @nesting_flaw else @find_nesting_flaw(below, leaving) else panic("a pile nests wrongly")
    }
  }

  if arriving.size + leaving.size > 2 { @refuse_tangle(arriving, leaving, point) }
  leaving
}

// Going up the line, each floor enters a polygon, and the next span has to leave the same one.
fn Sweep.find_nesting_flaw(self, below: Span?, leaving: [Span]) -> Flaw? {
  var inside: Int? = if below is some(span) and span.is_floor { @polygon_of(span) } else { none }
  for span in leaving {
    polygon = @polygon_of(span)
    if span.is_floor {
      if inside is some(other) { return :polygons_overlap(polygon, other, span.left) }
      inside = polygon
    } else {
      if inside != polygon { return :stray_hole(polygon, span.left) }
      inside = none
    }
  }

  none
}

// Nothing stands between a corner and the latest one above the same floor, so that's a safe bridge.
fn bridge_from(point: Point, below: Span?) -> Edge? {
  floor = try below
  if floor.is_floor { Edge { from: point, to: floor.latest } } else { none }
}

// Each stretch of the inside that reaches the corner from the left gets a bridge to its latest
// corner, unless its floor or its ceiling joins the two already.
fn Sweep.note_ridge_bridges(edit self, point: Point, below: Span?, arriving: [Span]) {
  for at in 0..=arriving.size {
    floor: Span? = if at == 0 { below } else { arriving[at - 1] }
    bridge = bridge_from(point, floor) else continue
    is_joined = arriving.get(at - 1)?.left == bridge.to or arriving.get(at)?.left == bridge.to
    if not is_joined { @ridge_bridges.push(bridge) }
  }
}

fn Sweep.note_facing(edit self, span: Span, point: Point) {
  edge = @whole_edge(span)
  @outside.facing.get_or_insert(edge, []).push(point)
}

fn Sweep.note_outside(edit self, point: Point, below: Span?, arriving: [Span], above: Span?) {
  for span in arriving {
    if span.right != point { @note_facing(span, point) }
  }

  match below {
    some(span) => if not span.is_floor { @note_facing(span, point) }
    none => @outside.lowest.push(point)
  }

  match above {
    some(span) => if span.is_floor { @note_facing(span, point) }
    none => @outside.highest.push(point)
  }
}

fn Sweep.visit(edit self, point: Point, starting: [Span]) {
  low = @active.partition_point(span => span.side_of(point) > 0)
  high = @active.partition_point(span => span.side_of(point) >= 0)
  below: Span? = @active.before(low)
  above: Span? = @active.after(high)
  arriving = @active.between(low, high)
  leaving = @leaving(below, arriving, starting, point)

  @refuse_crossing(below, leaving.first() else above)
  @refuse_crossing(leaving.last(), above)
  @nesting_flaw = @nesting_flaw else @find_nesting_flaw(below, leaving)

  for span in arriving { @parts[span.chain].push(span.edge_until(point)) }

  @note_outside(point, below, arriving, above)
  if @finds_ridges { @note_ridge_bridges(point, below, arriving) }

  meeting = arriving + leaving
  for span in meeting { _ = @touching.union(meeting[0].chain, span.chain) }
  if arriving.is_empty() {
    @tips.push(Tip { chain: leaving[0].chain, bridge: bridge_from(point, below) })
  }

  if edit @active.before(low) is some(span) { span.latest = point }
  @active.replace_range(low, high, leaving)
}

// Fails if edges cross, or run along each other where they mayn't. A flaw in how they nest may just
// be noted.
fn sweep_across(take chains: List<Chain>, contact: Contact, finds_ridges: Bool = false) -> Sweep {
  spans = spans_of(chains)
  var corners = chains.flat_map(chain => chain.edges.map(edge => edge.from)).sorted()
  corners.dedup()

  parts = List.filled(chains.size, List<Edge>())
  var sweep = Sweep { contact, chains, parts, finds_ridges }, next = 0
  for corner in corners {
    first = next
    while next < spans.size and spans[next].left == corner { next += 1 }
    sweep.visit(corner, spans[first..next])
  }

  // The corners were noted from left to right.
  for edge, edit facing in sweep.outside.facing {
    if edge.to < edge.from { facing.reverse() }
  }

  sweep
}

fn Sweep.into_survey(take self, polygon_count: Size) -> Survey {
  if @nesting_flaw is some(flaw) { fail flaw }

  var regions = List.filled(polygon_count, Region {})
  for at, chain in @chains { regions[chain.name.polygon].edges.extend(@parts[at]) }

  // Chains that touch are linked already, so each group needs only the bridge of its leftmost tip.
  var linked = Set<Int>()
  for tip in @tips {
    is_leftmost = linked.add(@touching.find(tip.chain))
    if is_leftmost and tip.bridge is some(bridge) {
      regions[@chains[tip.chain].name.polygon].bridges.push(bridge)
    }
  }

  Survey { regions, outside: take @outside }
}

// Fails with a Flaw if there is one. Rings may touch, but only at points.
pub fn of_polygons(polygons: [Polygon]) -> Survey {
  sweep_across(chains_of(polygons), :nowhere).into_survey(polygons.size)
}

// Where two rings of a polygon run along each other, it has no area on either side. Returns the
// rest of its edges, which may no longer be joined, so each is a chain by itself.
fn Sweep.trimmed_chains(self) -> List<Chain> {
  edges = Set.of(@parts.flatten())
  var trimmed = List<Chain>()
  for at, chain in @chains {
    for edge in @parts[at] {
      if not edges.has(edge.reversed()) { trimmed.push(Chain { name: chain.name, edges: [edge] }) }
    }
  }

  trimmed
}

// The same for a map, where different rings may also run along each other. It sweeps each ring,
// then each polygon, and then all that the holes have left. Each sweep relies on those before it.
pub fn of_map(polygons: [Polygon]) -> Survey {
  given = chains_of(polygons)
  for ring in given { _ = sweep_across([ring], :nowhere) }

  var chains = List<Chain>(), trims = Map<Int, Facing>()
  for rings in given.chunks_by(ring => ring.name.polygon) {
    if rings is [outline] {
      chains.push(outline)
      continue
    }

    sweep = sweep_across(rings, :within_polygon)
    if sweep.nesting_flaw is some(flaw) { fail flaw }
    chains.append(sweep.trimmed_chains())
    trims[rings[0].name.polygon] = sweep.outside.facing
  }

  var whole = sweep_across(chains, :between_polygons).into_survey(polygons.size)
  whole.outside.trims = trims
  whole
}

// Finds the bridges for the boundary of one polygon, which is known to have no flaw. It's swept by
// itself, so no other polygon's corner splits its edges.
pub fn region_within(edges: [Edge]) -> Region {
  chains = edges.map(edge => Chain { name: RingName { polygon: 0, hole: none }, edges: [edge] })
  alone = sweep_across(chains, :between_polygons).into_survey(1) catch _ {
    panic("a boundary that was surveyed has no flaw")
  }

  alone.regions[0]
}

// The same, with enough bridges to cut the inside into ridges (see src/ridges.stet). The edges meet
// only at their ends.
pub fn ridges_within(take edges: List<Edge>) -> Region {
  // They needn't be in order, since that only matters for finding a ring that crosses itself.
  chain = Chain { name: RingName { polygon: 0, hole: none }, edges }
  sweep = sweep_across([chain], :between_polygons, finds_ridges: true) catch _ {
    panic("a boundary that was surveyed has no flaw")
  }

  Region { edges, bridges: sweep.ridge_bridges }
}
