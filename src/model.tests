// The rules in NOTES.md, written out in the slowest and plainest way. Nothing here calls the
// program's code. It's for coordinates from 0 to 12.
import ./geometry { Point }
import ./pieces { Piece, SharedEdge }
import ./polygons { Flaw, Polygon, RingName }

type Segment = (Point, Point)

fn cross(a: Point, b: Point, c: Point) -> Int {
  a.x * (b.y - c.y) + b.x * (c.y - a.y) + c.x * (a.y - b.y)
}

fn segments(ring: [Point]) -> List<Segment> {
  List.filled_by(ring.size, at => (ring[at], ring[(at + 1) % ring.size])).filter(((a, b)) => a != b)
}

pub fn twice_area(ring: [Point]) -> Int {
  segments(ring).sum(((a, b)) => (a.x - b.x) * (a.y + b.y))
}

fn all_rings(polygon: Polygon) -> List<List<Point>> { [polygon.outline] + polygon.holes }

fn all_segments(polygons: [Polygon]) -> List<Segment> {
  polygons.flat_map(polygon => all_rings(polygon)).flat_map(ring => segments(ring))
}

fn cross_over(one: Segment, other: Segment) -> Bool {
  (a, b) = one
  (c, d) = other
  cross(a, b, c) * cross(a, b, d) < 0 and cross(c, d, a) * cross(c, d, b) < 0
}

fn lies_on(point: Point, segment: Segment) -> Bool {
  (a, b) = segment
  cross(a, b, point) == 0 and min(a, b) <= point <= max(a, b)
}

// True if the segments cross, or have more than a point in common.
fn clash(one: Segment, other: Segment) -> Bool {
  (a, b) = one
  (c, d) = other
  if cross(a, b, c) == 0 and cross(a, b, d) == 0 {
    return max(min(a, b), min(c, d)) < min(max(a, b), max(c, d))
  }

  cross_over(one, other)
}

const zoom = 200_000

fn zoomed(point: Point) -> Point { Point { x: point.x * zoom, y: point.y * zoom } }

// Zoomed points just to each side of each stretch of the edge.
fn probes_beside(edge: Segment) -> List<Point> {
  (a, b) = edge
  steps = (b.x - a.x).gcd(b.y - a.y)
  (dx, dy) = ((b.x - a.x) / steps, (b.y - a.y) / steps)
  var found = List<Point>()
  for step in 0..steps {
    x = (a.x + step * dx) * zoom + dx * zoom / 2
    y = (a.y + step * dy) * zoom + dy * zoom / 2
    found.extend([Point { x: x - dy, y: y + dx }, Point { x: x + dy, y: y - dx }])
  }

  found
}

// Every enclosed area has one of these.
fn probes(polygons: [Polygon]) -> List<Point> {
  all_segments(polygons).flat_map(edge => probes_beside(edge))
}

// How many times the ring goes counterclockwise around the probe.
fn winding(ring: [Point], probe: Point) -> Int {
  var turns = 0
  for at in 0..ring.size {
    (a, b) = (zoomed(ring[at]), zoomed(ring[(at + 1) % ring.size]))
    if a.y <= probe.y < b.y and cross(a, b, probe) > 0 { turns += 1 }
    if b.y <= probe.y < a.y and cross(a, b, probe) < 0 { turns -= 1 }
  }

  turns
}

fn layers(polygon: Polygon, probe: Point) -> Int {
  winding(polygon.outline, probe).abs() - polygon.holes.sum(hole => winding(hole, probe).abs())
}

// Where the ring comes from and goes to, each time that it passes through the point.
fn passes(ring: [Point], point: Point) -> List<Segment> {
  edges = segments(ring)
  var found = List<Segment>()
  for at, (a, b) in edges {
    if b == point { found.push((a, edges[(at + 1) % edges.size].1)) }
    if cross(a, b, point) == 0 and min(a, b) < point < max(a, b) { found.push((a, b)) }
  }

  found
}

fn is_left_of(pass: Segment, corner: Point, point: Point) -> Bool {
  (from, to) = pass
  sides = [cross(from, corner, point) > 0, cross(corner, to, point) > 0]
  if cross(from, corner, to) >= 0 { sides[0] and sides[1] } else { sides[0] or sides[1] }
}

// True if one pass through the corner goes from the left of another to its right.
fn crosses_itself_at(ring: [Point], corner: Point) -> Bool {
  all = passes(ring, corner)
  all.any(((a, b)) => all.any(((c, d)) => {
    is_left_of((a, b), corner, c) and is_left_of((b, a), corner, d)
  }))
}

pub fn can_be_cut(polygons: [Polygon]) -> Bool {
  edges = all_segments(polygons)
  for at, edge in edges {
    if edges[..at].any(earlier => clash(edge, earlier)) { return false }
  }

  points = probes(polygons)
  for ring in polygons.flat_map(polygon => all_rings(polygon)) {
    direction = twice_area(ring).sign()
    if direction == 0 or ring.any(corner => crosses_itself_at(ring, corner)) { return false }
    if not points.all(probe => winding(ring, probe) * direction is 0 | 1) { return false }
  }

  nest_rightly(polygons)
}

fn any_cross(edges: [Segment]) -> Bool {
  edges.any(one => edges.any(other => cross_over(one, other)))
}

// The stretches of a ring, from each of its polygon's corners to the next, that have some of that
// polygon's area beside them.
fn walls(polygon: Polygon, ring: [Point]) -> List<Segment> {
  var found = List<Segment>()
  for edge in segments(ring) {
    var stops = all_rings(polygon).flatten().filter(corner => lies_on(corner, edge)).sorted()
    stops.dedup()
    for at in 1..stops.size {
      stretch = (stops[at - 1], stops[at])
      if probes_beside(stretch).any(probe => layers(polygon, probe) > 0) { found.push(stretch) }
    }
  }

  found
}

fn all_walls(polygon: Polygon) -> List<Segment> {
  all_rings(polygon).flat_map(ring => walls(polygon, ring))
}

// The corners that touch their own polygon's area.
fn kept_corners(polygon: Polygon) -> List<Point> {
  edges = all_walls(polygon)
  all_rings(polygon).flatten().filter(corner => edges.any(edge => lies_on(corner, edge)))
}

// The parts of the walls that meet at the corner, each heading away from it.
fn spokes(edges: [Segment], corner: Point) -> List<Segment> {
  edges
    .filter(edge => lies_on(corner, edge))
    .flat_map(((a, b)) => [(corner, a), (corner, b)])
    .filter(((_, end)) => end != corner)
}

fn is_straight(meeting: [Segment]) -> Bool {
  meeting is [(corner, a), (_, b)] and lies_on(corner, (a, b))
}

// For each polygon, the corners that are straight for it, less those that a neighbor along the same
// line has to have.
fn left_out(polygons: [Polygon], corners: [Point]) -> List<List<Point>> {
  boundaries = polygons.map(polygon => all_walls(polygon))
  boundaries.map(boundary => corners.filter(corner => {
    own = spokes(boundary, corner)
    is_straight(own) and boundaries.all(other => {
      theirs = spokes(other, corner)
      is_straight(theirs) or not theirs.any(spoke => own.any(wall => clash(spoke, wall)))
    })
  }))
}

pub fn can_be_cut_as_map(polygons: [Polygon]) -> Bool {
  polygons.flat_map(polygon => all_rings(polygon)).all(outline => can_be_cut([Polygon { outline }]))
    and not polygons.any(polygon => any_cross(all_segments([polygon])))
    and not any_cross(polygons.flat_map(polygon => all_walls(polygon)))
    and nest_rightly(polygons)
}

// True if no area is taken out that isn't there, and none is in two polygons.
fn nest_rightly(polygons: [Polygon]) -> Bool {
  probes(polygons).all(probe => {
    counts = polygons.map(polygon => layers(polygon, probe))
    counts.all(count => count >= 0) and counts.sum() <= 1
  })
}

fn is_convex(ring: [Point]) -> Bool {
  segments(ring).all(((a, b)) => ring.all(corner => cross(a, b, corner) >= 0))
}

fn has_edge_facing(one: [Point], other: [Point]) -> Bool {
  segments(one).any(((a, b)) => other.all(corner => cross(a, b, corner) <= 0))
}

// The ring's corners from `first` on, without the one before `first`.
fn path_from(ring: [Point], first: Point) -> List<Point> {
  start = ring.find(first) else panic("the corner is in the ring")
  List.filled_by(ring.size - 1, at => ring[(start + at) % ring.size])
}

pub fn expect_right_pieces(
  polygons: [Polygon],
  limit: Int,
  pieces: [Piece],
  drops_straight: Bool = false,
) {
  expect pieces.map(piece => (piece.polygon, piece.corners)).is_sorted()
  originals = polygons.flat_map(polygon => kept_corners(polygon))
  dropped = if drops_straight {
    left_out(polygons, originals)
  } else {
    List.filled(polygons.size, List<Point>())
  }

  for at, piece in pieces {
    Piece { corners, polygon } = piece
    expect corners.first() == corners.min()
    expect is_convex(corners) and twice_area(corners) > 0
    expect Set.of(corners).size == corners.size and corners.size <= limit
    expect corners.all(corner => originals.has(corner)) and 0 <= polygon < polygons.size
    for corner in originals {
      is_touched = segments(corners).any(edge => lies_on(corner, edge))
      expect corners.has(corner) == (is_touched and not dropped[polygon].has(corner))
    }

    for earlier in pieces[..at] {
      expect has_edge_facing(corners, earlier.corners) or has_edge_facing(earlier.corners, corners)
    }
  }

  points = probes(polygons)
  for at, polygon in polygons {
    own = pieces.filter(piece => piece.polygon == at)
    expect own.sum(piece => twice_area(piece.corners))
      == twice_area(polygon.outline).abs() - polygon.holes.sum(hole => twice_area(hole).abs())
    for corner in kept_corners(polygon) {
      expect own.any(piece => piece.corners.has(corner)) != dropped[at].has(corner)
    }

    for probe in points {
      expect own.sum(piece => winding(piece.corners, probe)) == layers(polygon, probe)
    }
  }
}

// Every two pieces that meet along a line are listed, and couldn't have been merged unless they're
// from different polygons.
pub fn expect_right_neighbors(pieces: [Piece], limit: Int, listed: [SharedEdge]) {
  var expected = List<(Int, Int, Segment)>()
  for left, one in pieces {
    for right in left + 1..pieces.size {
      other = pieces[right].corners
      for (a, b) in segments(one.corners) {
        if not segments(other).any(edge => clash((a, b), edge)) { continue }
        expect segments(other).has((b, a))
        expected.push((left, right, (a, b)))
        joined = path_from(one.corners, b) + path_from(other, a)
        expect one.polygon != pieces[right].polygon or joined.size > limit or not is_convex(joined)
      }
    }
  }

  expect listed.map(shared => (shared.left, shared.right, (shared.edge.from, shared.edge.to)))
    == expected.sorted()
}

// Floods each zone in turn, from the first piece that has none yet.
pub fn zones(piece_count: Int, shared: [SharedEdge]) -> List<Int> {
  var found = List.filled(piece_count, -1), zone = 0
  while found.find(-1) is some(first) {
    found[first] = zone
    while shared.first_where(edge => found[edge.left] != found[edge.right]) is some(edge) {
      found[edge.left] = zone
      found[edge.right] = zone
    }

    zone += 1
  }

  found
}

fn ring_named(polygons: [Polygon], name: RingName) -> List<Point> {
  match name.hole {
    some(hole) => polygons[name.polygon].holes[hole]
    none => polygons[name.polygon].outline
  }
}

// Each pair of an edge of one ring and a different edge of the other, which may be the same ring.
fn edge_pairs(polygons: [Polygon], one: RingName, other: RingName) -> List<(Segment, Segment)> {
  var pairs = List<(Segment, Segment)>()
  for i, first in segments(ring_named(polygons, one)) {
    for j, second in segments(ring_named(polygons, other)) {
      if one != other or i != j { pairs.push((first, second)) }
    }
  }

  pairs
}

// True if the segments cross, within half a unit of the point along each axis.
fn cross_near(one: Segment, other: Segment, point: Point) -> Bool {
  (a, b) = one
  (c, d) = other
  (from_a, from_b) = (cross(c, d, a), cross(c, d, b))
  if from_a * from_b >= 0 or cross(a, b, c) * cross(a, b, d) >= 0 { return false }

  scale = from_a - from_b
  2 * (from_a * b.x - from_b * a.x - point.x * scale).abs() <= scale.abs()
    and 2 * (from_a * b.y - from_b * a.y - point.y * scale).abs() <= scale.abs()
}

fn run_along_from(one: Segment, other: Segment, point: Point) -> Bool {
  (a, b) = one
  (c, d) = other
  cross(a, b, c) == 0 and clash(one, other) and point == max(min(a, b), min(c, d))
}

// Zoomed points around a corner, nearer than any other edge, with one between each two that meet.
fn probes_around(polygons: [Polygon], corner: Point) -> List<Point> {
  var found = List<Point>()
  for (a, b) in all_segments(polygons) {
    if cross(a, b, corner) != 0 or not (min(a, b) <= corner <= max(a, b)) { continue }
    steps = (b.x - a.x).gcd(b.y - a.y)
    (dx, dy) = ((b.x - a.x) / steps, (b.y - a.y) / steps)
    for along in [-500, 500] {
      (x, y) = (corner.x * zoom + dx * along, corner.y * zoom + dy * along)
      found.extend([Point { x: x - dy, y: y + dx }, Point { x: x + dy, y: y - dx }])
    }
  }

  found
}

// True if the rings that the flaw names really have that flaw, at the place that it gives.
pub fn has_flaw(polygons: [Polygon], flaw: Flaw) -> Bool {
  match flaw {
    :too_few_corners(ring) => segments(ring_named(polygons, ring)).size < 3
    :crossing(one, other, near) => edge_pairs(polygons, one, other)
        .any(((first, second)) => cross_near(first, second, near))
      or (one == other and crosses_itself_at(ring_named(polygons, one), near))
    :edges_overlap(one, other, from) =>
      edge_pairs(polygons, one, other).any(((first, second)) => run_along_from(first, second, from))
    :stray_hole(polygon, at) =>
      probes_around(polygons, at).any(probe => layers(polygons[polygon], probe) < 0)
    :polygons_overlap(one, other, at) => one != other
      and probes_around(polygons, at)
        .any(probe => layers(polygons[one], probe) > 0 and layers(polygons[other], probe) > 0)
  }
}

// The same for a map, where different rings may run along each other, and only the walls of two
// polygons may not cross.
pub fn has_flaw_as_map(polygons: [Polygon], flaw: Flaw) -> Bool {
  has_flaw(polygons, flaw) and match flaw {
    :edges_overlap(one, other, _) => one == other
    :crossing(one, other, near) if one.polygon != other.polygon => {
      [first, second] = [one, other].map(
        name => walls(polygons[name.polygon], ring_named(polygons, name))
      ) else panic("there are two")
      first.any(wall => second.any(another => cross_near(wall, another, near)))
    }
    else => true
  }
}
