// Clips ears off a ring, until it's all triangles or the ears get too slow to find. An ear is a
// corner that turns left, and whose triangle with its two neighbors holds no other corner.
import ./geometry { Edge, Point, Triangle, turn }
import ./point_tree { PointTree }

// `rest` has the edges of the ring that's left if the clipping was given up, and else none.
pub data Clipped { triangles: List<Triangle>, rest: List<Edge> = [] }

// What to do about a corner that turns left. Giving up leaves it and all the others as they are.
pub type Verdict = clip | skip | give_up

// A corner's neighbors among the corners that remain, as positions in the ring.
data Neighbors { before: Int, after: Int }

// A corner that turns left. It's out of date once either of its neighbors has been clipped.
data Candidate { cut_length: i128, corner: Int, neighbors: Neighbors }

// Short cuts come first, which avoids fans of slivers that couldn't be merged.
fn comes_first(one: Candidate, other: Candidate) -> Bool {
  (one.cut_length, one.corner) < (other.cut_length, other.corner)
}

fn triangle_at(ring: [Point], corner: Int, neighbors: Neighbors) -> Triangle {
  Triangle { a: ring[neighbors.before], b: ring[corner], c: ring[neighbors.after] }
}

fn candidate_at(ring: [Point], corner: Int, neighbors: Neighbors) -> Candidate? {
  Triangle { a, b, c } = triangle_at(ring, corner, neighbors)
  if turn(a, b, c) <= 0 { return none }
  Candidate { cut_length: Edge { from: a, to: c }.length_squared(), corner, neighbors }
}

fn neighbors_in(ring: [Point], corner: Int) -> Neighbors {
  Neighbors { before: (corner - 1).floor_mod(ring.size), after: (corner + 1) % ring.size }
}

fn edges_left(ring: [Point], remaining: [Neighbors?]) -> List<Edge> {
  var edges = List<Edge>()
  for corner, around in remaining {
    if around is some(neighbors) {
      edges.push(Edge { from: ring[corner], to: ring[neighbors.after] })
    }
  }

  edges
}

// The ring has its inside on its left. It may pass through a point more than once, and run both
// ways along a bridge, but it may not cross itself. `judge` has to tell which corners are ears.
pub fn clip(ring: [Point], judge: fn(Triangle) -> Verdict) -> Clipped {
  require ring.size >= 3

  var remaining: List<Neighbors?> = List.filled(ring.size, none)
  var candidates = Heap<Candidate>()
  for corner in 0..ring.size {
    neighbors = neighbors_in(ring, corner)
    remaining[corner] = neighbors
    if candidate_at(ring, corner, neighbors) is some(candidate) {
      candidates.push(candidate, comes_first)
    }
  }

  var triangles = List<Triangle>()
  while triangles.size < ring.size - 2 {
    Candidate { corner, neighbors, .. } =
      candidates.pop(comes_first) else panic("every ring has an ear")
    if remaining[corner] != neighbors { continue }
    triangle = triangle_at(ring, corner, neighbors)
    match judge(triangle) {
      :clip => triangles.push(triangle)
      :skip => continue
      :give_up => return Clipped { triangles, rest: edges_left(ring, remaining) }
    }

    remaining[corner] = none
    for side in [neighbors.before, neighbors.after] {
      edit around = remaining[side] else panic("a corner's neighbors remain")
      if around.after == corner {
        around.after = neighbors.after
      } else {
        around.before = neighbors.before
      }

      if candidate_at(ring, side, around) is some(candidate) {
        candidates.push(candidate, comes_first)
      }
    }
  }

  Clipped { triangles }
}

// True if the point is inside the triangle or on a side, and isn't one of its corners. A point on a
// side has to count, or the corners that lie in a line would be left with no area to make a piece.
fn blocks(point: Point, triangle: Triangle) -> Bool {
  Triangle { a, b, c } = triangle
  point != a
    and point != b
    and point != c
    and turn(a, b, point) >= 0
    and turn(b, c, point) >= 0
    and turn(c, a, point) >= 0
}

// Returns whether a dent blocks the triangle, and how many looks at the tree's frames that took.
fn search(dents: PointTree, triangle: Triangle) -> (Bool, Int) {
  var looks = 0
  is_blocked = dents.any(
    frame => {
      looks += 1
      frame.may_meet(triangle.a, triangle.b, triangle.c)
    },
    dent => blocks(dent, triangle),
  )

  (is_blocked, looks)
}

// How much searching a ring is worth. Each search gets some looks for free. A few long searches are
// harmless, so their further looks come out of a reserve, which is larger for a larger ring.
pub data Patience { free_looks: Int, reserve_per_corner: Int }

// Ordinary ears need fewer than these free looks, and a tree of 512 dents doesn't have that many
// frames. A long sliver among scattered dents can need thousands. Changing either number changes
// which large shapes are left to ridges, and so their pieces.
pub const usual_patience = Patience { free_looks: 64, reserve_per_corner: 4 }

// Finds the ears of any ring by searching for corners that block them, and gives up once the
// reserve has run out.
pub fn clip_while_quick(ring: [Point], patience: Patience = usual_patience) -> Clipped {
  // If a triangle holds any corner then it holds one that doesn't turn left, so only those are
  // searched. A clipped corner is outside of what remains, so the list never has to change.
  var dents = List<Point>()
  for corner, point in ring {
    if candidate_at(ring, corner, neighbors_in(ring, corner)) is none { dents.push(point) }
  }

  dent_tree = PointTree(dents)
  var reserve = ring.size * patience.reserve_per_corner
  clip(ring, triangle => {
    (is_blocked, looks) = search(dent_tree, triangle)
    reserve -= max(looks - patience.free_looks, 0)
    if reserve < 0 { :give_up } else if is_blocked { :skip } else { :clip }
  })
}
