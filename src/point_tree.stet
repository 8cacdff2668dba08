// A k-d tree of points, for finding one in a small area without looking at them all.
import sorted
import ./geometry { Bounds, Point }

const leaf_size = 8

// Node 1 holds all of the points. The two halves of node n's points are nodes 2n and 2n + 1.
pub type PointTree { points: List<Point>, bounds: List<Bounds?> }

pub fn PointTree.new(take points: List<Point>) -> PointTree {
  var tree = PointTree { points, bounds: [] }
  tree.arrange(1, 0, tree.points.size, by_x: true)
  tree
}

// The axes take turns. Always halving the longer side would leave the two walls of a corridor in
// every node, and a thin triangle between them would then visit them all.
fn PointTree.arrange(edit self, node: Int, from: Int, to: Int, by_x: Bool) {
  @bounds.grow_to(node + 1, none)
  bounds = Bounds.around(@points[from..to]) else return
  @bounds[node] = bounds
  if to - from <= leaf_size { return }

  middle = (from + to) / 2
  sorted.select_nth(edit @points[from..to], middle - from, (a, b) => if by_x {
    a < b
  } else {
    (a.y, a.x) < (b.y, b.x)
  })

  @arrange(2 * node, from, middle, not by_x)
  @arrange(2 * node + 1, middle, to, not by_x)
}

// True if any point matches. `may_hold` has to be true of all bounds that hold a point that does.
pub fn PointTree.any(self, may_hold: fn(Bounds) -> Bool, matches: fn(Point) -> Bool) -> Bool {
  @any_in(1, 0, @points.size, may_hold, matches)
}

fn PointTree.any_in(
  self,
  node: Int,
  from: Int,
  to: Int,
  may_hold: fn(Bounds) -> Bool,
  matches: fn(Point) -> Bool,
) -> Bool {
  bounds = @bounds[node] else return false
  if not may_hold(bounds) { return false }
  if to - from <= leaf_size { return @points[from..to].any(matches) }

  middle = (from + to) / 2
  @any_in(2 * node, from, middle, may_hold, matches)
    or @any_in(2 * node + 1, middle, to, may_hold, matches)
}
