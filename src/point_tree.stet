// A k-d tree of points, for finding one in a small area without looking at them all. Each node has
// axes of its own, so it's as fast however the shape is turned.
import sorted
import ./frame { Frame }
import ./geometry { Point }

const leaf_size = 16

// Node 1 holds all of the points. The two halves of node n's points are nodes 2n and 2n + 1.
pub type PointTree { points: List<Point>, frames: List<Frame?> }

pub fn PointTree.new(take points: List<Point>) -> PointTree {
  var tree = PointTree { points, frames: [] }
  tree.arrange(1, 0, tree.points.size, may_part_rows: false)
  tree
}

// Every second split may part rows. Always halving the longer side would leave the two walls of a
// corridor in every node, and a thin triangle between them would then visit them all.
fn PointTree.arrange(edit self, node: Int, from: Int, to: Int, may_part_rows: Bool) {
  @frames.grow_to(node + 1, none)
  frame = Frame.around(@points[from..to]) else return
  @frames[node] = frame
  if to - from <= leaf_size { return }

  middle = (from + to) / 2
  parts_rows = may_part_rows and frame.has_lanes(@points[from..to])
  sorted.select_nth(edit @points[from..to], middle - from, (a, b) => if parts_rows {
    frame.across(a) < frame.across(b)
  } else {
    frame.along(a) < frame.along(b)
  })

  @arrange(2 * node, from, middle, not may_part_rows)
  @arrange(2 * node + 1, middle, to, not may_part_rows)
}

// True if any point matches. `may_hold` has to be true of each frame around a point that does.
pub fn PointTree.any(self, may_hold: fn(Frame) -> Bool, matches: fn(Point) -> Bool) -> Bool {
  @any_in(1, 0, @points.size, may_hold, matches)
}

fn PointTree.any_in(
  self,
  node: Int,
  from: Int,
  to: Int,
  may_hold: fn(Frame) -> Bool,
  matches: fn(Point) -> Bool,
) -> Bool {
  frame = @frames[node] else return false
  if not may_hold(frame) { return false }
  if to - from <= leaf_size { return @points[from..to].any(matches) }

  middle = (from + to) / 2
  @any_in(2 * node, from, middle, may_hold, matches)
    or @any_in(2 * node + 1, middle, to, may_hold, matches)
}
