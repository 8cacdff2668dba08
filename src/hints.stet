// Gathers hints for the final check while a line sweeps across the polygons' edges.
import ./geometry { Edge, Point }
import ./straight { Run }
import ./sweep { Span, Stop }

// For an edge with the inside on its left, the corners that touch it, or that are straight above or
// below it across empty space, in order along it.
pub type Facing = Map<Edge, List<Point>>

// What the final check needs to know about the polygons' edges and the space around them. It's all
// tested there, so a mistake in it can't let a wrong cut through.
pub data Hints {
  facing: Facing = Map(),

  // For each of a map's polygons that has holes, the same among just its own rings. Its edges are
  // split at those corners and trimmed first, and `facing` is about the parts that are left.
  trims: Map<Int, Facing> = Map(),

  lowest: List<Point> = [],   // the corners with nothing below them, from left to right
  highest: List<Point> = [],  // and those with nothing above them

  // For each polygon, how its edges were joined when its straight corners were left out.
  runs: List<List<Run>> = [],
}

pub type HintFinder { edges: [Edge], found: Hints }

// Takes the edges that are swept.
pub fn HintFinder.new(edges: [Edge]) -> HintFinder { HintFinder { edges, found: Hints {} } }

fn HintFinder.note_facing(edit self, span: Span, corner: Point) {
  @found.facing.get_or_insert(@edges[span.source], []).push(corner)
}

pub fn HintFinder.visit(edit self, stop: Stop) {
  for span in stop.arriving {
    if span.right != stop.corner { @note_facing(span, stop.corner) }
  }

  match stop.below {
    some(span) => if not span.is_floor { @note_facing(span, stop.corner) }
    none => @found.lowest.push(stop.corner)
  }

  match stop.above {
    some(span) => if span.is_floor { @note_facing(span, stop.corner) }
    none => @found.highest.push(stop.corner)
  }
}

pub fn HintFinder.finish(take self) -> Hints {
  // The corners were noted from left to right.
  for edge, edit facing in @found.facing {
    if edge.to < edge.from { facing.reverse() }
  }

  take @found
}
