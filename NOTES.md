# Notes

## Open questions about the spec
- **Does a corner on a straight line count toward the corner limit?** Here it does. Every corner is
  kept, so neighbors always share a whole edge and no corner lands in the middle of another piece's
  edge. The price is more pieces for an outline with many corners in a line.
- **May outlines and holes touch?** Here they may touch at points, as the tiles of a map do
  diagonally. Edges that run along each other are refused, even those of two separate polygons.
- **Should one polygon's corner split another's edge?** Here it does, where it touches that edge. So
  a triangle becomes two pieces under a limit of 3, if a neighbor touches the middle of its side.
- **How short is "a short list"?** Here no two pieces could be merged, but the list isn't the
  shortest. One corridor of posts gets 33,335 pieces lying down and 41,549 upright.

## Rules that must always hold
1. No piece has a dent.
2. The pieces never overlap, and their areas add up exactly to the original's.
3. No piece has zero area, even when many corners lie in a line.
4. Two pieces are merged only if the result is convex and within my corner limit.
5. Every corner of a piece is one of my original corners.
6. The shared edges are exactly the edges that two pieces have in common.
7. A shape that can't be cut is refused with a reason, and never cut wrongly. The flaw that's
   reported is really there, at the place that's given.
8. The pieces with a polygon's number cover just that polygon.

## Other rules
- A corner that's repeated at once, or repeated at the end to close the ring, counts once. A ring
  needs three corners after that.
- Where a corner touches the middle of another edge, it becomes a corner of the pieces along that edge.
- A ring may touch itself at a point, but may not cross itself there, even if the lobes that
  meet there wouldn't overlap.
- Pieces of different polygons are never merged, and never share an edge.
- Pieces are listed by polygon, and then by their corners, which start from the leftmost (the lowest
  of those, in a tie). Shared edges are listed by their pieces.
- A list of no polygons gives no pieces. An unknown field, or a number such as 1.0, is refused.
- Two different rings that cross only at corners are refused as a stray hole or as an overlap.
- Only one flaw is reported, and then nothing is printed or drawn.
- `--svg` replaces an existing file, unless the shape is being read from it or the pieces are being
  printed to it, even by `<` or `>`. A file at the far end of a pipe can't be seen, and is replaced.
- The drawing is 800 pixels on its longer side, plus a margin. Original edges are thick, and shared
  edges are thin.
