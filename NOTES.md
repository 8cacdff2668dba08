# Notes

## Open questions about the spec
- **Does a corner on a straight line count toward the corner limit?** Here it does. Every corner is
  kept, so neighbors always share a whole edge and no corner lands in the middle of another piece's
  edge. The price is more pieces for an outline with many corners in a line.
- **May outlines and holes touch?** Here they may touch at points, as the tiles of a map do
  diagonally. Edges that run along each other are refused, even those of two separate polygons.

## Rules that must always hold
1. No piece has a dent.
2. The pieces never overlap, and their areas add up exactly to the original's.
3. No piece has zero area, even when many corners lie in a line.
4. Two pieces are merged only if the result is convex and within my corner limit.
5. Every corner of a piece is one of my original corners.
6. The shared edges are exactly the edges that two pieces have in common.
7. A shape that can't be cut is refused with a reason, and never cut wrongly.
