# Notes

## Open questions about the spec
None.

## Rules that must always hold
1. No piece has a dent.
2. The pieces never overlap, and their areas add up exactly to the original's.
3. No piece has zero area, even when many corners lie in a line.
4. Two pieces are merged only if the result is convex and within my corner limit.
5. Every corner of a piece is one of my original corners.
6. The shared edges are exactly the edges that two pieces have in common.
7. A shape that can't be cut is refused with a reason, and never cut wrongly. The flaw that's
   reported is really there, at the place that's given.
8. The pieces with a polygon's number cover just that polygon.
9. Wherever two pieces touch along a line, whatever their polygons, that line is made of whole edges
   of both, and each is listed once as shared.
10. Two pieces have the same zone exactly when I can walk from one to the other across shared edges.
11. Leaving out corners never changes the shape: each polygon's pieces cover just what they cover
    without `--drop-straight`.
12. An input is refused with `--drop-straight` just when it's refused without it, and with the same
    message.
13. Saving a drawing never replaces a file that holds something other than a drawing.
14. A drawing of any size shows every piece, and each edge once, in its right style.
15. Tall levels and thin, uneven shapes take time that grows about as their corners do, however
    they're turned.

All of them hold with `--map` and `--drop-straight` too.

## Other rules
- A corner that's repeated at once, or repeated at the end to close the ring, counts once. A ring
  needs three corners after that.
- Without `--drop-straight`, a corner on a straight line is kept, and counts toward the limit.
- Where a corner touches the middle of another edge, even another polygon's, it becomes a corner of
  the pieces along that edge, unless `--drop-straight` leaves it out.
- The list is short enough when no two pieces of one polygon could be merged.
- A ring may touch itself at a point, but may not cross itself there, even if the lobes that
  meet there wouldn't overlap.
- Pieces of different polygons are never merged. They share an edge only with `--map`.
- Pieces are listed by polygon, and then by their corners, which start from the leftmost (the lowest
  of those, in a tie). Shared edges are listed by their pieces, and then by `from`: x, and then y.
- A list of no polygons gives no pieces. An unknown field, or a number such as 1.0, is refused.
- Two different rings that cross only at corners are refused as a stray hole or as an overlap.
- Only one flaw is reported, and then nothing is printed or drawn.
- The file that `--svg` names is checked before the shape is read, and again just before it's saved.
  Being the input file is reported first, then being the output, and then not being a drawing.
- A large polygon may be cut differently, and into more or fewer pieces, once it's turned.
- The drawing is 800 pixels on its longer side, plus a margin. An edge with a piece on one side only
  is thick, a border between two polygons is dashed, and an edge inside a polygon is thin.

## Other rules with `--map`
- Edges of different rings may run along each other. A ring still may not run along itself.
- Where a hole runs along its outline or another hole, that stretch is no edge of the polygon. It
  isn't drawn, and other polygons may cross it.
- Holes may split a polygon into parts, which keep its number, or leave it with no pieces.
- All that's asked of two polygons is that their areas don't overlap.
- A corner that doesn't touch its own polygon's area is dropped, and splits nothing.
- Zones are numbered from 0, in the order of their first pieces. Touching at a point joins nothing.
- A refusal never names what `--map` allows. A ring that's given twice is refused as an overlap, or
  as a hole inside another.
- A shape that's cut without `--map` gets the same pieces and shared edges with it.

## Other rules with `--drop-straight`
- With `--map`, a straight corner stays where a neighbor has a real corner on their border, and
  counts toward the limit.
- A corner that's left out of one polygon stays in another for which it's a real corner.
- The pieces are those that I'd get by taking the straight corners out by hand, unless another
  polygon's tip touches an edge, which would then be split there.
