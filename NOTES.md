# Notes

## Open questions about the spec
None.

## Rules that must always hold
These hold with any options.

1. No piece has a dent.
2. The pieces with a polygon's number cover just that polygon, whether or not its straight corners
   are left out. No two pieces overlap, and their areas add up exactly to the original's.
3. No piece has zero area, even when many corners lie in a line.
4. Two pieces are merged only if the result is convex and within my corner limit.
5. Every corner of a piece is one of my original corners.
6. Wherever two pieces touch along a line, whatever their polygons, that line is made of whole edges
   of both. The shared edges are exactly those edges, each listed once.
7. A shape that can't be cut is refused with a reason, and never cut wrongly. The flaw that's
   reported is really there, at the place that's given. `--drop-straight` changes neither what's
   refused nor the message.
8. Two pieces have the same zone exactly when I can walk from one to the other across shared edges.
9. Saving a drawing never replaces a file that holds something other than a drawing.
10. A drawing of any size shows every piece, and each edge once, in its right style.
11. Tall levels and thin, uneven shapes take time that grows about as their corners do, however
    they're turned.

## Other rules
A ring is an outline or a hole.

### Input and refusals
- A corner that's repeated at once, or repeated at the end to close the ring, counts once. A ring
  needs three corners after that.
- A list of no polygons gives no pieces. An unknown field, or a number such as 1.0, is refused.
- A ring may touch itself at a point, but may not cross itself there, even if the lobes that meet
  there wouldn't overlap. It may not run along itself, even with `--map`.
- Two different rings that cross only at corners are refused as a stray hole or as an overlap.
- With `--map`, a refusal never names what that option allows. A ring that's given twice is refused
  as an overlap, or as a hole inside another.
- Only one flaw is reported, and then nothing is printed or drawn.

### Pieces
- Where a corner touches the middle of another edge, even another polygon's, it becomes a corner of
  the pieces along that edge, unless `--drop-straight` leaves it out.
- Pieces are listed by polygon, and then by their corners, which start from the leftmost (the lowest
  of those, in a tie). Shared edges are listed by their pieces, and then by `from`: x, and then y.
- A large polygon may be cut differently, and into more or fewer pieces, once it's turned.

### With `--map`
- Where a hole runs along its outline or another hole, that stretch is no edge of the polygon. It
  isn't drawn, and other polygons may cross it. All that's asked of two polygons is that their areas
  don't overlap.
- Holes may split a polygon into parts, which keep its number, or leave it with no pieces.
- A corner that doesn't touch its own polygon's area is dropped, and splits nothing.

### With `--drop-straight`
- A corner is straight, for a polygon, where just two of that polygon's edges meet and one goes
  exactly straight on from the other. It may be on a ring, or be another polygon's tip. So the
  slightest bend stays, and so does a point where a hole's tip touches the outline.
- With `--map`, that goes by the edges that the polygon has left, so holes in a row make one wall.
- On a border, a corner is left out only if it's straight for both polygons, and otherwise it counts
  toward the limit of both. A neighbor that touches only at a point keeps its corner, and adds none.
- The pieces are those that I'd get by taking the straight corners out by hand, unless another
  polygon's tip touches an edge, which would then be split there.

### With `--svg`
- The drawing is 800 pixels on its longer side, plus a margin.
- No piece or path in it takes more than 100,000 bytes, unless a single piece has so many corners
  that it needs more.
- An existing file is replaced only if it's empty or its first four bytes are `<svg`. Any other, or
  one that can't be read, is refused as "not a drawing". The input file and the one that the pieces
  are printed to are always refused. Pipes, devices and standard streams are just written to.
- The file is checked before the shape is read, and again just before it's saved. Being the input
  file is reported first, then being the output, and then not being a drawing. What another program
  writes to it during the save itself can still be lost.
