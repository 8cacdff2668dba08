# Convex Piece Cutter

Cuts polygons with holes into a short list of convex pieces, using only the original corners, for
physics and navigation code. It bridges each hole to the outside, clips off triangles, flips poor
diagonals to better ones, and then removes diagonals wherever the joined piece stays convex and within
a corner limit. No two pieces of one polygon could be merged further, but a shorter list may exist.
Where triangles are slow to find, it first divides what's left into parts that need no search.

## Running it

Build it with `stet release -o out/cutter`. Then:

    $ echo '{"polygons": [{"outline": [[0,0], [3,1], [7,0], [3,4]]}]}' | out/cutter
    {
      "area": 10.5,
      "pieces": [
        {"polygon": 0, "area": 4.5, "corners": [[0, 0], [3, 1], [3, 4]]},
        {"polygon": 0, "area": 6, "corners": [[3, 1], [7, 0], [3, 4]]}
      ],
      "shared_edges": [
        {"pieces": [0, 1], "from": [3, 1], "to": [3, 4]}
      ]
    }

This one has holes and an island, and saves a drawing too:

    $ out/cutter examples/courtyard.json --max-corners 6 --svg courtyard.svg

The corner limit is 8 unless you choose another, from 3 up.

**Input.** Each polygon has an `outline`, and may have `holes`. Coordinates are whole numbers of up
to 15 digits, with y pointing up. Outlines and holes may run in either direction and may touch at
points, but they may not cross, and polygons may not overlap. Edges may run along each other only
with `--map`.

**Output.** A piece's corners run counterclockwise, and `polygon` says which polygon it came from.
Going along a shared edge from `from` to `to`, the first of its `pieces` is on the left. Both are
numbered from 0. Areas are exact.

**The drawing.** `--svg` replaces an existing file only if it's empty or its first four bytes are
`<svg`. Any other, or one that can't be read, is refused as "not a drawing" and left untouched. So
are the input file and the one that the pieces are printed to, each with its own message. Pipes,
devices and standard streams are just written to. A file at the far end of a pipe looks like any
other empty one, so `--svg out | cat > out` still loses the pieces.

No piece or path in a drawing takes more than 100,000 bytes, unless a single piece has so many
corners that it needs more. In librsvg 2.54, drawings of levels with up to a million corners (424,000
pieces) were seen to open. That viewer allows a million elements, and each piece takes two, so it
refused one of 507,000 pieces. No browser was tried.

**Exit codes.** 1 means that the input was refused, with a message that says where and why. A
crossing is given as the whole point nearest to it. 2 means a wrong option, or a file that couldn't
be read or written, or that `--svg` may not replace.

**Speed.** 100,000 corners take a second or two at most, however the shape is turned, and four
times the corners take four to six times as long. These were measured on one machine:

| Corners | 100,000 | 400,000 | A million |
|-|-|-|-|
| A level 1,000 times as tall as it's wide, with scattered holes | 1.2 s | 5.4 s | 17 s |
| The same on its side | 0.9 s | 5.1 s | 15 s |
| Thin slots with random ends | 1.1 s | 5.0 s | 15 s |
| The area under a graph of random heights | 0.6 s | 3.5 s | 10 s |

A million corners take up to 650 MB. Of 38 shapes that were tried, none was far slower than these. The
slowest was a square level crowded with holes, at 26 s for a million. From about 400,000 corners, a
shape that's all long, smooth walls, such as one huge traced room, may take twice as long per corner
as a smaller one. A map is about as fast: 25,000 square tiles take under a second. With
`--drop-straight`, a million corners that are nearly all straight take a few seconds.

## Maps

With `--map`, the parts of a level may lie side by side. Here a hole cuts a lawn in two, and a road
runs through the gap, beside the left half:

    $ echo '{"polygons": [
        {"outline": [[0,0], [9,0], [9,4], [0,4]], "holes": [[[3,0], [6,0], [6,4], [3,4]]]},
        {"outline": [[3,-1], [5,-1], [5,5], [3,5]]}]}' | out/cutter --map
    {
      "area": 36,
      "pieces": [
        {"polygon": 0, "zone": 0, "area": 12, "corners": [[0, 0], [3, 0], [3, 4], [0, 4]]},
        {"polygon": 0, "zone": 1, "area": 12, "corners": [[6, 0], [9, 0], [9, 4], [6, 4]]},
        {"polygon": 1, "zone": 0, "area": 12, "corners": [[3, -1], [5, -1], [5, 5], [3, 5], [3, 4], [3, 0]]}
      ],
      "shared_edges": [
        {"pieces": [0, 2], "from": [3, 0], "to": [3, 4]}
      ]
    }

This larger one has crates against a wall and an island in a pond:

    $ out/cutter examples/level.json --map --svg level.svg

- **Holes** may run along their outline or each other. Such a stretch is no edge of the polygon, so
  it isn't drawn, and other polygons may cross it. Holes may split a polygon, or leave nothing of it.
- **Polygons** may run along each other, as long as their areas don't overlap. Their pieces share
  edges, perhaps several in a line, but are never merged.
- **A corner** that no longer touches its own polygon's area is dropped. Every other is a corner of
  each piece that it touches, on both sides of a border, and counts toward the limit, unless
  `--drop-straight` leaves it out.
- **Zones** say which pieces can be reached from which, across shared edges. Touching at a point
  joins nothing. They're numbered from 0, in the order of their first pieces.
- **In the drawing,** a border between polygons is dashed and red. An edge with a piece on one side
  only is thick, and an edge inside a polygon is thin.

## Corners on a straight line

An outline that's traced from tiles has a corner at every tile, and those use up the limit. With
`--drop-straight` they're left out, and the pieces are cut from the corners that remain:

    $ echo '{"polygons": [{"outline": [[0,0], [1,0], [2,0], [3,0], [3,1], [2,1], [1,1], [0,1]]}]}' |
        out/cutter --drop-straight --max-corners 4
    {
      "area": 3,
      "pieces": [
        {"polygon": 0, "area": 3, "corners": [[0, 0], [3, 0], [3, 1], [0, 1]]}
      ],
      "shared_edges": []
    }

It works with the other options, and changes neither the shape nor what's refused.

- **A corner is straight,** for a polygon, where just two of that polygon's edges meet and one goes
  exactly straight on from the other. It may be on an outline or a hole, or be another polygon's tip.
- **The slightest bend stays.** So does a point where more than two of the polygon's own edges meet,
  as when a hole's tip touches the outline.
- **With `--map`,** it goes by the edges that the polygon has left, so crates in a row make one wall.
- **On a border,** a corner is left out only if it's straight for both polygons. Where a narrow road
  ends against a long wall, the wall keeps the road's two corners, and they count toward its limit.
  Otherwise the two wouldn't share a whole edge. A neighbor that touches only at a point adds none.

## How sure it is

The checks and proofs start from the polygons as they were read, and end with the pieces, shared
edges and zones as they were found. Reading the JSON, printing and drawing are only tested. All of
this holds with `--map` and `--drop-straight` too.

**Checked on every run.** Every cut goes through a final check, in exact arithmetic. If that ever
failed, the program would stop with exit code 101 and print no pieces. It's proved that the check
can't be skipped, and that a cut which passes it keeps each of these rules (the claims on `cut` in
src/cutter.stet, in terms that src/rules.stet defines).
- No piece has a dent: none of its corners is on the outer side of any of its edges.
- Each piece has an area above zero, and is within the corner limit.
- Every corner of a piece is a corner that you gave, of some polygon. That a piece has another
  polygon's corner only where the two polygons touch is only tested.
- The areas add up exactly to the original's, for each polygon and in all.
- No point is in two pieces, even those of different polygons.
- A polygon's pieces cover just the points that are inside its outline and outside its holes.
- Each edge of a piece lies along its polygon's outline or a hole, or is a whole edge of a neighbor.
  Only with `--drop-straight` may it span several of your edges in a line.
- With `--map`, wherever two pieces touch along a line, that line is made of whole edges of both.

Listing the shared edges also checks that no two pieces have the same edge the same way around, and
that neighbors are two different pieces. Without `--map`, it checks that they're of one polygon.

In these rules, a point's coordinates may be fractions, and a point that's right on an edge counts
for just one side of it. "Inside" goes by how often an outline or a hole winds around the point. That's
the usual meaning unless it crosses itself, and refusing one that does is only tested.

**Proved.**
- The shared edges are exactly those that two pieces have in common, each listed once, with the
  earlier piece on its left.
- The pieces that go into the JSON and the drawing are the cut of the polygons that were read, with
  the limit that you chose, and with `--map` and `--drop-straight` just when you asked for them.
- Polygons are refused with `--drop-straight` just when they are without it, and for the same flaw.
  If they're cut, the final check makes sure that each polygon's pieces cover the same points either
  way. It isn't proved that the option never makes a run stop with exit code 101.
- Two pieces have the same zone exactly when a chain of shared edges joins them. Zones are numbered
  from 0, in the order of their first pieces.
- Given two edges, the test of whether they cross is exact, and the place that it gives is the whole
  point nearest to where they do. Picking the two edges is only tested.
- The test of whether three corners turn left, turn right or lie in a line is exact, and can't
  overflow.

**Only tested,** mostly against a slow model on crowded little grids, and on shapes of 100,000 corners.
- Every valid shape or map gets cut, and so passes the final check. Every other is refused.
- The outlines or holes that a refusal names really have that flaw, at the place that it gives.
- No two pieces of one polygon are left that could be merged.
- A map's pieces have just the corners that touch their own polygon's area, and have each of those
  that they touch, apart from the straight ones with `--drop-straight`.
- `--drop-straight` leaves out just the corners that are described above.
- A shape that's cut without `--map` gets the same pieces with it.
- The pieces and the shared edges are listed in order.
- The JSON is read rightly, and the printed JSON and the drawing show the pieces, shared edges and
  zones that were found, with each edge once and in its right style, and no path that's too long.
- Saving the drawing replaces only an empty file or a drawing, and not one that's given as the input
  or the output. What another program writes to it during the save itself can still be lost.
- The time grows about as the corners do, for long saws, fences and spirals, and for tall levels,
  uneven slots and noisy graphs, whether they're turned, mirrored or slanted.
