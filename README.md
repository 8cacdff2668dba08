# Convex Piece Cutter

Physics and navigation code usually accepts only convex shapes, which have no dents. A dent is a
corner that points inward. This command cuts polygons with holes into a short list of convex pieces,
using only the corners that you gave. It prints the pieces and the edges that neighbors share, and
it can draw them.

## Cutting a shape

Build the command with `stet release -o out/cutter`, and give it a shape as JSON:

    $ echo '{"polygons": [{"outline": [[0,0], [3,1], [7,0], [3,4]]}]}' | out/cutter
    {
      "area": 10.5,
      "pieces": [
        {"polygon": 0, "area": 4.5, "corners": [[0, 0], [3, 1], [3, 4]]},
        {"polygon": 0, "area": 6, "corners": [[3, 1], [7, 0], [3, 4]]}
      ],
      "shared_edges": [
        {"pieces": [0, 1], "from": [3, 1], "to": [3, 4]}
      ]
    }

Each polygon has an `outline`, and may have a list of `holes`. Coordinates are whole numbers of up
to 15 digits, with y pointing up. Outlines and holes may run in either direction and may touch at
points, but they may not cross or run along each other, and polygons may not overlap.

In the answer, polygons and pieces are numbered from 0, areas are exact, and corners run
counterclockwise. As you go along a shared edge, the first of its `pieces` is on your left. No two
pieces of one polygon could be merged, though a shorter list may exist.

The command exits with 1 if it refuses the input, and says where and why. It exits with 2 for a
wrong option, or for a file that it can't read, write or replace.

## Options

These examples read a file and save a drawing:

    $ out/cutter examples/courtyard.json --max-corners 6 --svg courtyard.svg
    $ out/cutter examples/level.json --map --drop-straight --svg level.svg

- **`--max-corners N`** limits the corners of a piece. The limit is 8 unless you choose another,
  from 3 up.
- **`--svg FILE`** saves a drawing. An edge with a piece on one side only is thick, an edge inside a
  polygon is thin, and a border between two polygons is dashed and red. It won't replace a file that
  holds anything but a drawing.
- **`--map`** lets polygons lie side by side, and lets holes run along their outline or each other.
  Pieces of different polygons then share edges, but are never merged. Each piece also gets a
  `zone`, which is the same for all the pieces that you can walk between across shared edges. Zones
  are numbered from 0, in the order of their first pieces.
- **`--drop-straight`** leaves out corners that lie on a straight line, such as those of an outline
  traced from tiles, which otherwise count toward the limit. A wall still keeps the corners where a
  neighbor ends against it.

NOTES.md has the finer rules for these options.

## Limits

A shape of 100,000 corners takes a second or two, however it's turned, and four times the corners
take four to six times as long. Maps are about as fast, so 25,000 square tiles take under a second.
With `--drop-straight`, a million corners that are nearly all straight take a few seconds. These
times were measured on one machine:

| Corners | 100,000 | 400,000 | A million |
|-|-|-|-|
| A level 1,000 times as tall as it's wide, with scattered holes | 1.2 s | 5.4 s | 17 s |
| The same on its side | 0.9 s | 5.1 s | 15 s |
| Thin slots with random ends | 1.1 s | 5.0 s | 15 s |
| The area under a graph of random heights | 0.6 s | 3.5 s | 10 s |

A million corners take up to 650 MB. The slowest of 38 shapes was a square level crowded with holes,
at 26 s for a million. From about 400,000 corners, a shape that's all long, smooth walls, such as
one huge traced room, may take twice as long per corner as a smaller one.

The largest drawing that was seen to open, in librsvg 2.54, had a million corners in 424,000 pieces.
That viewer refuses more than about 500,000 pieces. No browser was tried.

`--svg` can't see that a pipe leads to the same file, so `--svg out | cat > out` loses the pieces.

## What is proved and what is tested

All of this holds with any options. The proofs start from the polygons as they were read, and end
before the answer is printed or drawn.

**These rules are checked on every run.** If a cut ever failed its final check, the command would
exit with 101 and print no pieces. It's proved that the check can't be skipped, and that a cut which
passes it keeps each rule. The claims are on `cut` in src/cutter.stet.
- No piece has a dent, has zero area or is over the corner limit.
- Every corner of a piece is a corner that you gave, of some polygon.
- No two pieces overlap, and the areas add up exactly, for each polygon and in all.
- A polygon's pieces cover just what is inside its outline and outside its holes. "Inside" has its
  usual meaning unless one of those crosses itself, and refusing that is only tested.
- Each edge of a piece lies along its polygon's outline or a hole, or is a whole edge of a neighbor.
  Only with `--drop-straight` may it span several of your edges.
- With `--map`, wherever two pieces touch along a line, that line is made of whole edges of both.

**These are proved.**
- The pieces that are passed on to be printed and drawn are the cut of your polygons, with the
  options that you chose.
- The shared edges are exactly those that two pieces have in common. Each is listed once, with the
  earlier piece on its left.
- Two pieces have the same zone exactly when a chain of shared edges joins them, and zones are
  numbered as described above.
- `--drop-straight` changes neither which shapes are refused nor the flaw that's found.
- The tests of which way three corners turn, and of whether two edges cross, are exact. The place
  that's given for two edges that cross is the nearest whole point.

**These are only tested,** mostly against a slow model on small grids, and on shapes of 100,000
corners.
- Every valid shape is cut and passes the final check. Every other is refused, for a flaw that's
  really at the place that's given.
- No two pieces of one polygon are left that could be merged.
- A piece has each corner that touches it and no other, apart from those that NOTES.md says are
  dropped or left out.
- A shape that's cut without `--map` gets the same pieces and shared edges with it.
- The JSON is read rightly, and the answer and the drawing show what was found, in the right order
  and styles.
- A drawing replaces only an empty file or another drawing.
- The time grows about as the corners do.
