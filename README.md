# Convex Piece Cutter

Cuts polygons with holes into a short list of convex pieces, using only the original corners, for
physics and navigation code. It bridges each hole to the outside, clips off triangles, flips long
diagonals to short ones, and then removes diagonals wherever the joined piece stays convex and within
a corner limit. No two of the pieces could be merged further, but a shorter list may exist.

## Running it

Build it with `stet release -o out/cutter`. Then:

    $ echo '{"polygons": [{"outline": [[0,0], [3,1], [7,0], [3,4]]}]}' | out/cutter
    {
      "area": 10.5,
      "pieces": [
        {"polygon": 0, "area": 4.5, "corners": [[0, 0], [3, 1], [3, 4]]},
        {"polygon": 0, "area": 6, "corners": [[3, 1], [7, 0], [3, 4]]}
      ],
      "shared_edges": [
        {"pieces": [0, 1], "from": [3, 1], "to": [3, 4]}
      ]
    }

This one has holes and an island, and saves a drawing too:

    $ out/cutter examples/courtyard.json --max-corners 6 --svg courtyard.svg

The corner limit is 8 unless you choose another, from 3 up.

**Input.** Each polygon has an `outline`, and may have `holes`. Coordinates are whole numbers of up
to 15 digits, with y pointing up. Outlines and holes may run in either direction and may touch at
points, but they may not cross or run along each other, and polygons may not overlap.

**Output.** A piece's corners run counterclockwise, and `polygon` says which polygon it came from.
Going along a shared edge from `from` to `to`, the first of its `pieces` is on the left. Both are
numbered from 0. Areas are exact.

**Exit codes.** 1 means that the input was refused, with a message that says where and why. 2 means
a wrong option, or a file that couldn't be read or written.

**Speed.** 100,000 corners take a second or two, and a million scattered among holes about 12 s and
600 MB. For very long combs and corridors, the time grows with the square of the corners: the
slowest that were tried took 10 s for 100,000 and 70 s for 500,000.

## How sure it is

**Checked on every run,** in exact arithmetic. If the check ever failed, the program would stop with
exit code 101 and print no pieces.
- Each piece is convex, has an area above zero, is within the limit and has only original corners.
- The pieces' areas add up exactly to the original's.
- The pieces' edges pair off, apart from just those of the boundary.

**Proved.**
- The cutter returns no pieces that haven't passed that check.
- Pieces that pass it never overlap, leave no gap and don't stick out: a point that the boundary
  goes around once is in exactly one piece, and a point outside is in none (src/coverage.stet).
- The test of whether three corners turn left, turn right or lie in a line is exact, and can't
  overflow.

**Only tested,** mostly against a slow model on crowded little grids, and on shapes of 100,000 corners.
- Every valid shape gets cut, and every other is refused. That includes finding the boundary that the
  proof speaks of, and that it goes around no point twice.
- No two pieces are left that could be merged.
- The shared edges, each piece's polygon number, the JSON and the drawing are right.
