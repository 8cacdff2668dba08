# Reviews

## 2027-01-07, of 37f5416

One bug was found, in speed. No answer was wrong, and nothing panicked.

### Bug: long, thin shapes of uneven lengths take quadratic time

**Input.** A rectangle with 25,000 thin slots, one above another, whose ends don't line up:

    python3 -c 'import json, random as r; r.seed(1); k = 25000; W = 10**9
    box = lambda a, b, c, d: [[a,b], [c,b], [c,d], [a,d]]
    holes = [box(r.randint(1, W-1), 3*i+1, r.randint(W+1, 2*W-1), 3*i+2) for i in range(k)]
    print(json.dumps({"polygons": [{"outline": box(0, 0, 2*W, 3*k+1), "holes": holes}]}))' > slots.json
    time tmp/main slots.json > /dev/null

It needs no holes. This is the area under a noisy graph, with 100,000 samples:

    python3 -c 'import json, random as r; r.seed(1); n = 100000
    top = [[x, r.randint(1, 10**9)] for x in range(n, -1, -1)]
    print(json.dumps({"polygons": [{"outline": [[0,0], [n,0]] + top}]}))' > graph.json
    time tmp/main graph.json > /dev/null

**The right answer** is a cut in a few seconds. Both are valid, and use 10 of the 15 digits that are
allowed. README.md says that 100,000 corners take "a second or two, however the shape is turned", and
a million usually 10 to 20 s. The same slots with their ends lined up take 0.6 s.

**What it did.** It cut them, but the slots took 60 s and the graph 35 s. Twice the corners take
about four times as long. These were timed three at a time, so they're a little slower:

| Corners | 25,000 | 50,000 | 100,000 | 200,000 |
|-|-|-|-|-|
| Slots | 4 s | 18 s | 71 s | 271 s |
| Graph | 3 s | 10 s | 43 s | 133 s |

It takes shapes that are very thin for their length, and eases as they get shorter. At 100,000
corners, with 10^7 in place of 10^9, they took 27 s and 11 s. With 10^5 they took 4 s and 2 s. A graph
of a million samples up to 10^7 took 130 s. Standing the slots upright didn't help, and nor did
`--map --drop-straight`.

### For the owner to decide

NOTES.md names both of these, and they look deliberate.

- **A pipe hides a file from the `--svg` check.** `cat level.json | cutter --svg level.json` replaces
  the shape with its drawing, and exits with 0. `cutter level.json --svg out | cat > out` loses the
  pieces in the same way. Should `--svg` refuse to replace a file that isn't a drawing?
- **`--map --drop-straight` keeps some corners that the ticket would leave out.** Take the wall
  `[[0,0],[9,0],[9,2],[0,2]]` and the road `[[4,2],[5,2],[5,6],[4,6]]`, with `-m 4`. The wall keeps the
  road's two corners, and comes out as two pieces where the ticket's rule gives one. Leaving them out
  would break the rule that pieces touch only along whole edges. This is the open question in NOTES.md.

### What was tried

- About 66,000 small shapes and maps, each with and without `--map` and `--drop-straight`, against a
  separate exact model. About 8,000 were valid maps, and half of those were valid without `--map` too.
  They were crowded with touching rings, and mirrored, skewed and scaled up to 15 digits. What's
  refused, the flaw and its place, the pieces' boundaries, the corners left out, merges, order, shared
  edges and zones all agreed.
- About 700 cuts were the same with and without `--map`. About 2,500 drawings were well-formed, with the
  right number of edges in each style. No drawing was looked at as a picture.
- 46 kinds of shape of about 100,000 corners or more, such as rings, stars, spirals, fractals, crates
  and thousands of holes that meet at a point. Apart from the bug's kinds, each took 7 s at most.
- Odd JSON: repeated fields, two documents, a byte order mark, a file cut short, numbers out of range or
  not whole, and the program's own output. Odd options too. Each was read rightly or refused.
- `--svg` onto the input by a link, a hard link or `<`, onto the output by `>`, and onto a device, a
  folder or a missing folder, and printing to a full disk. Nothing was lost.
