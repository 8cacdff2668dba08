# Reviews

## 2027-01-07, of 37f5416

One bug was found, in speed. No answer was wrong, and nothing panicked.

### Bug: long, thin shapes of uneven lengths take quadratic time

**Input.** A rectangle with 25,000 thin slots, one above another, whose ends don't line up:

    python3 -c 'import json, random as r; r.seed(1); k = 25000; W = 10**9
    box = lambda a, b, c, d: [[a,b], [c,b], [c,d], [a,d]]
    holes = [box(r.randint(1, W-1), 3*i+1, r.randint(W+1, 2*W-1), 3*i+2) for i in range(k)]
    print(json.dumps({"polygons": [{"outline": box(0, 0, 2*W, 3*k+1), "holes": holes}]}))' > slots.json
    time tmp/main slots.json > /dev/null

It needs no holes. This is the area under a noisy graph, with 100,000 samples:

    python3 -c 'import json, random as r; r.seed(1); n = 100000
    top = [[x, r.randint(1, 10**9)] for x in range(n, -1, -1)]
    print(json.dumps({"polygons": [{"outline": [[0,0], [n,0]] + top}]}))' > graph.json
    time tmp/main graph.json > /dev/null

**The right answer** is a cut in a few seconds. Both are valid, and use 10 of the 15 digits that are
allowed. README.md says that 100,000 corners take "a second or two, however the shape is turned", and
a million usually 10 to 20 s. The same slots with their ends lined up take 0.6 s.

**What it did.** It cut them, but the slots took 60 s and the graph 35 s. Twice the corners take
about four times as long. These were timed three at a time, so they're a little slower:

| Corners | 25,000 | 50,000 | 100,000 | 200,000 |
|-|-|-|-|-|
| Slots | 4 s | 18 s | 71 s | 271 s |
| Graph | 3 s | 10 s | 43 s | 133 s |

It takes shapes that are very thin for their length, and eases as they get shorter. At 100,000
corners, with 10^7 in place of 10^9, they took 27 s and 11 s. With 10^5 they took 4 s and 2 s. A graph
of a million samples up to 10^7 took 130 s. Standing the slots upright didn't help, and nor did
`--map --drop-straight`.

### For the owner to decide

NOTES.md names both of these, and they look deliberate.

- **A pipe hides a file from the `--svg` check.** `cat level.json | cutter --svg level.json` replaces
  the shape with its drawing, and exits with 0. `cutter level.json --svg out | cat > out` loses the
  pieces in the same way. Should `--svg` refuse to replace a file that isn't a drawing?
- **`--map --drop-straight` keeps some corners that the ticket would leave out.** Take the wall
  `[[0,0],[9,0],[9,2],[0,2]]` and the road `[[4,2],[5,2],[5,6],[4,6]]`, with `-m 4`. The wall keeps the
  road's two corners, and comes out as two pieces where the ticket's rule gives one. Leaving them out
  would break the rule that pieces touch only along whole edges. This is the open question in NOTES.md.

### What was tried

- About 66,000 small shapes and maps, each with and without `--map` and `--drop-straight`, against a
  separate exact model. About 8,000 were valid maps, and half of those were valid without `--map` too.
  They were crowded with touching rings, and mirrored, skewed and scaled up to 15 digits. What's
  refused, the flaw and its place, the pieces' boundaries, the corners left out, merges, order, shared
  edges and zones all agreed.
- About 700 cuts were the same with and without `--map`. About 2,500 drawings were well-formed, with the
  right number of edges in each style. No drawing was looked at as a picture.
- 46 kinds of shape of about 100,000 corners or more, such as rings, stars, spirals, fractals, crates
  and thousands of holes that meet at a point. Apart from the bug's kinds, each took 7 s at most.
- Odd JSON: repeated fields, two documents, a byte order mark, a file cut short, numbers out of range or
  not whole, and the program's own output. Odd options too. Each was read rightly or refused.
- `--svg` onto the input by a link, a hard link or `<`, onto the output by `>`, and onto a device, a
  folder or a missing folder, and printing to a full disk. Nothing was lost.

## 2027-01-07, a second review, of 3d02d6b

One more bug was found, also in speed. No answer was wrong, and nothing panicked. The code hasn't
changed since the review above, so its bug and its questions still stand.

### Bug: a tall level with scattered holes takes minutes, and the same level on its side takes seconds

**Input.** A level 10,000 wide and 10,000,000 tall, with 25,000 square holes of 10 by 10 scattered in
it, so 100,000 corners. A fourth argument gives the same level a quarter turn.

    cat > field.py <<'END'
    import json, random as r, sys; r.seed(1); k, w, h = map(int, sys.argv[1:4])
    box = lambda x, y, a, b: [[x,y], [x+a,y], [x+a,y+b], [x,y+b]]
    holes = [box(20*(c%w)+5, 20*(c//w)+5, 10, 10) for c in r.sample(range(w*h), k)]
    rings = [box(0, 0, 20*w, 20*h)] + holes
    if sys.argv[4:]: rings = [[[y, -x] for x, y in ring] for ring in rings]
    print(json.dumps({"polygons": [{"outline": rings[0], "holes": rings[1:]}]}))
    END
    python3 field.py 25000 500 500000 > tall.json
    python3 field.py 25000 500 500000 turned > wide.json
    time tmp/main tall.json > /dev/null
    time tmp/main wide.json > /dev/null

**The right answer** is a cut in about the same time either way. README.md says that 100,000 corners
take "a second or two, however the shape is turned", and a million usually 10 to 20 s.

**What it did.** It cut both, but the tall one took 18 times as long, and the gap grows with the number
of holes. These were timed one at a time:

| Corners | 50,000 | 100,000 | 200,000 | 400,000 |
|-|-|-|-|-|
| Tall | 6 s | 29 s | 93 s | 407 s |
| On its side | 0.6 s | 1.6 s | 2.6 s | 6.4 s |

It eases as the level gets squarer. At 100,000 corners, a level 100 times as tall as it's wide took
14 s, one 10 times as tall took 6 s, and a square one took 3 to 4 s. With a million corners,
`field.py 250000 5000 500000` was stopped after 500 s, and took 26 s on its side.

Unlike the bug above, this needs no thin slots or teeth, and turning the shape makes it go away. So try
a fix on both.

### For the owner to decide

- **A very large drawing doesn't open in librsvg.** With `python3 field.py 55000 700 700 | tmp/main
  --svg big.svg`, which is 220,000 corners, the run exits with 0, but librsvg 2.54 refuses the drawing
  with "XML parse error … Premature end of data in tag g". So it did for a map of 450 by 450 tiles.
  Those of up to 200,000 corners opened, and most larger ones didn't. This looks like that viewer's
  limit, so it isn't counted as a bug: a refused drawing that was checked is well-formed, and opened
  once its long paths were split into short ones. No browser was tried. Should drawings this large
  open everywhere?

### What was tried

The review above compared small shapes with a model, and read drawings as text. This one took
middling sizes, pictures, and the same shape turned.

- About 2,500 shapes and maps of up to 7,000 corners, built from random triangles so that the answer
  was known. They had rings that touch themselves and each other, holes along outlines, corners a
  hair off a line, and skews of up to 15 digits. Each was cut, with and without `--drop-straight`. The
  areas, shared edges, zones and corners left out were right, and no two pieces could be merged.
- Each of those with one corner moved, three times. None panicked, and `--drop-straight` never changed
  a refusal.
- About 400 cuts with `--drop-straight` matched those of the same polygon with its straight corners
  taken out by hand, and its outline and list of holes reversed.
- Both examples and a tile map, rendered and looked at. The pieces, holes and three styles of edge
  were right.
- About 45 large shapes, such as fields of holes, shafts, rivers, traced discs and pie slices, many
  turned both ways, and some with a limit of a million corners. Only the tall fields were far slower
  than README.md says. Nine large invalid inputs, such as 25,000 copies of one ring, were refused at once.
- File names that aren't UTF-8 or begin with a dash, `<(…)`, named pipes, closed streams, a dangling
  link, a private drawing's mode, and the input named by way of `..`. JSON in UTF-16, with escaped
  names, or nested a million deep. Each worked or was refused, and nothing was lost.
