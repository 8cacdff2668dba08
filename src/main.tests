// These tests run the real main on a simulated machine.
import file_details
import json { Json }
import server/scenarios { CommandResult, read_file, read_file_bytes, run_command, write_file }
import ./geometry { Edge, Point }
import ./model
import ./pieces { Piece, SharedEdge }
import ./shapes { point, ring, shape }

// Shapes are written as `shapes.shape` reads them.
const arrow = "0,0 3,1 7,0 3,4"
const wedge = "0,0 4,0 0,3"
const slab = "0,0 5,0 5,2 0,2"

fn as_input(text: Str) -> Text {
  given =
    shape(text).map(polygon => "\{\"outline\": {polygon.outline}, \"holes\": {polygon.holes}}")
  "\{\"polygons\": [{given.join(", ")}]}"
}

fn with_tool(scene: fn()) {
  scenarios.run(main, autostart: false, files: [("arrow.json", as_input(arrow))], scene)
}

// Gives the shape to the command on standard input.
fn run_on(text: Str, options: Str = "") -> CommandResult {
  run_command(options, input: as_input(text))
}

// Takes the lines of the pieces and of the shared edges.
fn success<Area: Shown>(area: Area, pieces: [Str], shared: [Str]) -> CommandResult {
  lists = [pieces, shared].map(lines => if lines.is_empty() {
    "[]"
  } else {
    "[\n    {lines.join(",\n    ")}\n  ]"
  })

  CommandResult {
    stdout: "\{\n  \"area\": {area},\n  \"pieces\": {lists[0]},\n  \"shared_edges\": {lists[1]}\n}\n",
  }
}

fn refusal(exit_code: u8, message: Str) -> CommandResult {
  CommandResult { exit_code, stderr: "cutter: {message}\n" }
}

const not_a_drawing = "--svg names a file that's not a drawing"

fn arrow_pieces() -> CommandResult {
  success(
    "10.5",
    [
      `{"polygon": 0, "area": 4.5, "corners": [[0, 0], [3, 1], [3, 4]]}`,
      `{"polygon": 0, "area": 6, "corners": [[3, 1], [7, 0], [3, 4]]}`,
    ],
    [`{"pieces": [0, 1], "from": [3, 1], "to": [3, 4]}`],
  )
}

fn wedge_pieces() -> CommandResult {
  success(6, [`{"polygon": 0, "area": 6, "corners": [[0, 0], [4, 0], [0, 3]]}`], [])
}

fn slab_pieces() -> CommandResult {
  success(10, [`{"polygon": 0, "area": 10, "corners": [[0, 0], [5, 0], [5, 2], [0, 2]]}`], [])
}

// An answer, as it's read back from the JSON.
data PrintedPiece is Json { polygon: Int, area: F64, corners: List<(Int, Int)> }
data PrintedEdge is Json { pieces: (Int, Int), from: (Int, Int), to: (Int, Int) }
data Printed is Json { area: F64, pieces: List<PrintedPiece>, shared_edges: List<PrintedEdge> }

fn point_at(pair: (Int, Int)) -> Point { point(pair.0, pair.1) }

// How many of a drawing's first four bytes a file begins with.
type Near = Int where 0 <= it <= 4

// Cutting and printing.

test "reads a file or standard input" with scenarios {
  with_tool(() => {
    expect run_command("arrow.json") == arrow_pieces()
    expect run_on(arrow) == arrow_pieces()
    expect run_on(arrow, "-") == arrow_pieces()
  })
}

test "holes may be left out of the JSON, and so may spaces" with scenarios {
  with_tool(() => {
    expect run_command("", input: `{"polygons":[{"outline":[[0,0],[3,1],[7,0],[3,4]]}]}`)
      == arrow_pieces()
  })
}

test "a picture frame is four pieces, each beside two others" with scenarios {
  with_tool(() => {
    write_file("frame.json", as_input("0,0 9,0 9,9 0,9 / 3,3 6,3 6,6 3,6"))
    expect run_command("frame.json") == success(
      72,
      [
        `{"polygon": 0, "area": 18, "corners": [[0, 0], [3, 3], [3, 6], [0, 9]]}`,
        `{"polygon": 0, "area": 18, "corners": [[0, 0], [9, 0], [6, 3], [3, 3]]}`,
        `{"polygon": 0, "area": 18, "corners": [[0, 9], [3, 6], [6, 6], [9, 9]]}`,
        `{"polygon": 0, "area": 18, "corners": [[6, 3], [9, 0], [9, 9], [6, 6]]}`,
      ],
      [
        `{"pieces": [0, 1], "from": [0, 0], "to": [3, 3]}`,
        `{"pieces": [0, 2], "from": [3, 6], "to": [0, 9]}`,
        `{"pieces": [1, 3], "from": [9, 0], "to": [6, 3]}`,
        `{"pieces": [2, 3], "from": [6, 6], "to": [9, 9]}`,
      ],
    )
  })
}

test "a straight corner counts toward the limit, in a ring that runs clockwise" with scenarios {
  with_tool(() => {
    expect run_on("-1,2 2,-1 -1,-1 -4,-1", "--max-corners 3 -") == success(
      9,
      [
        `{"polygon": 0, "area": 4.5, "corners": [[-4, -1], [-1, -1], [-1, 2]]}`,
        `{"polygon": 0, "area": 4.5, "corners": [[-1, -1], [2, -1], [-1, 2]]}`,
      ],
      [`{"pieces": [0, 1], "from": [-1, -1], "to": [-1, 2]}`],
    )
  })
}

test "a hole may pinch a polygon into parts, and hold an island" with scenarios {
  with_tool(() => {
    expect run_on("0,0 12,0 0,12 / 6,0 6,6 0,6; 4,4 5,4 4,5") == success(
      "54.5",
      [
        `{"polygon": 0, "area": 18, "corners": [[0, 0], [6, 0], [0, 6]]}`,
        `{"polygon": 0, "area": 18, "corners": [[0, 6], [6, 6], [0, 12]]}`,
        `{"polygon": 0, "area": 18, "corners": [[6, 0], [12, 0], [6, 6]]}`,
        `{"polygon": 1, "area": 0.5, "corners": [[4, 4], [5, 4], [4, 5]]}`,
      ],
      [],
    )
  })
}

test "what's printed follows every rule when it's read back" with scenarios {
  text = each(
    "3,3 6,3 4,4 3,6; 0,0 0,9 9,9 9,0 / 1,1 8,1 8,8 1,8; 9,4 12,0 11,4 12,9",
    "0,0 8,0 8,8 0,8 / 4,0 8,4 4,8 0,4; 4,0 5,4 4,8 3,4",
    "7,0 12,0 12,5 7,5 / 8,1 9,1 8,2 / 10,3 11,3 11,4; 0,0 5,0 5,5 0,5 / 1,1 1,2 2,1",
  )
  limit = each(3, 5)
  with_tool(() => {
    printed = json.decode_strict<Printed>(run_on(text, "-m {limit}").stdout)
    pieces = printed.pieces.map(piece => Piece {
      corners: piece.corners.map(point_at),
      polygon: piece.polygon,
    })

    shared = printed.shared_edges.map(found => SharedEdge {
      left: found.pieces.0,
      right: found.pieces.1,
      edge: Edge { from: point_at(found.from), to: point_at(found.to) },
    })

    model.expect_right_pieces(shape(text), limit, pieces)
    model.expect_right_neighbors(pieces, limit, shared)
    areas = pieces.map(piece => F64(model.twice_area(piece.corners)) / 2.0)
    expect printed.pieces.map(piece => piece.area) == areas and printed.area == areas.sum()
  })
}

test "no polygons make no pieces" with scenarios {
  options = each("", "--map --drop-straight")
  with_tool(() => {
    expect run_command(options, input: `{"polygons": []}`) == success(0, [], [])
  })
}

test "the corner limit is 8 unless it's chosen" with scenarios {
  octagon = "1,0 2,0 3,1 3,2 2,3 1,3 0,2 0,1"
  with_tool(() => {
    for (options, corners, count) in [
      ("", octagon, 1),
      ("", "{octagon} 0,0", 2),
      ("--max-corners 9", "{octagon} 0,0", 1),
      ("-m 3", octagon, 6),
    ] {
      expect run_on(corners, options).stdout.count("corners") == count
    }
  })
}

test "the area is exact at the largest coordinates" with scenarios {
  far = 999_999_999_999_999
  with_tool(() => {
    expect run_on("-{far},-{far} {far - 1},-{far} {far},{far - 1}").stdout
      .contains("\"area\": 1999999999999994000000000000004.5,")
  })
}

// Refusals.

test "a shape that can't be cut is refused with a reason" with scenarios {
  with_tool(() => {
    for (text, message) in [
      ("0,0 4,4 4,0 0,4", "polygons[0].outline crosses itself near [2, 2]"),
      ("0,0 10,9 10,0 0,5", "polygons[0].outline crosses itself near [4, 3]"),
      ("0,0 4,4", "polygons[0].outline needs at least 3 corners"),
    ] {
      expect run_on(text) == refusal(1, message)
    }
  })
}

test "so is JSON that isn't a shape" with scenarios {
  misspelled = `"polygons[0]": line 1: hole isn't allowed here. Did you mean holes?`
  with_tool(() => {
    for (input, message) in [
      (
        `{"polygons": [{"outline": [[0,0.5]]}]}`,
        `"polygons[0].outline[0][1]": must be a whole number`,
      ),
      (
        `{"polygons": [{"outline": [[0,1000000000000000]]}]}`,
        `"polygons[0].outline[0][1]": must be -999999999999999 to 999999999999999`,
      ),
      (
        `{"polygons": [{"outline": [[0,1,2]]}]}`,
        `"polygons[0].outline[0][2]": has the wrong number of items`,
      ),
      (as_input(arrow).replace("holes", "hole"), misspelled),
      (as_input("0,0 9,0 0,9 / 1,1 2,1 1,2").replace("holes", "hole"), misspelled),
      ("", "must be JSON, but is empty"),
    ] {
      expect run_command("", input: input) == refusal(1, message)
    }
  })
}

test "a bad option or a missing file exits with 2" with scenarios {
  with_tool(() => {
    expect run_command("x") == refusal(2, `"x": no such file or folder`)
    expect run_command("arrow.json -m 2")
      == refusal(2, "--max-corners must be at least 3 (see --help)")
    expect run_on(wedge, "-m 2") == refusal(2, "--max-corners must be at least 3 (see --help)")
  })
}

// Saving a drawing, with --svg.

test "--svg saves a drawing as well" with scenarios {
  with_tool(() => {
    expect run_command("arrow.json --svg out.svg") == arrow_pieces()
    expect read_file("out.svg")?.count("<polygon") == 2
  })
}

test "a drawing never replaces the input, and isn't made for bad input" with scenarios {
  with_tool(() => {
    expect run_command("arrow.json --svg ./arrow.json") == refusal(2, "--svg names the input file")
    expect read_file("arrow.json") == as_input(arrow)
    expect run_on("", "--svg out.svg").exit_code == 1
    expect read_file("out.svg") is none
  })
}

test "a drawing doesn't replace a level that's piped in" with scenarios {
  with_tool(() => {
    write_file("level.json", as_input(wedge))
    expect run_on(wedge, "--svg level.json") == refusal(2, not_a_drawing)
    expect run_command("level.json --svg level.json") == refusal(2, "--svg names the input file")
    expect run_command("level.json") == wedge_pieces()
  })
}

test "another level is refused whatever its name, before the shape is read" with scenarios {
  with_tool(() => {
    write_file("broken.json", `{"polygons": [`)
    write_file("other.svg", as_input(slab))
    expect run_command("broken.json --svg other.svg") == refusal(2, not_a_drawing)
    expect run_command("other.svg") == slab_pieces()
  })
}

test "a drawing replaces an empty file, and then an earlier drawing" with scenarios {
  with_tool(() => {
    write_file("picture", "")
    expect run_on(wedge, "--svg picture") == wedge_pieces()
    expect read_file("picture")?.contains("viewBox='0 0 840 640'") == true
    expect run_on(slab, "--svg picture") == slab_pieces()
    expect read_file("picture")?.contains("viewBox='0 0 840 360'") == true
  })
}

test "a file is replaced just when it's empty or begins as a drawing does" (
  near: Near,
  rest: List<u8>,
) with scenarios {
  contents = concat(["<svg"[..near], rest])
  with_tool(() => {
    write_file("out", contents)
    outcome = run_command("arrow.json --svg out")
    if contents.is_empty() or contents.starts_with("<svg") {
      expect outcome == arrow_pieces()
      expect read_file("out")?.count("<polygon") == 2
    } else {
      expect outcome == refusal(2, not_a_drawing) and read_file_bytes("out") == contents
    }
  })
}

test "a file that can't be read isn't replaced" with scenarios {
  contents = each("", "<svg/>", as_input(wedge))
  with_tool(() => {
    write_file("out", contents)
    scenarios.main_host().edit_disk(disk => {
      with Fs, Disk, FileInfo, FileControl = edit disk {
        file_details.chmod("out", 0o200) catch _ { panic("it exists") }
      }
    })

    expect run_command("arrow.json --svg out") == refusal(2, not_a_drawing)
    expect read_file("out") == contents
  })
}

test "a level that's saved while the shape is being read isn't replaced" with scenarios {
  with_tool(() => {
    cutting = scenarios.start_command("--svg level.json")
    expect cutting.wait_for_exit(1s) is none
    write_file("level.json", as_input(wedge))
    cutting.type_text(as_input(wedge))
    cutting.close_input()
    expect cutting.wait_for_exit(1s) == 2 and cutting.stdout() == ""
    expect cutting.stderr().contains(not_a_drawing) and read_file("level.json") == as_input(wedge)
  })
}

test "straight corners are left out of the drawing too" with scenarios {
  with_tool(() => {
    _ = run_command("arrow.json --svg plain.svg")
    expect run_on("0,0 3,1 7,0 6,1 4,3 3,4", "--drop-straight --svg out.svg") == arrow_pieces()
    expect read_file("out.svg") is some(picture) and read_file("plain.svg") == picture
  })
}

// Maps, with --map.

test "polygons may lie side by side only with --map, and may never overlap" with scenarios {
  beside = "0,0 4,0 4,4 0,4; 4,0 8,0 8,4 4,4"
  twice = "0,0 4,0 4,4 0,4; 0,4 4,4 4,0 0,0"
  with_tool(() => {
    expect run_on(beside)
      == refusal(1, "polygons[1].outline runs along polygons[0].outline from [4, 0]")
    expect run_on(beside, "--map").stdout
      .contains(`{"pieces": [0, 1], "from": [4, 0], "to": [4, 4]}`)
    expect run_on(twice, "--map") == refusal(1, "polygons[1] overlaps polygons[0] at [0, 0]")
  })
}

test "a border is split at both sides' corners, and touching at a point joins no zones"
    with scenarios {
  with_tool(() => {
    expect run_on("4,1 6,1 6,3 4,3 4,2; 6,3 7,3 7,4 6,4; 0,0 4,0 4,4 0,4", "--map") == success(
      21,
      [
        `{"polygon": 0, "zone": 0, "area": 4, "corners": [[4, 1], [6, 1], [6, 3], [4, 3], [4, 2]]}`,
        `{"polygon": 1, "zone": 1, "area": 1, "corners": [[6, 3], [7, 3], [7, 4], [6, 4]]}`,
        `{"polygon": 2, "zone": 0, "area": 16, "corners": [[0, 0], [4, 0], [4, 1], [4, 2], [4, 3], [4, 4], [0, 4]]}`,
      ],
      [
        `{"pieces": [0, 2], "from": [4, 2], "to": [4, 1]}`,
        `{"pieces": [0, 2], "from": [4, 3], "to": [4, 2]}`,
      ],
    )
  })
}

test "holes may split a polygon into zones" with scenarios {
  with_tool(() => {
    expect run_on("0,0 9,0 9,2 0,2 / 3,0 5,0 5,1 3,1 / 3,1 5,1 5,2 3,2", "--map") == success(
      14,
      [
        `{"polygon": 0, "zone": 0, "area": 6, "corners": [[0, 0], [3, 0], [3, 1], [3, 2], [0, 2]]}`,
        `{"polygon": 0, "zone": 1, "area": 8, "corners": [[5, 0], [9, 0], [9, 2], [5, 2], [5, 1]]}`,
      ],
      [],
    )
  })
}

test "a ring that touches itself at a point makes two zones" with scenarios {
  with_tool(() => {
    expect run_on("0,0 1,0 1,1 2,1 2,2 1,2 1,1 0,1", "--map") == success(
      2,
      [
        `{"polygon": 0, "zone": 0, "area": 1, "corners": [[0, 0], [1, 0], [1, 1], [0, 1]]}`,
        `{"polygon": 0, "zone": 1, "area": 1, "corners": [[1, 1], [2, 1], [2, 2], [1, 2]]}`,
      ],
      [],
    )
  })
}

test "a road may cross where a hole runs along its outline" with scenarios {
  with_tool(() => {
    expect run_on("0,0 6,0 6,4 0,4 / 2,0 4,0 4,4 2,4; 2,-1 4,-1 4,5 2,5", "--map") == success(
      28,
      [
        `{"polygon": 0, "zone": 0, "area": 8, "corners": [[0, 0], [2, 0], [2, 4], [0, 4]]}`,
        `{"polygon": 0, "zone": 0, "area": 8, "corners": [[4, 0], [6, 0], [6, 4], [4, 4]]}`,
        `{"polygon": 1, "zone": 0, "area": 12, "corners": [[2, -1], [4, -1], [4, 0], [4, 4], [4, 5], [2, 5], [2, 4], [2, 0]]}`,
      ],
      [
        `{"pieces": [0, 2], "from": [2, 0], "to": [2, 4]}`,
        `{"pieces": [1, 2], "from": [4, 4], "to": [4, 0]}`,
      ],
    )
  })
}

test "a polygon with nothing left has no pieces, and the next keeps its number" with scenarios {
  with_tool(() => {
    expect run_on("0,0 2,0 2,2 0,2 / 0,0 2,0 2,2 0,2; 1,0 4,0 4,3 1,3", "--map") == success(
      9,
      [`{"polygon": 1, "zone": 0, "area": 9, "corners": [[1, 0], [4, 0], [4, 3], [1, 3]]}`],
      [],
    )
  })
}

test "a neighbor's corner counts toward the limit" with scenarios {
  with_tool(() => {
    expect run_on("0,0 4,2 1,4; 0,0 2,-1 2,1", "--map -m 3") == success(
      9,
      [
        `{"polygon": 0, "zone": 0, "area": 3.5, "corners": [[0, 0], [2, 1], [1, 4]]}`,
        `{"polygon": 0, "zone": 0, "area": 3.5, "corners": [[1, 4], [2, 1], [4, 2]]}`,
        `{"polygon": 1, "zone": 0, "area": 2, "corners": [[0, 0], [2, -1], [2, 1]]}`,
      ],
      [
        `{"pieces": [0, 1], "from": [2, 1], "to": [1, 4]}`,
        `{"pieces": [0, 2], "from": [0, 0], "to": [2, 1]}`,
      ],
    )
  })
}

test "a map's hole may not lie against the outside of its outline" with scenarios {
  with_tool(() => {
    expect run_on("0,0 4,0 4,4 0,4 / 4,1 6,1 6,3 4,3", "--map") == refusal(
      1,
      "a hole of polygons[0] is outside its outline or inside another hole, at [4, 1]",
    )
  })
}

// Straight corners, with --drop-straight.

test "a traced platform is one piece, wherever its ring starts" with scenarios {
  with_tool(() => {
    expect run_on("2,0 1,0 0,0 0,1 1,1 2,1 3,1 4,1 5,1 5,0 4,0 3,0 3,0 2,0", "--drop-straight")
      == success(5, [`{"polygon": 0, "area": 5, "corners": [[0, 0], [5, 0], [5, 1], [0, 1]]}`], [])
  })
}

test "straight corners on a slant don't count toward the limit" with scenarios {
  with_tool(() => {
    expect run_on("0,0 3,1 6,2 10,1 14,0 9,5 6,8 3,4", "--drop-straight -m 3") == success(
      42,
      [
        `{"polygon": 0, "area": 18, "corners": [[0, 0], [6, 2], [6, 8]]}`,
        `{"polygon": 0, "area": 24, "corners": [[6, 2], [14, 0], [6, 8]]}`,
      ],
      [`{"pieces": [0, 1], "from": [6, 2], "to": [6, 8]}`],
    )
  })
}

test "the slightest bend is a real corner" with scenarios {
  far = 999_999_999_999_999
  corners = "0,0 {far - 1},{far - 2} {far},{far - 1} 0,{far - 1}"
  area = "499999999999998500000000000001.5"
  with_tool(() => {
    expect run_on("{corners} 0,7", "--drop-straight")
      == success(area, ["\{\"polygon\": 0, \"area\": {area}, \"corners\": {ring(corners)}}"], [])
  })
}

test "a straight corner stays where a hole's tip touches it" with scenarios {
  with_tool(() => {
    expect run_on("0,0 2,0 4,0 8,0 0,8 / 4,0 4,4 2,4 0,4", "--drop-straight") == success(
      24,
      [
        `{"polygon": 0, "area": 8, "corners": [[0, 0], [4, 0], [0, 4]]}`,
        `{"polygon": 0, "area": 8, "corners": [[0, 4], [4, 4], [0, 8]]}`,
        `{"polygon": 0, "area": 8, "corners": [[4, 0], [8, 0], [4, 4]]}`,
      ],
      [],
    )
  })
}

test "another polygon's tip doesn't split a straight edge" with scenarios {
  with_tool(() => {
    expect run_on("0,0 4,0 4,4 0,4; 4,2 7,0 7,4", "--drop-straight -m 4") == success(
      22,
      [
        `{"polygon": 0, "area": 16, "corners": [[0, 0], [4, 0], [4, 4], [0, 4]]}`,
        `{"polygon": 1, "area": 6, "corners": [[4, 2], [7, 0], [7, 4]]}`,
      ],
      [],
    )
  })
}

test "crates in a row make one straight wall" with scenarios {
  with_tool(() => {
    expect run_on(
      "0,0 9,0 9,2 0,2 / 3,0 5,0 5,1 3,1 / 3,1 5,1 5,2 3,2",
      "--drop-straight --map -m 4",
    )
      == success(
        14,
        [
          `{"polygon": 0, "zone": 0, "area": 6, "corners": [[0, 0], [3, 0], [3, 2], [0, 2]]}`,
          `{"polygon": 0, "zone": 1, "area": 8, "corners": [[5, 0], [9, 0], [9, 2], [5, 2]]}`,
        ],
        [],
      )
  })
}

test "a straight border is one shared edge" with scenarios {
  with_tool(() => {
    expect run_on("0,0 2,0 4,0 4,1 4,2 4,4 0,4; 4,0 6,0 6,4 4,4 4,3 4,2", "--drop-straight --map")
      == success(
        24,
        [
          `{"polygon": 0, "zone": 0, "area": 16, "corners": [[0, 0], [4, 0], [4, 4], [0, 4]]}`,
          `{"polygon": 1, "zone": 0, "area": 8, "corners": [[4, 0], [6, 0], [6, 4], [4, 4]]}`,
        ],
        [`{"pieces": [0, 1], "from": [4, 0], "to": [4, 4]}`],
      )
  })
}

test "a ring that doubles back is still refused" with scenarios {
  with_tool(() => {
    expect run_on("0,0 6,0 4,0 4,4 0,4", "--drop-straight")
      == refusal(1, "polygons[0].outline runs along itself from [4, 0]")
  })
}

test "a wall keeps the corners where a road ends against it, so they're one zone" with scenarios {
  with_tool(() => {
    expect run_on("0,0 4,0 4,4 0,4; 4,1 6,1 6,3 4,3 4,2", "--drop-straight --map") == success(
      20,
      [
        `{"polygon": 0, "zone": 0, "area": 16, "corners": [[0, 0], [4, 0], [4, 1], [4, 3], [4, 4], [0, 4]]}`,
        `{"polygon": 1, "zone": 0, "area": 4, "corners": [[4, 1], [6, 1], [6, 3], [4, 3]]}`,
      ],
      [`{"pieces": [0, 1], "from": [4, 1], "to": [4, 3]}`],
    )
  })
}
