import ./shapes { pieces_in, ring, shape }
import ./straight { Run }
import ./survey

fn passes(pieces: [Piece], polygons: [Polygon], hints: Hints, limit: Int = 8) -> Bool {
  is_right(pieces, polygons, hints, limit, is_map: false, drops_straight: false)
}

fn accepts(outline: Str, pieces: Str, limit: Int = 8) -> Bool {
  passes(pieces_in(pieces), shape(outline), survey.of_polygons(shape(outline)).hints, limit)
}

const square = "0,0 2,0 2,2 0,2"

test "a right cut passes" {
  expect accepts(square, square, limit: 4)
  expect accepts(square, "0,0 2,0 2,2; 0,0 2,2 0,2", limit: 3)
}

test "too many corners, a dent, a star and a flat piece don't" {
  expect not accepts(square, square, limit: 3)
  expect not accepts("0,0 4,1 8,0 4,9", "0,0 4,1 8,0 4,9")
  expect not accepts("0,0 4,1 8,0 8,9 0,9", "0,0 4,1 8,0 8,9 0,9")
  expect not is_good_piece(pieces_in("0,3 5,0 3,5 1,0 6,3")[0], 8)
  expect not accepts("0,0 1,0 2,0 0,2", "0,0 2,0 0,2; 0,0 1,0 2,0")
}

test "nor do a gap, an overlap with the right area, and a new corner" {
  expect not accepts(square, "0,0 2,0 2,2")
  expect not accepts(square, "0,0 2,0 2,2; 0,0 2,0 0,2")
  expect not accepts(square, "0,0 2,0 1,1; 1,1 2,0 2,2; 0,2 1,1 2,2; 0,0 1,1 0,2")
}

test "the areas have to be the same, and neither more nor less" {
  pieces = pieces_in(square)
  expect has_given_area(pieces, shape("0,0 0,5 2,0 / 0,0 1,2 1,0")[0])
  expect not has_given_area(pieces, shape(each("0,0 7,0 0,1", "0,0 9,0 0,1"))[0])
}

test "each piece has to name its own polygon, even if the areas are the same" {
  twins = shape("0,0 1,0 0,1; 5,0 6,0 5,1")
  hints = survey.of_polygons(twins).hints
  (one, other) = (each(-1..=2), each(-1..=2))
  expect passes(pieces_in("{one}: 0,0 1,0 0,1; {other}: 5,0 6,0 5,1"), twins, hints)
    == (one == 0 and other == 1)
}

test "an edge may be split only at a corner that's on it" {
  touching = shape("0,0 4,0 0,4; 1,-2 3,-2 2,0")
  hints = survey.of_polygons(touching).hints
  pieces = pieces_in("0: 0,0 2,0 4,0 0,4; 1: 1,-2 3,-2 2,0")
  expect passes(pieces, touching, hints)
  expect not make_up_each_polygon(pieces, touching, Hints {}, drops_straight: false)

  var misleading = Hints {}
  misleading.facing[edges_of(ring(square))[0]] = ring("1,-1")
  expect not fills(
    pieces_in("0,0 1,-1 2,0 2,2 0,2"),
    shape(square)[0],
    0,
    misleading,
    drops_straight: false,
  )
}

test "pieces that overlap don't pass, even if each is just what its polygon needs" {
  nested = shape("0,0 9,0 0,9; 1,1 2,1 1,2")
  pieces = pieces_in("0: 0,0 9,0 0,9; 1: 1,1 2,1 1,2")
  hints = survey.of_polygons(nested[..1]).hints
  expect make_up_each_polygon(pieces, nested, hints, drops_straight: false)
  expect not passes(pieces, nested, hints)
}

test "a corner may not land in the middle of a neighbor's edge" {
  notched = "0,0 4,0 4,2 2,2 2,4 0,4"
  expect accepts(notched, "0,0 4,0 2,2 0,4; 0,4 2,2 2,4; 2,2 4,0 4,2")
  expect not accepts(notched, "0,0 4,0 0,4; 0,4 2,2 2,4; 2,2 4,0 4,2")
}

test "a polygon may have no pieces only if its holes leave nothing of it" {
  emptied = shape("{square} / 0,0 2,0 2,2 / 0,0 2,2 0,2")
  hints = survey.of_map(emptied).hints
  expect passes([], emptied, hints)
  expect not passes([], shape("{square} / 0,0 2,0 2,2"), hints)
  expect not passes(pieces_in(square), emptied, hints)
}

test "a border has to be split alike on both sides" {
  expect has_whole_borders(pieces_in("0: 0,0 2,0 2,1 2,2; 1: 2,0 3,0 2,1"))
  expect not has_whole_borders(pieces_in("0: 0,0 2,0 2,2; 1: 2,0 3,0 2,1"))
}

// Each run is written as all of its corners.
fn runs_in(runs: Str) -> List<Run> {
  runs.split(';').map(text => {
    path = ring(text)
    Run { edge: Edge { from: path[0], to: path[path.size - 1] }, left_out: path[1..path.size - 1] }
  })
}

fn accepts_joined(outline: Str, piece: Str, runs: Str, drops_straight: Bool = true) -> Bool {
  hints = Hints { ..survey.of_polygons(shape(outline)).hints, runs: [runs_in(runs)] }
  is_right(pieces_in(piece), shape(outline), hints, 8, is_map: false, drops_straight)
}

test "an edge may join walls that are in a line, if a run lists them" {
  (outline, piece) = ("0,0 1,0 2,0 3,0 0,3", "0,0 3,0 0,3")
  expect accepts_joined(outline, piece, "0,0 1,0 2,0 3,0; 3,0 0,3; 0,3 0,0")
  expect not accepts_joined(outline, piece, "0,0 1,0 3,0; 3,0 0,3; 0,3 0,0")
  expect not accepts(outline, piece)
}

test "runs count for nothing unless straight corners are to be left out" {
  runs = "0,0 1,0 3,0; 3,0 0,3; 0,3 0,0"
  asked = each(false, true)
  expect accepts_joined("0,0 1,0 3,0 0,3", "0,0 3,0 0,3", runs, drops_straight: asked) == asked
}

test "a run needn't list a repeated corner twice" {
  expect accepts_joined("0,0 1,0 1,0 3,0 0,3 0,0", "0,0 3,0 0,3", "0,0 1,0 3,0; 3,0 0,3; 0,3 0,0")
}

test "a run can't smooth out a bend, even if the area stays the same" {
  expect not accepts_joined(
    "0,0 3,1 6,-1 9,0 0,9",
    "0,0 9,0 0,9",
    "0,0 3,1 6,-1 9,0; 9,0 0,9; 0,9 0,0",
  )
}

test "the whole check refuses a map whose border is joined on just one side" {
  beside = shape("0,0 2,0 2,2; 2,0 3,0 2,1")
  var surveyed = survey.of_map(beside)
  surveyed.drop_straight_corners()
  surveyed.hints.runs[0] = runs_in("0,0 2,0; 2,0 2,1 2,2; 2,2 0,0")
  pieces = pieces_in("0: 0,0 2,0 2,2; 1: 2,0 3,0 2,1")
  is_map = each(false, true)
  expect is_right(pieces, beside, surveyed.hints, 8, is_map, drops_straight: true) != is_map
}
