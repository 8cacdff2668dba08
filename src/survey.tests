import ./geometry { edges_of }
import ./shapes { ring, shape }

fn verdict(text: Str) -> Text {
  _ = of_polygons(shape(text)) catch flaw { return flaw.message() }
  "fine"
}

const square = "0,0 9,0 9,9 0,9"

test "holes, islands and rings that touch at points are fine" {
  expect verdict("{square} / 1,1 2,1 1,2 / 5,5 6,5 5,6") == "fine"
  expect verdict("{square} / 1,1 8,1 8,8 1,8; 3,3 4,3 3,4") == "fine"
  expect verdict("{square} / 0,0 4,2 2,4 / 3,3 9,5 5,9") == "fine"
  expect verdict("0,0 1,0 1,1 2,1 2,2 1,2 1,1 0,1") == "fine"
}

test "an edge is split where a corner touches it" {
  [region] = of_polygons(shape("{square} / 4,0 5,2 3,2")).regions else panic("there's one polygon")
  expected = edges_of(ring("0,0 4,0 3,2 5,2 4,0 9,0 9,9 0,9"))
  expect region.edges.sorted() == expected.sorted()
}

test "rings may not cross, even at a corner" {
  expect verdict("0,0 4,4 4,0 0,4") == "polygons[0].outline crosses itself near [2, 2]"
  expect verdict("0,0 2,2 5,5 5,0 2,2 0,4") == "polygons[0].outline crosses itself near [2, 2]"
  expect verdict("{square} / 5,5 12,5 5,7")
    == "polygons[0].holes[0] crosses polygons[0].outline near [9, 5]"
}

test "a ring isn't said to cross itself at a corner where it only touches" {
  expect verdict("0,0 6,0 1,3 6,6 2,5 2,1 1,3 0,6")
    == "polygons[0].outline crosses itself near [2, 2]"
}

test "three lobes may meet at a corner, but not by going straight through it" {
  expect verdict("5,5 9,3 9,7 5,5 5,9 1,7 5,5 1,3 5,1") == "fine"
  expect verdict("5,5 9,3 9,7 5,5 1,3 5,1 5,5 5,9 1,7")
    == "polygons[0].outline crosses itself near [5, 5]"
}

test "a crossing is placed where the edges meet, however far that is from their ends" {
  expect verdict("0,0 1000,0 1000,1000 0,1000 / 990,900 1010,900 1010,910 990,910")
    == "polygons[0].holes[0] crosses polygons[0].outline near [1000, 900]"
}

test "a crossing is rounded to the nearest whole point, even at the largest coordinates" {
  expect verdict("0,0 10,7 10,0 0,2") == "polygons[0].outline crosses itself near [2, 2]"

  far = 999_999_999_999_999
  expect verdict("-{far},-{far} {far},{far} {far},-{far} -{far},0")
    == "polygons[0].outline crosses itself near [-333333333333333, -333333333333333]"
}

test "edges may not run along each other" {
  expect verdict("0,0 1,1 2,2") == "polygons[0].outline runs along itself from [0, 0]"
  expect verdict("{square} / 2,0 4,0 3,1")
    == "polygons[0].outline runs along polygons[0].holes[0] from [2, 0]"
  expect verdict("{square}; 9,0 12,0 9,9")
    == "polygons[1].outline runs along polygons[0].outline from [9, 0]"
}

test "a hole has to be in its own polygon, and in no other hole" {
  stray = "a hole of polygons[0] is outside its outline or inside another hole, at"
  expect verdict("{square} / 11,1 12,1 11,2") == "{stray} [11, 1]"
  expect verdict("{square} / 1,1 8,1 1,8 / 2,2 3,2 2,3") == "{stray} [2, 2]"
  expect verdict("{square} / 11,1 12,1 11,2; 10,0 20,0 10,9") == "{stray} [11, 1]"
  expect verdict("{square} / 9,2 12,3 9,4 7,3") == "{stray} [9, 2]"
}

test "polygons may not overlap" {
  expect verdict("{square}; 1,1 2,1 1,2") == "polygons[1] overlaps polygons[0] at [1, 1]"
}

fn map_verdict(text: Str) -> Text {
  _ = of_map(shape(text)) catch flaw { return flaw.message() }
  "fine"
}

test "a map's polygons may run along each other, but not overlap" {
  expect map_verdict("{square}; 9,0 12,0 9,9") == "fine"
  expect map_verdict("{square}; {square}") == "polygons[1] overlaps polygons[0] at [0, 0]"
  expect map_verdict("{square}; 2,9 4,9 3,8") == "polygons[1] overlaps polygons[0] at [2, 9]"
  expect map_verdict("{square}; 9,0 12,0 12,5 7,5 9,2")
    == "polygons[1].outline crosses polygons[0].outline near [9, 5]"
}

test "a map's ring may not run along itself or cross itself, even beside another" {
  expect map_verdict("0,0 0,9 -4,0; 0,0 4,0 0,4 0,6")
    == "polygons[1].outline runs along itself from [0, 4]"
  expect map_verdict("0,0 0,9 -4,0; 0,0 2,2 5,5 5,0 2,2 0,4")
    == "polygons[1].outline crosses itself near [2, 2]"
}

test "a map's hole may run along its outline or another hole, but only from the right side" {
  stray = "a hole of polygons[0] is outside its outline or inside another hole, at"
  expect map_verdict("{square} / 2,0 4,0 3,1 / 4,0 3,1 5,2") == "fine"
  expect map_verdict("{square} / {square}") == "fine"
  expect map_verdict("{square} / 9,1 11,1 11,3 9,3") == "{stray} [9, 1]"
  expect map_verdict("{square} / 1,1 2,1 1,2 / 1,1 2,1 1,2") == "{stray} [1, 1]"
  expect map_verdict("{square} / {square} / {square}") == "{stray} [0, 0]"
}

test "a map's ring is refused for its own flaw, even where nothing is left of its polygon" {
  bow_tie = "0,0 4,4 4,0 0,4"
  expect map_verdict("{bow_tie} / {bow_tie}") == "polygons[0].outline crosses itself near [2, 2]"
  expect map_verdict("{square} / 2,0 4,0 6,0")
    == "polygons[0].holes[0] runs along itself from [2, 0]"
}

test "a corner that a map's hole leaves behind splits nothing" {
  [_, beside] = of_map(shape("0,0 4,0 4,4 0,4 / 4,2 4,4 2,4; 4,0 6,0 4,6")).regions
    else panic("there are two polygons")
  expect beside.edges.sorted() == edges_of(ring("4,0 6,0 4,6 4,2")).sorted()
}
