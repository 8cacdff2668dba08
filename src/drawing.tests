import ./cutter
import ./shapes { shape }

fn picture_of(text: Str) -> Text { draw(cutter.cut(shape(text), 8)) }

test "a shape is scaled to fit with y upward, wherever it is" {
  picture =
    picture_of(each("0,0 4,0 0,2", "-900000000000000,-7 -899999999999992,-7 -900000000000000,-3"))
  expect picture.contains("viewBox='0 0 840 440'")
  expect picture.contains("<polygon points='20.00,420.00 820.00,420.00 20.00,20.00'")
}

test "each piece, shared edge and original edge is drawn once" {
  lines = picture_of("0,0 4,1 8,0 4,8").lines()
  expect lines.count(line => line.starts_with("<polygon")) == 2
  paths = lines.filter(line => line.starts_with("<path"))
  expect paths.map(path => path.count("M")) == [1, 4]
  expect paths[0].contains("'M420.00,720.00L420.00,20.00'")
}

test "a piece passes over its neighbor's color" {
  edge = Edge { from: Point { x: 0, y: 0 }, to: Point { x: 1, y: 0 } }
  expect choose_colors(8, [SharedEdge { left: 0, right: 7, edge }]) == [0, 1, 2, 3, 4, 5, 6, 1]
}

test "no pieces make a blank picture" { expect draw([]).contains("viewBox='0 0 40 40'") }

fn map_paths(text: Str) -> List<Text> {
  picture = draw(cutter.cut(shape(text), 8, is_map: true), is_map: true)
  picture.lines().filter(line => line.starts_with("<path")).map(line => "{line}")
}

test "a border is drawn once, and nothing else is dashed" {
  paths = map_paths("0,0 4,1 8,0 4,8; 8,0 8,8 4,8")
  expect paths.map(path => path.count("M")) == [1, 1, 5]
  expect paths.map(path => path.contains("stroke-dasharray")) == [false, true, false]
  expect paths[1].contains("'M820.00,820.00L420.00,20.00'")
}

test "nothing is drawn where a hole runs along its outline" {
  expect map_paths("0,0 4,0 4,4 0,4 / 0,0 4,0 0,4") == map_paths("4,0 4,4 0,4")
}

test "a path is split just when it would be longer than 100,000 bytes" {
  corner = Point { x: 1, y: 0 }
  view = View { bounds: Bounds { low: origin, high: Point { x: 1, y: 1 } } }
  edges = List.filled(3500, Edge { from: corner, to: corner })
  for (padding, sizes) in [(1957, [100_000]), (1958, [86_001, 16_001])] {
    paths = view.paths(edges, Style { ..thin, color: "x".repeat(padding) }, 1.0)
    expect paths.map(path => path.text().trim().size) == sizes[..]
  }
}

test "the page's far corner makes the longest segment" {
  corner = Point { x: 1, y: 0 }
  view = View { bounds: Bounds { low: origin, high: Point { x: 1, y: 1 } } }
  expect view.segment(Edge { from: corner, to: corner }).size == max_segment_bytes
}
