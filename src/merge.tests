import ./ears
import ./shapes { ring }

// Returns the pieces in a fixed order, each starting from its leftmost corner.
fn merged(outline: Str, limit: CornerLimit) -> List<List<Point>> {
  var pieces = into_convex_pieces(Mesh(ears.clip_while_quick(ring(outline)).triangles), limit)
  for edit piece in pieces {
    piece.rotate_left(piece.find_min_by(corner => corner) else 0)
  }

  pieces.sorted()
}

const hexagon = "0,2 1,0 4,0 5,2 4,4 1,4"

test "a convex outline becomes one piece if it's within the limit" {
  expect merged(hexagon, each(6, 7, Int.max_value())) == [ring(hexagon)]
}

test "no piece has more corners than the limit" {
  expect merged(hexagon, 5).map(piece => piece.size).sorted() == [3, 5]
  expect merged(hexagon, 3).map(piece => piece.size) == [3, 3, 3, 3]
}

test "a diagonal stays if the joined piece would have a dent" {
  expect merged("0,0 4,1 8,0 4,9", 8) == [ring("0,0 4,1 4,9"), ring("4,1 8,0 4,9")]
}

test "a straight corner is kept, and counts toward the limit" {
  expect merged("0,0 2,0 4,0 2,3", 4) == [ring("0,0 2,0 4,0 2,3")]
  expect merged("0,0 2,0 4,0 2,3", 3) == [ring("0,0 2,0 2,3"), ring("2,0 4,0 2,3")]
}

test "a curve gets fewer pieces than from removing its longest diagonals first" {
  mesh = Mesh(ears.clip_while_quick(List.filled_by(200, x => Point { x, y: x * x })).triangles)
  longest_first = diagonals_of(mesh).sorted_by(diagonal => -diagonal.length_squared)
  expect into_convex_pieces(mesh, 8).size < merge_in_order(mesh, longest_first, 8).size
}
