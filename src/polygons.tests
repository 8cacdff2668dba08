import ./shapes { ring, shape }

fn corners_of(text: Str) -> List<List<Point>> { rings_of(shape(text)).map(found => found.corners) }

test "outlines come out counterclockwise, and holes clockwise" {
  outline = each("0,0 9,0 0,9", "0,9 9,0 0,0")
  hole = each("1,1 1,2 2,1", "2,1 1,2 1,1")
  expect corners_of("{outline} / {hole}") == [ring("0,0 9,0 0,9"), ring("1,1 1,2 2,1")]
}

test "a corner that's repeated at once, or that closes the ring, counts once" {
  expect corners_of("0,0 0,0 9,0 9,0 0,9 0,0 0,0") == [ring("0,0 9,0 0,9")]
}

test "a ring needs three corners" {
  hole = each("", "1,1", "1,1 2,2", "1,1 2,2 2,2 1,1")
  expect corners_of("0,0 9,0 0,9 / {hole}") fails Flaw.too_few_corners(RingName {
    polygon: 0,
    hole: 0,
  })
}
