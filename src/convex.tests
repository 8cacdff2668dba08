import ./shapes { point, ring }

test "a convex ring passes, with or without straight corners" {
  expect is_convex(ring(each("0,0 2,0 0,2", "0,0 1,0 2,0 2,1 2,2 1,2 0,2 0,1")))
}

test "a dent doesn't, wherever it is" {
  var corners = ring("0,2 2,0 4,0 6,2 6,4 4,6 2,6 0,4")
  corners.insert(each(1..=8), point(3, 3))
  expect not is_convex(corners)
}

test "nor do a star, a ring that goes around twice, a clockwise one and an empty one" {
  expect not is_convex(ring("0,3 5,0 3,5 1,0 6,3"))
  expect not is_convex(ring("0,0 2,0 0,2 0,0 2,0 0,2"))
  expect not is_convex(ring("0,0 0,2 2,0"))
  expect not is_convex([])
}
