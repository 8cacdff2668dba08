import ./shapes { point, ring }

test "a turn is positive to the left, negative to the right and zero in a line" {
  expect turn(point(0, 0), point(4, 0), point(4, 3)) == 12
  expect turn(point(0, 0), point(4, 0), point(4, -3)) == -12
  expect turn(point(0, 0), point(4, 2), point(6, 3)) == 0
}

test "the slightest turn shows at the largest coordinates" {
  far = max_coordinate
  expect turn(point(-far, -far), point(far, far - 1), point(far - 1, far - 2)) == -1
}

test "a straight corner is convex, but a dent, a spike and a repeated corner aren't" {
  expect is_convex_corner(point(0, 0), point(2, 0), point(2, 2))
  expect is_convex_corner(point(0, 0), point(2, 0), point(5, 0))
  expect is_convex_corner(point(0, 5), point(0, 2), point(0, 0))
  expect not is_convex_corner(point(0, 0), point(2, 0), point(3, -1))
  expect not is_convex_corner(point(0, 0), point(2, 0), point(1, 0))
  expect not is_convex_corner(point(0, 0), point(2, 0), point(2, 0))
}

test "a ring's area has the sign of its direction" {
  corners = ring("1,1 5,1 5,2 2,2 1,4")
  expect double_area(edges_of(corners)) == 10
  expect double_area(edges_of(corners.reversed())) == -10
  expect double_area(edges_of([])) == 0
}
