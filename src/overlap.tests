import ./shapes { point, ring, shape }
import ./survey

fn passes(text: Str) -> Bool {
  is_ruled_out(shape(text), survey.of_polygons(shape(text)).hints)
}

test "the sweep's paths pass for holes, islands, separate shapes and corners that touch" {
  expect passes("0,0 9,0 9,9 0,9 / 1,1 8,1 8,8 1,8; 3,3 4,3 3,4")
  expect passes("0,0 1,0 0,1; 5,5 6,5 5,6; 0,8 9,8 0,9")
  expect passes("0,0 8,0 8,8 0,8 / 4,0 8,4 4,8 0,4; 4,0 5,4 4,8 3,4")
  expect is_ruled_out([], Hints {})
}

test "a detour may not double back or cut inside" {
  floor = Edge { from: point(0, 0), to: point(9, 0) }
  expect detour(floor, ring("2,-1 5,0 5,-3")) is not none
  expect detour(floor, ring(each("5,-1 2,-1", "10,-1", "5,1"))) is none
}

test "a path around everything may not go around twice" {
  twice = shape("0,0 9,0 0,9; 0,0 9,0 0,9")
  lowest = ring("0,0 9,0 0,9 0,0 9,0")
  expect not is_ruled_out(twice, Hints { lowest, highest: ring("0,0 0,9 9,0") })
}
