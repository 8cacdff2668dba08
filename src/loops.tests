import ./shapes { ring, shape }
import ./survey

fn loops_in(text: Str) -> List<List<Point>> { loops_of(survey.of_polygons(shape(text)).regions[0]) }

test "a loop crosses a bridge, goes around the hole and comes back" {
  expect loops_in("0,0 9,0 0,9 / 1,1 2,1 1,2") == [ring("0,0 9,0 0,9 1,1 1,2 2,1 1,1 0,9")]
}

test "a loop enters a hole where it touches the outline" {
  expect loops_in("0,0 9,0 0,9 / 0,0 2,1 1,2") == [ring("0,0 9,0 0,9 0,0 1,2 2,1")]
}

test "a hole that touches twice makes two loops" {
  expect loops_in("0,0 4,0 4,4 0,4 / 0,0 3,1 4,4 1,3")
    == [ring("0,0 4,0 4,4 3,1"), ring("0,0 1,3 4,4 0,4")]
}
