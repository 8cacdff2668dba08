import random
import ./geometry { double_area, edges_of }
import ./shapes { point, ring }

fn expect_full_cover(corners: [Point]) {
  areas =
    clip_while_quick(corners).triangles.map(triangle => turn(triangle.a, triangle.b, triangle.c))
  expect areas.size == corners.size - 2
  expect areas.all(area => area > 0)
  expect areas.sum() == double_area(edges_of(corners))
}

test "an arrowhead is cut through its dent" {
  expect clip_while_quick(ring("0,0 4,1 8,0 4,9")).triangles == [
    Triangle { a: point(4, 9), b: point(0, 0), c: point(4, 1) },
    Triangle { a: point(8, 0), b: point(4, 9), c: point(4, 1) },
  ]
}

test "no triangle is flat, wherever the ring starts" {
  var corners = ring(
    each(
      "0,0 1,0 2,0 3,0 4,0 5,0 2,9",
      "0,0 1,0 2,0 3,0 2,1 1,2 0,3 0,2 0,1",
      "0,0 2,0 2,1 1,1 1,2 0,2",
      "0,0 5,0 5,3 4,3 4,1 3,1 3,3 2,3 2,1 1,1 1,3 0,3",
    )
  )
  corners.rotate_left(each(0..6))
  expect_full_cover(corners)
}

test "a ring may run both ways along a bridge" {
  expect_full_cover(ring("0,0 3,0 3,3 0,3 0,0 1,1 1,2 2,2 2,1 1,1"))
}

test "a search that takes too long leaves the rest of the ring" {
  corners = ring("0,0 4,1 8,0 4,9")
  expect clip_while_quick(corners, Patience { free_looks: 0, reserve_per_corner: 0 })
    == Clipped { triangles: [], rest: edges_of(corners) }
  expect clip_while_quick(corners, Patience { free_looks: 1, reserve_per_corner: 0 }).rest == []
}

test "looks that aren't free come out of the reserve" {
  patience = Patience { free_looks: 0, reserve_per_corner: 1 }
  expect clip_while_quick(ring("0,0 4,1 8,0 4,9"), patience).rest == []
}

test "long slivers among many dents use up the usual patience, and a regular saw doesn't" {
  var rng = random.new(1)
  base = [point(0, 0), point(20_000, 0)][..]
  noisy = List.filled_by(20_001, at => point(20_000 - at, rng.between(1, 1_000_000_000)))
  regular = List.filled_by(20_001, at => point(20_000 - at, 5 + at % 2))
  expect not clip_while_quick(base + noisy).rest.is_empty()
  expect clip_while_quick(base + regular).rest.is_empty()
}
