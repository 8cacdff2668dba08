import ./shapes { point, ring }

fn edges_in(text: Str) -> List<Edge> {
  text.split(';').map(ends => Edge { from: ring(ends)[0], to: ring(ends)[1] })
}

test "edges may be the same, follow each other, cross or be parallel" {
  expect are_whole(edges_in("0,0 2,2; 4,4 2,2; 2,2 0,0; 0,1 3,4; 0,2 2,0; 1,0 1,5; 1,5 1,6"))
  expect are_whole([])
}

test "but one may not run along just a part of another" {
  expect not are_whole(
    edges_in(each("0,0 4,2; 2,1 0,0", "0,0 0,4; 1,1 1,2; 0,5 0,3", "1,0 2,0; 9,0 0,0"))
  )
}

test "the largest coordinates don't overflow" {
  far = 999_999_999_999_999
  (low, high) = (point(-far, -far), point(far, far))
  expect are_whole([
    Edge { from: low, to: high },
    Edge { from: point(far, -far), to: point(-far, far) },
  ])
}
