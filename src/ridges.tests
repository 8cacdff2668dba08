import random
import ./geometry { edges_of, turn }
import ./pairing { pair_off }
import ./polygons { Polygon }
import ./shapes { point, ring, shape }
import ./survey

// Triangles that aren't flat or flipped tile the area if their sides cancel, apart from its edges.
fn expect_tiling(edges: [Edge], triangles: [Triangle]) {
  expect triangles.all(triangle => turn(triangle.a, triangle.b, triangle.c) > 0)
  sides = triangles.flat_map(triangle => edges_of([triangle.a, triangle.b, triangle.c]))
  expect pair_off(sides + edges.map(edge => edge.reversed()))
}

test "a ridge needs no bridge, and a ring with corners on both sides does" {
  expect bridges_for(edges_of(ring("0,0 9,0 7,5 5,1 3,6 1,2"))) == []
  expect bridges_for(edges_of(ring("0,2 3,0 9,2 5,4")))
    == [Edge { from: point(5, 4), to: point(3, 0) }]
}

test "straight corners, holes and rings that touch are tiled, lying down or upright" {
  polygons = shape(
    each(
      "0,0 1,0 2,0 3,0 3,1 3,2 2,2 1,2 0,2 0,1",
      "0,0 7,0 7,3 0,3 / 1,1 2,1 2,2 1,2 / 3,1 4,1 4,2 3,2 / 5,1 6,1 6,2 5,2",
      "0,0 9,0 9,8 0,8 / 4,0 9,4 4,8 0,4",
      "0,4 9,0 9,8 / 3,4 5,3 5,4 / 3,4 5,5 4,5",
    )
  )
  edges = survey.of_polygons(polygons).regions[0].edges
  upright = edges.map(edge => Edge { from: turned_left(edge.from), to: turned_left(edge.to) })
  expect_tiling(edges, triangulate(edges))
  expect_tiling(upright, triangulate(upright))
}

// Clips each loop's ears up to a random one, and leaves the rest to ridges.
fn after_some_ears(region: Region, edit rng: random.Rng) -> List<Triangle> {
  var triangles = List<Triangle>(), rest = List<Edge>()
  for corners in loops.loops_of(region) {
    chosen = ears.clip_while_quick(corners).triangles[..rng.below(corners.size - 2)]
    var count = 0
    clipped = ears.clip(corners, triangle => {
      wanted = chosen.get(count) else return :give_up
      if triangle != wanted { return :skip }
      count += 1
      :clip
    })

    triangles.extend(clipped.triangles)
    rest.extend(clipped.rest)
  }

  triangles + triangulate(rest)
}

test "a board is tiled whatever holes it has, and however many ears were clipped first" (
  seed: u64,
) {
  var rng = random.new(seed), board = Polygon { outline: ring("0,0 8,0 8,8 0,8") }
  for _ in 0..100 {
    (x, y) = (rng.below(6), rng.below(6))
    board.holes.push(List.filled_by(3, _ => point(x + rng.below(4), y + rng.below(4))))
    surveyed = survey.of_map([board]) catch _ {
      _ = board.holes.pop()
      continue
    }

    region = surveyed.regions[0]
    expect_tiling(region.edges, triangulate(region.edges))
    expect_tiling(region.edges, after_some_ears(region, edit rng))
  }
}
