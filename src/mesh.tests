import ./ears
import ./loops
import ./shapes { point, shape }
import ./survey

fn flipped(text: Str, aim: Aim) -> Mesh {
  [ring] = loops.loops_of(survey.of_polygons(shape(text)).regions[0]) else panic("there's one loop")
  var mesh = Mesh(ears.clip_while_quick(ring).triangles)
  mesh.flip_diagonals(aim)
  mesh
}

fn has_edge(mesh: Mesh, from: Point, to: Point) -> Bool {
  any side in 0..mesh.sides.size { mesh.edge(side) == Edge { from, to } }
}

const two_posts = "0,0 7,0 7,30 0,30 / 1,1 2,1 2,2 / 1,28 2,28 2,29 / 4,1 5,1 5,2 / 4,28 5,28 5,29"

test "a long bridge gives way to a short diagonal" {
  bridges = survey.of_polygons(shape(two_posts)).regions[0].bridges
  expect bridges.has(Edge { from: point(4, 1), to: point(2, 29) })
  expect not has_edge(flipped(two_posts, each(Aim.all)), point(4, 1), point(2, 29))
}

test "after flipping, twins still match, no triangle is flat and nothing is left to flip" {
  aim = each(Aim.all)
  mesh = flipped(two_posts, aim)
  for at, side in mesh.sides {
    expect turn(side.from, mesh.edge(at).to, mesh.sides[side_before(at)].from) > 0
    twin = side.twin else continue
    expect mesh.sides[twin].twin == at and mesh.edge(twin) == mesh.edge(at).reversed()
    expect not mesh.should_flip(at, twin, aim)
  }
}

test "the rounder diagonal needn't be the shorter" {
  kite = "0,0 10,-1 20,0 10,30"
  expect has_edge(flipped(kite, :shorter), point(0, 0), point(20, 0))
  expect has_edge(flipped(kite, :rounder), point(10, -1), point(10, 30))
}

test "neither diagonal of four corners on a circle is rounder, at any size" {
  scale = each(1, 7, 199_999_999_999_999)
  (one, other) = (
    Edge { from: point(5 * scale, 0), to: point(-4 * scale, 3 * scale) },
    Edge { from: point(3 * scale, 4 * scale), to: point(0, -5 * scale) },
  )
  expect not is_rounder(other, one) and not is_rounder(one.reversed(), other)
}
