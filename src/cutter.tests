import random
import ./model
import ./pieces { shared_edges }
import ./shapes { point, ring, shape }
import ./geometry

// Takes the pieces that were cut with every corner kept.
fn compare_without_straight(polygons: [Polygon], limit: CornerLimit, is_map: Bool, usual: [Piece]) {
  pieces = cut(polygons, limit, is_map, drops_straight: true)
  model.expect_right_pieces(polygons, limit, pieces, drops_straight: true)
  model.expect_right_neighbors(pieces, limit, shared_edges(pieces, is_map))
  if corners_in(pieces) == corners_in(usual) { expect pieces == usual }
  if not is_map {
    expect cut(polygons, limit, is_map: true, drops_straight: true) == pieces
  }
}

fn corners_in(pieces: [Piece]) -> Set<(Int, geometry.Point)> {
  Set.of(pieces.flat_map(piece => piece.corners.map(corner => (piece.polygon, corner))))
}

// Returns whether the polygons were cut, after comparing all that happened with the model.
fn compare_with_model(polygons: [Polygon], limit: CornerLimit, is_map: Bool = false) -> Bool {
  can_be_cut = if is_map { model.can_be_cut_as_map(polygons) } else { model.can_be_cut(polygons) }
  pieces = cut(polygons, limit, is_map) catch flaw {
    expect not can_be_cut
    expect if is_map {
      model.has_flaw_as_map(polygons, flaw)
    } else {
      model.has_flaw(polygons, flaw)
    }

    expect cut(polygons, limit, is_map, drops_straight: true) fails flaw
    return false
  }

  expect can_be_cut
  model.expect_right_pieces(polygons, limit, pieces)
  model.expect_right_neighbors(pieces, limit, shared_edges(pieces, is_map))
  if not is_map { expect cut(polygons, limit, is_map: true) == pieces }
  compare_without_straight(polygons, limit, is_map, usual: pieces)
  true
}

test "a picture frame is cut into four pieces" {
  expect cut(shape("0,0 9,0 9,9 0,9 / 3,3 6,3 6,6 3,6"), 8).map(piece => piece.corners) == [
    ring("0,0 3,3 3,6 0,9"),
    ring("0,0 9,0 6,3 3,3"),
    ring("0,9 3,6 6,6 9,9"),
    ring("6,3 9,0 9,9 6,6"),
  ]
}

test "awkward shapes follow every rule" {
  awkward = each(
    "0,0 1,0 2,0 3,0 3,1 3,2 3,3 2,3 1,3 0,3 0,2 0,1",
    "0,0 7,0 7,3 0,3 / 1,1 2,1 2,2 1,2 / 3,1 4,1 4,2 3,2 / 5,1 6,1 6,2 5,2",
    "0,0 5,0 5,5 0,5 / 1,1 2,1 2,2 1,2 / 2,2 3,2 3,3 2,3 / 3,1 4,1 4,2 3,2 / 1,3 2,3 2,4 1,4",
    "0,0 8,0 8,8 0,8 / 4,0 8,4 4,8 0,4; 4,0 5,4 4,8 3,4",
    "0,4 9,0 9,8 / 3,4 5,3 5,4 / 3,4 5,5 4,5",
    "0,0 12,0 6,6; 2,2 2,4 0,9; 4,4 5,9 3,9; 8,4 12,9 12,4",
    "0,0 4,0 3,2 5,2 4,0 9,0 9,9 0,9",
    "0,0 2,0 9,0 9,9 4,0 0,9",
    "0,0 9,0 9,9 0,9 / 2,2 7,2 7,7 2,7; 2,4 4,2 7,4 4,7",
  )
  expect compare_with_model(shape(awkward), each(3, 4, 5, 100))
}

test "every ring of up to five corners on a 3 by 3 grid" {
  set_time_limit(120s)
  size = each(3, 4, 5)
  for number in 0..Int(9).pow(size) {
    cells = List.filled_by(size, at => number / Int(9).pow(at) % 9)
    _ = compare_with_model([Polygon { outline: cells.map(cell => point(cell % 3, cell / 3)) }], 4)
  }
}

// Adds a hole, a polygon or a corner at random. On a small grid, most corners are in line with
// others.
fn grow(edit polygons: List<Polygon>, edit rng: random.Rng, grid: Int) {
  (x, y) = (rng.below(grid - 1), rng.below(grid - 1))
  small = List.filled_by(3, _ => point(x + rng.below(3), y + rng.below(3)))
  anywhere = point(rng.below(grid + 1), rng.below(grid + 1))
  change = rng.below(8)
  if change == 0 { return polygons.push(Polygon { outline: small }) }

  edit polygon = polygons[rng.below(polygons.size)]
  if change <= 3 { return polygon.holes.push(small) }

  hole = rng.between(-1, polygon.holes.size - 1)
  edit corners = if hole < 0 { polygon.outline } else { polygon.holes[hole] }
  corners.insert(rng.below(corners.size), anywhere)
}

type Grid = Int where 3 <= it <= 12
type SmallLimit = Int where 3 <= it <= 9

test "a growing shape is cut or refused just as the model says" (
  seed: u64,
  grid: Grid,
  limit: SmallLimit,
) {
  set_time_limit(120s)
  var rng = random.new(seed), polygons = shape("0,0 {grid},0 {grid},{grid} 0,{grid}")
  for _ in 0..100 {
    var grown = copy polygons
    for _ in 0..=rng.below(2) { grow(edit grown, edit rng, grid) }
    if compare_with_model(grown, limit) { polygons = grown }
  }
}

// A ring that goes around some of four slices of a square, in any order and either way.
fn lobes(edit rng: random.Rng) -> List<geometry.Point> {
  rim = ring("3,3 6,3 9,3 9,6 9,9 6,9 3,9 3,6")
  var slices = List.filled_by(4, at => [rim[2 * at], rim[2 * at + 1]])
  var corners = List<geometry.Point>()
  rng.shuffle(edit slices)
  for edit slice in slices[..rng.between(2, 4)] {
    if rng.chance(0.2) { slice.reverse() }
    corners.push(point(6, 6))
    corners.extend(slice)
  }

  corners
}

test "lobes that meet at a corner are cut or refused just as the model says" (seed: u64) {
  var rng = random.new(seed)
  corners = lobes(edit rng)
  _ = compare_with_model([Polygon { outline: corners }], 4)
  _ = compare_with_model([Polygon { outline: ring("0,0 12,0 12,12 0,12"), holes: [corners] }], 4)
}

// Square holes on some of a chessboard's dark squares, which touch at their corners.
fn chessboard(seed: u64) -> List<Polygon> {
  var rng = random.new(seed), board = shape("0,0 10,0 10,10 0,10")
  density = rng.float()
  for x in 1..9 {
    for y in 1..9 {
      if (x + y) % 2 == 0 and rng.chance(density) {
        board[0].holes.push(ring("{x},{y} {x + 1},{y} {x + 1},{y + 1} {x},{y + 1}"))
      }
    }
  }

  board
}

test "holes that touch may close off parts of a tile map" (seed: u64, limit: SmallLimit) {
  expect compare_with_model(chessboard(seed), limit)
}

// Stretches the board to the whole range of coordinates.
fn enlarged(corners: [geometry.Point]) -> List<geometry.Point> {
  corners.map(
    corner => point((corner.x - 5) * 199_999_999_999_999, (corner.y - 5) * 199_999_999_999_999)
  )
}

test "a shape is cut the same way at the largest size" (seed: u64) {
  small = chessboard(seed)
  large = Polygon {
    outline: enlarged(small[0].outline),
    holes: small[0].holes.map(hole => enlarged(hole)),
  }

  expect cut([large], 8).map(piece => piece.corners)
    == cut(small, 8).map(piece => enlarged(piece.corners))
}

// The ring with a corner at every whole point along it.
fn traced(corners: [geometry.Point]) -> List<geometry.Point> {
  geometry.edges_of(corners).flat_map(edge => {
    (dx, dy) = (edge.to.x - edge.from.x, edge.to.y - edge.from.y)
    steps = dx.gcd(dy)
    List.filled_by(steps, at => point(edge.from.x + at * dx / steps, edge.from.y + at * dy / steps))
  })
}

test "leaving out straight corners is the same as taking them out by hand" {
  plain = shape(
    each(
      "0,0 40,0 40,2 0,2",
      "0,0 30,0 30,12 18,6 0,24 / 3,3 9,3 3,9 / 12,2 16,2 16,4 12,4; 4,4 6,4 4,6",
    )
  )
  tiled = plain.map(polygon => Polygon {
    outline: traced(polygon.outline),
    holes: polygon.holes.map(hole => traced(hole)),
  })

  limit = each(3, 4, 8)
  expect cut(tiled, limit, is_map: each(false, true), drops_straight: true) == cut(plain, limit)
}

test "awkward maps follow every rule" {
  awkward = each(
    "0,0 4,0 4,4 0,4; 4,1 6,1 6,3 4,3 4,2; 4,3 6,3 6,9 4,9",
    "0,0 9,0 9,9 0,9 / 3,3 6,3 6,6 3,6; 3,3 6,3 6,6 3,6",
    "0,0 12,0 12,12 0,12 / 2,2 9,2 9,9 2,9; 2,2 9,2 9,9 2,9 / 4,4 6,4 5,6; 4,4 6,4 5,5",
    "0,0 8,8 0,8; 2,2 12,2 12,12 / 9,4 10,4 10,6; 1,1 1,0 2,1 2,2",
    "0,0 9,0 9,9 6,9 6,3 3,3 3,9 0,9; 0,9 9,9 9,12 0,12; 4,4 5,4 4,5",
    "0,0 9,0 9,2 0,2 / 3,0 5,0 5,1 3,1 / 3,1 5,1 5,2 3,2",
    "0,1 6,1 6,5 0,5 / 2,1 4,1 4,5 2,5; 2,0 4,0 4,6 2,6",
    "0,0 2,0 2,2 0,2 / 0,0 2,0 2,2 0,2; 1,0 4,0 4,3 1,3",
    "0,0 4,0 4,4 0,4 / 0,0 4,0 0,4; 0,0 4,0 4,4 0,4 / 4,0 4,4 0,4",
    "0,0 9,0 9,9 0,9 / 0,0 9,0 9,1 0,1 / 0,1 1,1 1,9 0,9 / 4,4 5,4 5,5 / 4,4 5,5 4,5",
    "0,0 9,0 9,9 0,9 / 1,1 8,1 8,3 1,3 / 1,6 8,6 8,8 1,8 / 1,3 3,3 3,6 1,6 / 6,3 8,3 8,6 6,6",
    "0,0 4,0 4,4 0,4; 4,0 8,0 8,4 4,4 / 4,2 6,1 6,3; 4,2 6,1 6,3",
    "0,0 4,0 4,9 0,9; 4,0 6,0 4,2; 4,2 7,1 7,3; 4,5 7,4 7,6",
  )
  expect compare_with_model(shape(awkward), each(3, 4, 5, 100), is_map: true)
}

// A rectangle or half of one, in either direction. These often lie side by side.
fn tile(edit rng: random.Rng, grid: Int) -> List<geometry.Point> {
  (x, y) = (rng.below(grid), rng.below(grid))
  reach = rng.between(1, grid)
  (right, top) =
    (rng.between(x + 1, min(x + reach, grid)), rng.between(y + 1, min(y + reach, grid)))
  var corners = ring("{x},{y} {right},{y} {right},{top} {x},{top}")
  if rng.chance(0.4) { _ = corners.remove(rng.below(4)) }
  if rng.chance(0.5) { corners.reverse() }
  corners
}

// Adds a tile or a copy of a ring, as a hole or a polygon, or else grows as any shape does.
fn grow_map(edit polygons: List<Polygon>, edit rng: random.Rng, grid: Int) {
  if rng.chance(0.2) { return grow(edit polygons, edit rng, grid) }

  rings = polygons.flat_map(polygon => [polygon.outline] + polygon.holes)
  corners = if rng.chance(0.15) { rings[rng.below(rings.size)] } else { tile(edit rng, grid) }
  if rng.chance(0.5) {
    return polygons[rng.below(polygons.size)].holes.push(corners)
  }

  polygons.insert(rng.between(0, polygons.size), Polygon { outline: corners })
}

test "a growing map is cut or refused just as the model says" (
  seed: u64,
  grid: Grid,
  limit: SmallLimit,
) {
  set_time_limit(120s)
  var rng = random.new(seed)
  var polygons: List<Polygon> = [Polygon { outline: tile(edit rng, grid) }]
  for _ in 0..60 {
    var grown = copy polygons
    for _ in 0..=rng.below(2) { grow_map(edit grown, edit rng, grid) }
    if compare_with_model(grown, limit, is_map: true) { polygons = grown }
  }
}

// Gives each half of each cell to one of a few polygons, or to none. Every polygon's outline is the
// whole board, and its holes are the halves that it didn't get.
fn patchwork(seed: u64, side: Int) -> List<Polygon> {
  var rng = random.new(seed)
  board = Polygon { outline: ring("0,0 {side},0 {side},{side} 0,{side}") }
  var polygons = List.filled(rng.between(1, 3), board), owner = 0
  for x in 0..side {
    for y in 0..side {
      var cell = ring("{x},{y} {x + 1},{y} {x + 1},{y + 1} {x},{y + 1}")
      cell.rotate_left(rng.below(2))
      for half in [[cell[0], cell[1], cell[2]], [cell[2], cell[3], cell[0]]] {
        if rng.chance(0.3) { owner = rng.between(0, polygons.size) }
        for number, edit polygon in polygons {
          if number != owner { polygon.holes.push(copy half[..]) }
        }
      }
    }
  }

  polygons
}

test "holes may carve a board up among polygons" (seed: u64, limit: SmallLimit) {
  set_time_limit(120s)
  expect compare_with_model(patchwork(seed, 5), limit, is_map: true)
}

// Only a large shape runs out of the usual patience, so this cuts small ones with next to none.
test "the pieces follow every rule when the search for ears is given up" (
  seed: u64,
  limit: SmallLimit,
) {
  set_time_limit(120s)
  polygons = if each(false, true) { chessboard(seed) } else { patchwork(seed, 5) }
  (free_looks, reserve_per_corner) = each((0, 0), (0, 1), (2, 1), (4, 1))
  pieces =
    pieces_of(survey.of_map(polygons).regions, limit, Patience { free_looks, reserve_per_corner })
  model.expect_right_pieces(polygons, limit, pieces)
  model.expect_right_neighbors(pieces, limit, shared_edges(pieces, is_map: true))
}
