import random
import ./geometry { max_coordinate, turn }
import ./shapes { point, ring }

type Digits = Int where 0 <= it <= 13

// Points on a small grid that's been stretched, slanted and moved. Many are exactly in a line,
// which is where rounding would show.
fn slanted_grid(edit rng: random.Rng, digits: Digits, count: Size) -> List<Point> {
  step = Int(10).pow(digits)
  room = max_coordinate - 8 * step
  (x, y) = (rng.between(-room, room), rng.between(-room, room))
  slant = List.filled_by(4, _ => rng.between(-step, step))
  List.filled_by(count, _ => {
    (i, j) = (rng.below(5), rng.below(5))
    point(x + i * slant[0] + j * slant[1], y + i * slant[2] + j * slant[3])
  })
}

test "rounding never hides a point that's in a triangle or on its side" (
  seed: u64,
  digits: Digits,
) {
  var rng = random.new(seed)
  for _ in 0..500 {
    count = rng.between(4, 8)
    points = slanted_grid(edit rng, digits, count)
    (a, b, c) = (points[0], points[1], points[2])
    if turn(a, b, c) <= 0 { continue }

    frame = Frame.around(points[3..]) else panic("there are points")
    if points[3..].any(at => turn(a, b, at) >= 0 and turn(b, c, at) >= 0 and turn(c, a, at) >= 0) {
      expect frame.may_meet(a, b, c)
    }
  }
}

test "a sliver beside a slanted row doesn't meet its frame" {
  frame = Frame.around(ring("0,0 3000,2000 6000,4000")) else panic("there are points")
  expect not frame.may_meet(point(0, 1), point(6003, 4002), point(6006, 4004))
  expect frame.may_meet(point(0, 1), point(6000, 4000), point(6003, 4002))
}

fn has_lanes(points: [Point]) -> Bool { Frame.around(points)?.has_lanes(points) == true }

test "two rows have a lane between them, and a line or a band has none" {
  expect has_lanes(List.filled_by(100, at => point(30 * at, 20 * at + at % 2)))
  expect not has_lanes(List.filled_by(100, at => point(30 * at, 20 * at)))
  expect not has_lanes(List.filled_by(100, at => point(3000 * at, 2000 * at + at * 37 % 100)))
}
