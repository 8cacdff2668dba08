import random
import ./shapes { point }

test "the tree finds just the points that it was given" (seed: u64, count: u8) {
  var rng = random.new(seed)
  points = List.filled_by(count, _ => point(rng.below(16), rng.below(16)))
  tree = PointTree(points)
  for cell in 0..256 {
    wanted = point(cell % 16, cell / 16)
    expect tree.any(frame => frame.may_meet(wanted, wanted, wanted), found => found == wanted)
      == points.has(wanted)
  }
}
