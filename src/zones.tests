import ./geometry { Edge, origin }
import ./model

fn links(pairs: [(Int, Int)]) -> List<SharedEdge> {
  pairs.map(((left, right)) => SharedEdge { left, right, edge: Edge { from: origin, to: origin } })
}

test "zones are numbered in the order of their first pieces, however late they're joined" {
  expect zones_of(6, links([(0, 5), (1, 4), (2, 5)])) == [0, 1, 0, 2, 1, 0]
  expect zones_of(0, []) == []
}

type PieceNumber = Int where 0 <= it < 30

test "zones are as the model says" (pairs: List<(PieceNumber, PieceNumber)>) {
  shared = links(pairs.map(((left, right)) => (Int(left), Int(right))))
  expect zones_of(30, shared) == model.zones(30, shared)
}
