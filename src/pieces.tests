import ./shapes { pieces_in, point }

test "shared edges are listed by their pieces, with the earlier one on the left" {
  expect shared_edges(pieces_in("0,0 2,2 0,2; 2,0 4,0 2,2; 0,0 2,0 2,2")) == [
    SharedEdge { left: 0, right: 2, edge: Edge { from: point(0, 0), to: point(2, 2) } },
    SharedEdge { left: 1, right: 2, edge: Edge { from: point(2, 2), to: point(2, 0) } },
  ]
}

test "pieces that meet at a corner share nothing" {
  expect shared_edges(pieces_in("0,0 1,0 1,1; 1,1 2,1 2,2")) == []
}
