// Tests that edges cancel each other, which is what the final check comes down to.
import ./coverage { all_reversed, reversing_negates }
import ./geometry { Edge }
import ./spots { Spot, winding }

// True if each edge has a partner that runs the other way.
spec fn are_paired(edges: [Edge]) -> Bool {
  is_permutation(
    edges.filter(edge => edge.from < edge.to),
    all_reversed(edges.filter(edge => edge.to < edge.from)),
  )
}

pub fn pair_off(edges: [Edge]) -> Bool {
  claim if result {
    every edge in edges { edges.has(edge.reversed()) }
  }

  claim if result {
    every spot: Spot { winding(edges, spot) == 0 }
  }

  var rightward = edges.filter(edge => edge.from < edge.to)
  var leftward = edges.filter(edge => edge.to < edge.from).map(edge => edge.reversed())
  rightward.sort()
  leftward.sort()
  if rightward != leftward { return false }

  prove are_paired(edges)
  prove every spot: Spot { winding(edges, spot) == 0 } by { pairs_cancel(edges, spot) }
  prove every edge in edges { edges.has(edge.reversed()) } by { has_a_partner(edges, edge) }
  true
}

proof fn has_a_partner(edges: [Edge], one: Edge) {
  require are_paired(edges), edges.has(one)
  claim edges.has(one.reversed())

  spec leftward = edges.filter(edge => edge.to < edge.from)
  if one.to < one.from { prove all_reversed(leftward).has(one.reversed()) }
}

proof fn pairs_cancel(edges: [Edge], spot: Spot) {
  require are_paired(edges)
  claim winding(edges, spot) == 0

  spec leftward = edges.filter(edge => edge.to < edge.from)
  directions_add_up(edges, spot)
  reversing_negates(leftward, spot)

  // The rightward edges are just the leftward ones, reversed and reordered.
  prove winding(edges.filter(edge => edge.from < edge.to), spot) == -winding(leftward, spot)
}

proof fn directions_add_up(edges: [Edge], spot: Spot) {
  claim winding(edges, spot)
    == winding(edges.filter(edge => edge.from < edge.to), spot)
      + winding(edges.filter(edge => edge.to < edge.from), spot)

  if edges.size > 0 { directions_add_up(edges[..edges.size - 1], spot) }
}
