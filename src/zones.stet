// Groups the pieces by which can be reached from which.
import graph { UnionFind }
import ./pieces { SharedEdge }

spec fn are_neighbors(one: Int, other: Int, shared: [SharedEdge]) -> Bool {
  any edge in shared {
    (edge.left == one and edge.right == other) or (edge.left == other and edge.right == one)
  }
}

spec data Walk { pieces: List<Int> }

// True if the pieces in `walk` lead from one to the other, with a shared edge between each two.
spec fn is_walk(walk: [Int], from: Int, to: Int, shared: [SharedEdge]) -> Bool {
  walk.size > 0
    and walk[0] == from
    and walk[walk.size - 1] == to
    and every at in 1..walk.size { are_neighbors(walk[at - 1], walk[at], shared) }
}

spec fn can_walk(from: Int, to: Int, shared: [SharedEdge]) -> Bool {
  any walk: Walk { is_walk(walk.pieces, from, to, shared) }
}

spec fn is_among(edge: SharedEdge, piece_count: Int) -> Bool {
  0 <= edge.left < piece_count and 0 <= edge.right < piece_count
}

// Returns the first piece that can be reached from each.
fn firsts_of(piece_count: Size, shared: [SharedEdge]) -> List<Size> {
  proved require every edge in shared { is_among(edge, piece_count) }
  claim result.size == piece_count
  claim every at, first in result { first <= at and result[first] == first }
  claim every at, first in result { can_walk(at, first, shared) }
  claim every edge in shared { result[edge.left] == result[edge.right] }

  var groups = UnionFind()
  prove every at in 0..piece_count { can_walk(at, at, shared) } by {
    prove is_walk(Walk { pieces: [at] }.pieces, at, at, shared)
  }

  for done, edge in shared {
    // A group has only pieces that can reach its first, and has both sides of each edge that's
    // done.
    invariant every at in 0..piece_count { can_walk(at, groups.smallest_in_set(at), shared) }
    invariant every joined in shared[..done] {
      groups.smallest_in_set(joined.left) == groups.smallest_in_set(joined.right)
    }

    spec before = groups
    proof edge_joins_groups(
      edge,
      before.smallest_in_set(edge.left),
      before.smallest_in_set(edge.right),
      shared,
    )
    _ = groups.union(edge.left, edge.right)
    prove every at in 0..piece_count { can_walk(at, groups.smallest_in_set(at), shared) } by {
      if groups.smallest_in_set(at) != before.smallest_in_set(at) {
        walks_join(at, before.smallest_in_set(at), groups.smallest_in_set(at), shared)
      }
    }
  }

  groups.labels(piece_count)
}

// Returns each piece's zone.
pub fn zones_of(piece_count: Size, shared: [SharedEdge]) -> List<Int> {
  proved require every edge in shared { is_among(edge, piece_count) }
  claim result.size == piece_count

  // Two pieces have the same zone just when there's a walk between them.
  claim every one in 0..piece_count {
    every other in 0..piece_count {
      (result[one] == result[other]) == can_walk(one, other, shared)
    }
  }

  // The zones are numbered from 0, in the order of their first pieces.
  claim every at, zone in result { zone == 0 or (zone > 0 and result[..at].has(zone - 1)) }

  var zones = List<Int>(), zone_count = 0
  firsts = firsts_of(piece_count, shared)
  for at, first in firsts {
    invariant zones.size == at and every zone in zones { 0 <= zone < zone_count }
    invariant zone_count == 0 or zones.has(zone_count - 1)
    invariant every one in 0..at {
      every other in 0..at {
        (zones[one] == zones[other]) == (firsts[one] == firsts[other])
      }
    }

    if first == at {
      zones.push(zone_count)
      zone_count += 1
    } else {
      zones.push(zones[first])
    }
  }

  prove every one in 0..piece_count {
    every other in 0..piece_count {
      (firsts[one] == firsts[other]) == can_walk(one, other, shared)
    }
  } by {
    if firsts[one] == firsts[other] {
      walks_reverse(other, firsts[other], shared)
      walks_join(one, firsts[one], other, shared)
    } else {
      prove every walk: Walk { not is_walk(walk.pieces, one, other, shared) } by {
        if is_walk(walk.pieces, one, other, shared) {
          walk_keeps_its_label(walk.pieces, firsts, shared)
        }
      }
    }
  }

  zones
}

proof fn edge_joins_groups(edge: SharedEdge, left: Int, right: Int, shared: [SharedEdge]) {
  require shared.has(edge), can_walk(edge.left, left, shared), can_walk(edge.right, right, shared)
  claim can_walk(right, left, shared) and can_walk(left, right, shared)

  prove is_walk(Walk { pieces: [edge.right, edge.left] }.pieces, edge.right, edge.left, shared)

  // The walk goes from `right` back to the edge, across it, and on to `left`.
  walks_join(edge.right, edge.left, left, shared)
  walks_reverse(edge.right, right, shared)
  walks_join(right, edge.right, left, shared)
}

proof fn walks_reverse(from: Int, to: Int, shared: [SharedEdge]) {
  require can_walk(from, to, shared)
  claim can_walk(to, from, shared)

  prove every walk: Walk {
    if is_walk(walk.pieces, from, to, shared) { can_walk(to, from, shared) }
  } by {
    prove is_walk(Walk { pieces: walk.pieces.reversed() }.pieces, to, from, shared)
  }
}

proof fn walks_join(from: Int, by_way_of: Int, to: Int, shared: [SharedEdge]) {
  require can_walk(from, by_way_of, shared), can_walk(by_way_of, to, shared)
  claim can_walk(from, to, shared)

  prove every start: Walk {
    every rest: Walk {
      if is_walk(start.pieces, from, by_way_of, shared)
          and is_walk(rest.pieces, by_way_of, to, shared) {
        can_walk(from, to, shared)
      }
    }
  } by {
    prove is_walk(Walk { pieces: start.pieces + rest.pieces[1..] }.pieces, from, to, shared)
  }
}

proof fn walk_keeps_its_label(walk: [Int], labels: [Size], shared: [SharedEdge]) {
  require walk.size > 0, is_walk(walk, walk[0], walk[walk.size - 1], shared)
  require every edge in shared { labels.get(edge.left) == labels.get(edge.right) }
  claim labels.get(walk[0]) == labels.get(walk[walk.size - 1])

  if walk.size > 1 { walk_keeps_its_label(walk[..walk.size - 1], labels, shared) }
}
