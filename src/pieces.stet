// The pieces that polygons are cut into, and the edges that they share.
import ./geometry { Edge, Point, double_area, edges_of, ring_edges }
import ./rules { ring_area }

// The corners run counterclockwise from the leftmost. `polygon` is a position in the input.
pub data Piece { corners: List<Point>, polygon: Int }

pub fn Piece.double_area(self) -> i128 {
  claim result == ring_area(@corners)

  double_area(edges_of(@corners))
}

pub spec fn pieces_from(pieces: [Piece], polygon: Int) -> [Piece] {
  pieces.filter(piece => piece.polygon == polygon)
}

// `left` and `right` are the positions of the pieces on each side of the edge.
pub data SharedEdge { left: Int, right: Int, edge: Edge }

pub spec fn has_edge(piece: Piece, edge: Edge) -> Bool { ring_edges(piece.corners).has(edge) }

// True if the left piece has the edge, and the right one has it the other way.
pub spec fn is_between(shared: SharedEdge, pieces: [Piece]) -> Bool {
  0 <= shared.left < pieces.size
    and 0 <= shared.right < pieces.size
    and has_edge(pieces[shared.left], shared.edge)
    and has_edge(pieces[shared.right], shared.edge.reversed())
}

// Returns the position of the piece that has each edge. Two that had the same one would overlap.
fn owners_of(pieces: [Piece]) -> Map<Edge, Int> {
  claim every edge, at in result { 0 <= at < pieces.size and has_edge(pieces[at], edge) }
  claim every at in 0..pieces.size {
    every edge in ring_edges(pieces[at].corners) { result.get(edge) == at }
  }

  var owners = Map<Edge, Int>()
  for at, piece in pieces {
    edges = edges_of(piece.corners)
    for count, side in edges {
      invariant every done in 0..at {
        every edge in ring_edges(pieces[done].corners) { owners.get(edge) == done }
      }

      invariant every done in 0..count { owners.get(edges[done]) == at }

      if owners.put(side, at) is not none { panic("no two pieces have the same edge") }
    }
  }

  owners
}

spec fn is_owned(shared: SharedEdge, owners: Map<Edge, Int>) -> Bool {
  owners.get(shared.edge) == shared.left and owners.get(shared.edge.reversed()) == shared.right
}

// Lists each edge once, in the direction that puts the earlier piece on its left.
pub fn shared_edges(pieces: [Piece], is_map: Bool = false) -> List<SharedEdge> {
  // The list has each edge that two pieces have in common once, and has nothing else.
  claim every shared: SharedEdge {
    is_due = shared.left < shared.right and is_between(shared, pieces)
    result.count_of(shared) == if is_due { 1 } else { 0 }
  }

  // No piece is its own neighbor, or, unless it's in a map, that of another polygon's piece.
  claim every shared: SharedEdge {
    if is_between(shared, pieces) {
      shared.left != shared.right
        and (is_map or pieces[shared.left].polygon == pieces[shared.right].polygon)
    }
  }

  owners = owners_of(pieces)
  var found = List<SharedEdge>()
  for edge, left in owners {
    invariant every shared: SharedEdge {
      is_due =
        shared.left < shared.right and is_owned(shared, owners) and not _rest.has(shared.edge)
      found.count_of(shared) == if is_due { 1 } else { 0 }
    }

    invariant every shared: SharedEdge {
      if is_owned(shared, owners) and not _rest.has(shared.edge) {
        shared.left != shared.right
          and (is_map or pieces[shared.left].polygon == pieces[shared.right].polygon)
      }
    }

    right = owners.get(edge.reversed()) else continue
    if left == right or (not is_map and pieces[left].polygon != pieces[right].polygon) {
      panic("an edge is shared by two pieces, which are of one polygon unless they're in a map")
    }

    if left < right { found.push(SharedEdge { left, right, edge }) }
  }

  found.sorted_by(shared => (shared.left, shared.right, shared.edge.from))
}
