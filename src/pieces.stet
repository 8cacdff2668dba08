// The pieces that polygons are cut into, and the edges that they share.
import ./geometry { Edge, Point, double_area, edges_of }
import ./rules { ring_area }

// The corners run counterclockwise from the leftmost. `polygon` is a position in the input.
pub data Piece { corners: List<Point>, polygon: Int }

pub fn Piece.double_area(self) -> i128 {
  claim result == ring_area(@corners)

  double_area(edges_of(@corners))
}

pub spec fn pieces_from(pieces: [Piece], polygon: Int) -> [Piece] {
  pieces.filter(piece => piece.polygon == polygon)
}

// `left` and `right` are the positions of the pieces on each side of the edge.
pub data SharedEdge { left: Int, right: Int, edge: Edge }

// Lists each edge once, in the direction that puts the earlier piece on its left.
pub fn shared_edges(pieces: [Piece]) -> List<SharedEdge> {
  var owners = Map<Edge, Int>(), found = List<SharedEdge>()
  for at, piece in pieces {
    for edge in edges_of(piece.corners) {
      match owners.swap_remove(edge.reversed()) {
        some(left) => found.push(SharedEdge { left, right: at, edge: edge.reversed() })
        none => owners[edge] = at
      }
    }
  }

  found.sorted_by(shared => (shared.left, shared.right))
}
