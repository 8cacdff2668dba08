// The JSON that the command reads and prints.
import json { Json }
import ./geometry { Coordinate, Point }
import ./pieces { Piece, SharedEdge, shared_edges }
import ./polygons { Polygon }
import ./zones { zones_of }

type GivenRing = List<(Coordinate, Coordinate)>

data GivenPolygon is Json { outline: GivenRing, holes: List<GivenRing> = [] }
data Input is Json { polygons: List<GivenPolygon> }

fn points_of(ring: GivenRing) -> List<Point> { ring.map(((x, y)) => Point { x, y }) }

// An unknown field is refused, since a misspelled "holes" would otherwise fill the holes in.
pub fn read_polygons(source: [u8]) -> List<Polygon> {
  json.decode_strict<Input>(source).polygons.map(given => Polygon {
    outline: points_of(given.outline),
    holes: given.holes.map(hole => points_of(hole)),
  })
}

// An area is whole or ends in a half, and may have more digits than a float holds.
pub fn area_text(double_area: i128) -> Text {
  require double_area >= 0

  if double_area % 2 == 0 { "{double_area / 2}" } else { "{double_area / 2}.5" }
}

fn piece_json(piece: Piece, zone: Int?) -> Text {
  zone_field = if zone is some(number) { " \"zone\": {number}," } else { "" }
  area = area_text(piece.double_area())
  "\{\"polygon\": {piece.polygon},{zone_field} \"area\": {area}, \"corners\": {piece.corners}}"
}

fn shared_edge_json(shared: SharedEdge) -> Text {
  SharedEdge { left, right, edge } = shared
  "\{\"pieces\": [{left}, {right}], \"from\": {edge.from}, \"to\": {edge.to}}"
}

fn list_json(items: [Text]) -> Text {
  if items.is_empty() { "[]" } else { "[\n    {items.join(",\n    ")}\n  ]" }
}

// Each piece and each shared edge gets one line, so that the result is easy to read and to compare.
pub fn result_json(pieces: [Piece], is_map: Bool) -> Text {
  // The zones come from all of these pieces, and all of the edges that they share.
  claim before shared_edges(sharing, _) { sharing == pieces }
  claim before zones_of(piece_count, edges) {
    piece_count == pieces.size and last shared_edges returned found and found == edges
  }

  shared = shared_edges(pieces, is_map)
  zones: List<Int>? = if is_map { zones_of(pieces.size, shared) } else { none }
  piece_lines = List.filled_by(pieces.size, at => piece_json(pieces[at], zones.map(all => all[at])))
  """
    \{
      "area": {area_text(pieces.sum(piece => piece.double_area()))},
      "pieces": {list_json(piece_lines)},
      "shared_edges": {list_json(shared.map(shared_edge_json))}
    }

    """
}
