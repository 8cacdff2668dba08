// Draws the pieces as an SVG picture. Its coordinates are rounded, unlike those of the JSON.
import markup
import ./geometry { Bounds, Edge, Point, edges_of, origin }
import ./pieces { Piece, SharedEdge, shared_edges }

// In pixels. The longer side of the shape is drawn at `extent`.
const extent = 800.0
const margin = 20.0

const colors: List<Text> = [
  "#f6bd60", "#84c5b4", "#f4978e", "#8fb8de", "#c9b1e0", "#bcd979", "#f7d6c4",
]

// Scales the shape to fit, since a viewer's floats can't hold large coordinates.
data View { bounds: Bounds }

fn View.pixels(self, length: Int) -> F64 {
  F64(length) * extent / F64(max(max(@bounds.width(), @bounds.height()), 1))
}

// In SVG, the y axis points down.
fn View.place(self, point: Point) -> Text {
  x = margin + @pixels(point.x - @bounds.low.x)
  y = margin + @pixels(@bounds.high.y - point.y)
  "{x.to_fixed(2)},{y.to_fixed(2)}"
}

fn View.segment(self, edge: Edge) -> Text { "M{@place(edge.from)}L{@place(edge.to)}" }

// How one kind of edge is drawn. The weight is its width in thin lines.
data Style { color: Text, weight: F64, is_dashed: Bool = false }

const thin = Style { color: "#5c6470", weight: 1.0 }
const thick = Style { color: "#1d232b", weight: 2.5 }

// The dashes have a color of their own too, since a short border may have room for only one.
const dashed = Style { color: "#a3122a", weight: 2.0, is_dashed: true }

// `line` is the width of a thin line, in pixels.
fn Style.path(self, segments: Str, line: F64) -> Html {
  width = (@weight * line).to_fixed(3)
  if not @is_dashed {
    return "<path d='{segments}' stroke='{@color}' stroke-width='{width}'/>\n"
  }

  dashes = "{(7.0 * line).to_fixed(3)} {(5.0 * line).to_fixed(3)}"
  "<path d='{segments}' stroke='{@color}' stroke-width='{width}' stroke-dasharray='{dashes}' stroke-linecap='butt'/>\n"
}

// librsvg refuses a large drawing whose elements are much longer than this.
const max_element_bytes = 100_000

// A segment is M, L, two commas and four numbers, and no number is past the page's far corner.
const max_segment_bytes = 4 + 4 * (margin + extent).to_fixed(2).size

// When a path is split, the segments take up to this share of each part, and leave the rest for its
// style. Any share that leaves enough would do, but another would move the splits.
const segments_percent = 84
const segments_per_part = max_element_bytes * segments_percent / 100 / max_segment_bytes

// Returns one path for all of the edges, or several if that one would be too long.
fn View.paths(self, edges: [Edge], style: Style, line: F64) -> List<Html> {
  segments = edges.map(edge => @segment(edge))

  // An empty path shows what the style adds, so a long one needn't be written just to be measured.
  // The line break after it isn't part of the element.
  style_bytes = style.path("", line).text().trim().size
  if style_bytes + segments.sum(segment => segment.size) <= max_element_bytes {
    return [style.path(segments.join(""), line)]
  }

  segments.chunks(segments_per_part).map(part => style.path(part.join(""), line))
}

// Each edge of the pieces is in just one of these lists.
data EdgesByKind {
  cuts: List<Edge>,     // between two pieces of one polygon
  borders: List<Edge>,  // between two polygons
  walls: List<Edge>,    // with a piece on one side only
}

fn EdgesByKind.new(pieces: [Piece], shared: [SharedEdge]) -> EdgesByKind {
  var cuts = List<Edge>(), borders = List<Edge>(), inner = Set<Edge>()
  for found in shared {
    SharedEdge { left, right, edge } = found
    if pieces[left].polygon == pieces[right].polygon { cuts.push(edge) } else { borders.push(edge) }
    inner.extend([edge, edge.reversed()])
  }

  walls = pieces.flat_map(piece => edges_of(piece.corners)).filter(edge => not inner.has(edge))
  EdgesByKind { cuts, borders, walls }
}

// Only a drawing that has borders gets a path for them, while the other two may be empty.
fn View.strokes(self, pieces: [Piece], shared: [SharedEdge]) -> List<Html> {
  EdgesByKind { cuts, borders, walls } = EdgesByKind(pieces, shared)

  // With many pieces, lines of the usual width would hide them.
  line = min(1.0, 30.0 / F64(pieces.size + 1).sqrt())
  var paths = @paths(cuts, thin, line)
  if not borders.is_empty() { paths.append(@paths(borders, dashed, line)) }
  paths.append(@paths(walls, thick, line))
  paths
}

// Returns a position in `colors` for each piece, taking them in turn but passing over any that an
// earlier neighbor has. If the neighbors have them all, the line between them has to do.
fn choose_colors(piece_count: Size, shared: [SharedEdge]) -> List<Int> {
  var earlier = List.filled(piece_count, List<Int>()), chosen = List<Int>()
  for edge in shared { earlier[edge.right].push(edge.left) }
  for at, neighbors in earlier {
    choices = List.filled_by(colors.size, step => (at + step) % colors.size)
    chosen.push(
      choices.first_where(color => neighbors.all(other => chosen[other] != color)) else choices[0]
    )
  }

  chosen
}

// Pointing at a piece shows its number.
fn View.fills(self, pieces: [Piece], shared: [SharedEdge]) -> List<Html> {
  var shapes = List<Html>()
  for at, color in choose_colors(pieces.size, shared) {
    points = pieces[at].corners.map(corner => @place(corner)).join(" ")
    shapes.push(
      "<polygon points='{points}' fill='{colors[color]}'><title>piece {at}</title></polygon>\n"
    )
  }

  shapes
}

fn View.page(self, fills: [Html], strokes: [Html]) -> Html {
  width = (@pixels(@bounds.width()) + 2.0 * margin).ceil()
  height = (@pixels(@bounds.height()) + 2.0 * margin).ceil()
  """
    <svg xmlns='http://www.w3.org/2000/svg' width='{width}' height='{height}' viewBox='0 0 {width} {height}'>
    <rect width='{width}' height='{height}' fill='#ffffff'/>
    {fills}<g fill='none' stroke-linecap='round'>
    {strokes}</g>
    </svg>

    """
}

pub fn draw(pieces: [Piece], is_map: Bool = false) -> Text {
  bounds = Bounds.around(pieces.flat_map(piece => piece.corners))
    else Bounds { low: origin, high: origin }
  view = View { bounds }
  shared = shared_edges(pieces, is_map)
  view.page(view.fills(pieces, shared), view.strokes(pieces, shared)).text()
}
