// Draws the pieces as an SVG picture. Its coordinates are rounded, unlike those of the JSON.
import markup
import ./geometry { Bounds, Edge, Point, edges_of, origin }
import ./pieces { Piece, SharedEdge, shared_edges }

// In pixels. The longer side of the shape is drawn at `extent`.
const extent = 800.0
const margin = 20.0

const colors: List<Text> = [
  "#f6bd60", "#84c5b4", "#f4978e", "#8fb8de", "#c9b1e0", "#bcd979", "#f7d6c4",
]

// Scales the shape to fit, since a viewer's floats can't hold large coordinates.
data View { bounds: Bounds }

fn View.pixels(self, length: Int) -> F64 {
  F64(length) * extent / F64(max(max(@bounds.width(), @bounds.height()), 1))
}

// In SVG, the y axis points down.
fn View.place(self, point: Point) -> Text {
  x = margin + @pixels(point.x - @bounds.low.x)
  y = margin + @pixels(@bounds.high.y - point.y)
  "{x.to_fixed(2)},{y.to_fixed(2)}"
}

// librsvg refuses a large drawing whose elements are much longer than this.
const max_element_bytes = 100_000

// An edge takes 28 bytes at most, so this many leave plenty of room for a style.
const edges_per_part = 3000

// Returns one path for all of the edges, or several if that one would be too long.
fn View.paths(self, edges: [Edge], styled: fn(Str) -> Html) -> List<Html> {
  lines = edges.map(edge => "M{@place(edge.from)}L{@place(edge.to)}")
  size = styled("").text().trim().size + lines.sum(line => line.size)
  if size <= max_element_bytes { return [styled(lines.join(""))] }
  lines.chunks(edges_per_part).map(part => styled(part.join("")))
}

// Returns a position in `colors` for each piece, taking them in turn but passing over any that an
// earlier neighbor has. If the neighbors have them all, the line between them has to do.
fn choose_colors(piece_count: Size, shared: [SharedEdge]) -> List<Int> {
  var earlier = List.filled(piece_count, List<Int>()), chosen = List<Int>()
  for edge in shared { earlier[edge.right].push(edge.left) }
  for at, neighbors in earlier {
    choices = List.filled_by(colors.size, step => (at + step) % colors.size)
    chosen.push(
      choices.first_where(color => neighbors.all(other => chosen[other] != color)) else choices[0]
    )
  }

  chosen
}

// The dashes have a color of their own too, since a short border may have room for only one.
fn View.dashed(self, borders: [Edge], line: F64) -> List<Html> {
  if borders.is_empty() { return [] }
  dashes = "{(7.0 * line).to_fixed(3)} {(5.0 * line).to_fixed(3)}"
  @paths(
    borders,
    lines => "<path d='{lines}' stroke='#a3122a' stroke-width='{(2.0 * line).to_fixed(3)}' stroke-dasharray='{dashes}' stroke-linecap='butt'/>\n",
  )
}

// An edge with a piece on one side only is thick, a border between two polygons is dashed, and an
// edge inside a polygon is thin. Pointing at a piece shows its number.
pub fn draw(pieces: [Piece], is_map: Bool = false) -> Text {
  bounds = Bounds.around(pieces.flat_map(piece => piece.corners))
    else Bounds { low: origin, high: origin }
  view = View { bounds }
  shared = shared_edges(pieces, is_map)
  var cuts = List<Edge>(), borders = List<Edge>(), inner = Set<Edge>()
  for found in shared {
    SharedEdge { left, right, edge } = found
    if pieces[left].polygon == pieces[right].polygon { cuts.push(edge) } else { borders.push(edge) }
    inner.extend([edge, edge.reversed()])
  }

  boundary = pieces.flat_map(piece => edges_of(piece.corners)).filter(edge => not inner.has(edge))

  var shapes = List<Html>()
  for at, color in choose_colors(pieces.size, shared) {
    points = pieces[at].corners.map(corner => view.place(corner)).join(" ")
    shapes.push(
      "<polygon points='{points}' fill='{colors[color]}'><title>piece {at}</title></polygon>\n"
    )
  }

  width = (view.pixels(bounds.width()) + 2.0 * margin).ceil()
  height = (view.pixels(bounds.height()) + 2.0 * margin).ceil()

  // With many pieces, lines of the usual width would hide them.
  line = min(1.0, 30.0 / F64(pieces.size + 1).sqrt())
  thin = view.paths(
    cuts,
    lines => "<path d='{lines}' stroke='#5c6470' stroke-width='{line.to_fixed(3)}'/>\n",
  )
  thick = view.paths(
    boundary,
    lines => "<path d='{lines}' stroke='#1d232b' stroke-width='{(2.5 * line).to_fixed(3)}'/>\n",
  )
  picture: Html = """
    <svg xmlns='http://www.w3.org/2000/svg' width='{width}' height='{height}' viewBox='0 0 {width} {height}'>
    <rect width='{width}' height='{height}' fill='#ffffff'/>
    {shapes}<g fill='none' stroke-linecap='round'>
    {thin}{view.dashed(borders, line)}{thick}</g>
    </svg>

    """
  picture.text()
}
