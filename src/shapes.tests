// Shapes for the tests of every module.
import ./geometry { Point }
import ./pieces { Piece }
import ./polygons { Polygon }

pub fn point(x: Int, y: Int) -> Point { Point { x, y } }

// Reads corners that are written as in "0,0 4,0 0,3".
pub fn ring(text: Str) -> List<Point> {
  text.words().map(word => {
    [x, y] = word.split(',').filter_map(number => number.to_int()) else panic("expected x,y")
    point(x, y)
  })
}

// Reads polygons that are separated by semicolons, with a slash before each hole.
pub fn shape(text: Str) -> List<Polygon> {
  text.split(';').map(polygon => {
    rings = polygon.split('/').map(corners => ring(corners))
    Polygon { outline: rings[0], holes: rings[1..] }
  })
}

// Reads pieces that are separated by semicolons. A piece is of polygon 0, unless it begins with a
// number and a colon, as in "1: 0,0 4,0 0,3".
pub fn pieces_in(text: Str) -> List<Piece> {
  text.split(';').map(piece => {
    (number, some(corners)) = piece.cut(':') else return Piece { corners: ring(piece), polygon: 0 }
    Piece {
      corners: ring(corners),
      polygon: number.trim().to_int() else panic("expected a number"),
    }
  })
}
