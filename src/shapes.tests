// Shapes for the tests of every module.
import ./geometry { Point }
import ./polygons { Polygon }

pub fn point(x: Int, y: Int) -> Point { Point { x, y } }

// Reads corners that are written as in "0,0 4,0 0,3".
pub fn ring(text: Str) -> List<Point> {
  text.words().map(word => {
    [x, y] = word.split(',').filter_map(number => number.to_int()) else panic("expected x,y")
    point(x, y)
  })
}

// Reads polygons that are separated by semicolons, with a slash before each hole.
pub fn shape(text: Str) -> List<Polygon> {
  text.split(';').map(polygon => {
    rings = polygon.split('/').map(corners => ring(corners))
    Polygon { outline: rings[0], holes: rings[1..] }
  })
}
