"""Maps of about `count` corners."""
from helpers.geometry import box, cells


# Each of these returns a list of polygons, and how many zones they make.
def tiles(count):
    return [[box(x, y, x + 1, y + 1)] for x, y in cells(count // 4)], 1


def chessboard(count):
    squares = [[box(x, y, x + 1, y + 1)] for x, y in cells(count // 2) if (x + y) % 2]
    return squares, len(squares)


def bricks(count):
    return [[box(2 * x + y % 2, y, 2 * x + y % 2 + 2, y + 1)] for x, y in cells(count // 4)], 1


def tower(count):
    """Its floors are listed from the top, and a vertical line cuts them all."""
    return [[box(0, -y, 9, 1 - y)] for y in range(count // 4)], 1


def road(count):
    """Each of its two long edges is split by thousands of crates."""
    end = 3 * (count // 8)
    return [[box(0, 0, end, 4)]] + [[box(x, y, x + 2, y + 1)] for x in range(0, end, 3) for y in (-1, 4)], 1


def pie(count):
    """All of its slices meet at one corner."""
    return [[[(0, 0), (x, 7), (x + 1, 7)]] for x in range(count // 3)], 1


def islands(count):
    holes = [box(3 * x + 1, 3 * y + 1, 3 * x + 3, 3 * y + 3) for x, y in cells(count // 8)]
    side = max(holes)[2][0] + 1
    return [[box(0, 0, side, side)] + holes] + [[hole] for hole in holes], 1


def onion(count):
    return [[box(-r - 1, -r - 1, r + 1, r + 1), box(-r, -r, r, r)] for r in range(1, count // 8)], 1


def slats(count):
    """Holes cut one polygon into many parts."""
    holes = [box(x, 0, x + 1, 5) for x in range(1, count // 2, 2)]
    return [[box(0, 0, 2 * len(holes) + 1, 5)] + holes], len(holes) + 1


def layers(count):
    """All of the polygons have one outline, and their holes take out all but a strip of it."""
    top = count // 12
    return [[box(0, -1, 9, top + 1), box(0, -1, 9, y), box(0, y + 1, 9, top + 1)] for y in range(top)], 1


MAPS = [tiles, chessboard, bricks, tower, road, pie, islands, onion, slats, layers]
