"""Polygons of about `count` corners, which more than one script cuts."""
import math
import random

from helpers.geometry import box


def saw(count):
    """Its teeth are one above another."""
    return [[(5 + y % 2, y) for y in range(count)] + [(0, count - 1), (0, 0)]]


def posts(x, top):
    return [box(x, y, x + 2, y + 2) for y in range(2, top, 4)]


def fence(count):
    """A row of posts, between two walls that have no corners along the way."""
    return [box(0, 0, 6, count + 2)] + posts(2, count + 2)


# Each of these is `stretch` times as long as it's wide, or has parts that are.
def level(count, stretch):
    """It's tall, with small holes scattered in it."""
    width = math.isqrt(count * 10_000 // stretch // 4)
    height = width * stretch
    cells = [divmod(cell, width) for cell in random.sample(range(width * height), count // 4)]
    holes = [box(20 * x + 5, 20 * y + 5, 20 * x + 15, 20 * y + 15) for y, x in cells]
    return [box(0, 0, 20 * width, 20 * height)] + holes


def slots(count, stretch):
    """Their ends don't line up."""
    top = 3 * (count // 4) + 1
    holes = [box(random.randrange(1, stretch), y, stretch + random.randrange(1, stretch), y + 1) for y in range(1, top, 3)]
    return [box(0, 0, 2 * stretch, top)] + holes


def graph(count, stretch):
    return [[(0, 0), (count, 0)] + [(x, random.randint(1, stretch)) for x in range(count, -1, -1)]]
