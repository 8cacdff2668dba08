#!/usr/bin/env python3
"""Cuts large shapes with --drop-straight, and checks which corners stay and how long it took.

An argument sets the number of corners in each shape.
"""
import math
import sys

from helpers.answers import check_map
from helpers.geometry import box, cells, edges, turned
from helpers.maps import MAPS, bricks
from helpers.program import cut
from helpers.shapes import fence, saw


def traced(ring):
    """The ring with a corner at every whole point along it."""
    return [
        (ax + (bx - ax) * at // steps, ay + (by - ay) * at // steps)
        for (ax, ay), (bx, by) in edges(ring)
        for steps in [math.gcd(bx - ax, by - ay)]
        for at in range(steps)
    ]


# Each of these returns rings with no straight corner, which have about `count` once they're traced.
def platform(count):
    return [box(0, 0, count // 2, 2)]


def rooms(count):
    holes = [box(30 * x + 5, 30 * y + 5, 30 * x + 30, 30 * y + 30) for x, y in cells(count // 100)]
    side = max(holes)[2][0] + 5
    return [box(0, 0, side, side)] + holes


def railing(count):
    return fence(count // 16 * 4)


def blade(count):
    return saw(count // 2)


def answer(name, polygons, count, options):
    return cut(f"{name} {' '.join(options)}", polygons, count, options).answer


def main():
    count = int(sys.argv[1]) if sys.argv[1:] else 100_000
    for shape in [platform, rooms, railing, blade]:
        for direction in [(1, 0), (-2, 3)]:
            name, rings = f"{shape.__name__} toward {direction}", turned(shape(count), direction)
            tiled = [traced(ring) for ring in rings]
            assert answer(name, [tiled], count, ["--drop-straight"]) == answer(name, [rings], count, [])

    for shape in MAPS:
        level, zone_count = shape(count)
        check_map(level, zone_count, answer(shape.__name__, level, count, ["--map", "--drop-straight"]))

    # Each brick keeps the corners where two others meet against it.
    wall = [turned(rings, (10, 0)) for rings in bricks(count // 15)[0]]
    tiled = [[traced(outline)] for [outline] in wall]
    assert answer("wall", tiled, count, ["--map", "--drop-straight"]) == answer("wall", wall, count, ["--map"])


if __name__ == "__main__":
    main()
