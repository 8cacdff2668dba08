#!/usr/bin/env python3
"""Cuts large maps with the built program, and checks each answer and how long it took.

An argument sets the number of corners in each map.
"""
import json
import math
import os
import subprocess
import sys

from growth import box, cpu_seconds, turned
from large import double_area, edges

# For 100,000 corners, which take a second or two. Their square would take minutes.
MOST_SECONDS = 20


def cells(count):
    side = math.isqrt(count)
    return [(x, y) for x in range(side) for y in range(side)]


# Each of these returns a list of polygons, and how many zones they make.
def tiles(count):
    return [[box(x, y, x + 1, y + 1)] for x, y in cells(count // 4)], 1


def chessboard(count):
    squares = [[box(x, y, x + 1, y + 1)] for x, y in cells(count // 2) if (x + y) % 2]
    return squares, len(squares)


def bricks(count):
    return [[box(2 * x + y % 2, y, 2 * x + y % 2 + 2, y + 1)] for x, y in cells(count // 4)], 1


def tower(count):
    """Its floors are listed from the top, and a vertical line cuts them all."""
    return [[box(0, -y, 9, 1 - y)] for y in range(count // 4)], 1


def road(count):
    """Each of its two long edges is split by thousands of crates."""
    end = 3 * (count // 8)
    return [[box(0, 0, end, 4)]] + [[box(x, y, x + 2, y + 1)] for x in range(0, end, 3) for y in (-1, 4)], 1


def pie(count):
    """All of its slices meet at one corner."""
    return [[[(0, 0), (x, 7), (x + 1, 7)]] for x in range(count // 3)], 1


def islands(count):
    holes = [box(3 * x + 1, 3 * y + 1, 3 * x + 3, 3 * y + 3) for x, y in cells(count // 8)]
    side = max(holes)[2][0] + 1
    return [[box(0, 0, side, side)] + holes] + [[hole] for hole in holes], 1


def onion(count):
    return [[box(-r - 1, -r - 1, r + 1, r + 1), box(-r, -r, r, r)] for r in range(1, count // 8)], 1


def slats(count):
    """Holes cut one polygon into many parts."""
    holes = [box(x, 0, x + 1, 5) for x in range(1, count // 2, 2)]
    return [[box(0, 0, 2 * len(holes) + 1, 5)] + holes], len(holes) + 1


def layers(count):
    """All of the polygons have one outline, and their holes take out all but a strip of it."""
    top = count // 12
    return [[box(0, -1, 9, top + 1), box(0, -1, 9, y), box(0, y + 1, 9, top + 1)] for y in range(top)], 1


MAPS = [tiles, chessboard, bricks, tower, road, pie, islands, onion, slats, layers]


def check(polygons, zone_count, answer):
    pieces = answer["pieces"]
    areas = [0] * len(polygons)
    for piece in pieces:
        areas[piece["polygon"]] += double_area(piece["corners"])
    assert areas == [2 * abs(double_area(rings[0])) - sum(abs(double_area(r)) for r in rings) for rings in polygons]

    owners = {(*a, *b): at for at, piece in enumerate(pieces) for a, b in edges(piece["corners"])}
    shared = [
        {"pieces": [left, right], "from": [ax, ay], "to": [bx, by]}
        for (ax, ay, bx, by), left in owners.items()
        if left < (right := owners.get((bx, by, ax, ay), -1))
    ]
    assert answer["shared_edges"] == sorted(shared, key=lambda edge: (edge["pieces"], edge["from"]))

    zones = [piece["zone"] for piece in pieces]
    assert list(dict.fromkeys(zones)) == list(range(zone_count))
    assert all(zones[edge["pieces"][0]] == zones[edge["pieces"][1]] for edge in shared)


def cut(name, polygons, count, options=("--map",)):
    source = json.dumps({"polygons": [{"outline": rings[0], "holes": rings[1:]} for rings in polygons]})
    start = cpu_seconds()
    command = [os.environ["PROGRAM"], *options, "--svg", "out.svg"]
    run = subprocess.run(command, input=source.encode(), capture_output=True)
    seconds = cpu_seconds() - start
    print(f"{name}: {seconds:.1f} s", flush=True)
    assert seconds <= MOST_SECONDS * count / 100_000
    return run


def main():
    count = int(sys.argv[1]) if sys.argv[1:] else 100_000
    for shape in MAPS:
        level, zone_count = shape(count)
        for direction in [(1, 0), (-2, 3)]:
            polygons = [turned(rings, direction) for rings in level]
            run = cut(f"{shape.__name__} toward {direction}", polygons, count)
            assert run.returncode == 0, run.stderr
            check(polygons, zone_count, json.loads(run.stdout))

    # Many copies of the road are refused before the crates have split each of them.
    [street, *crates], _ = road(count // 2)
    run = cut("a pile of roads", [street] * (count // 8) + crates, count)
    assert run.returncode == 1 and b"overlaps" in run.stderr, run.stderr


if __name__ == "__main__":
    main()
