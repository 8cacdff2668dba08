#!/usr/bin/env python3
"""Cuts tall levels and thin, uneven shapes with the built program, and checks how long they took.

An argument sets the number of corners in each shape.
"""
import json
import math
import random
import sys

import large
import maps
from growth import box, seconds_to_cut, turned


# Each of these is `stretch` times as long as it's wide, or has parts that are.
def level(count, stretch):
    """It's tall, with small holes scattered in it."""
    width = math.isqrt(count * 10_000 // stretch // 4)
    height = width * stretch
    cells = [divmod(cell, width) for cell in random.sample(range(width * height), count // 4)]
    holes = [box(20 * x + 5, 20 * y + 5, 20 * x + 15, 20 * y + 15) for y, x in cells]
    return [box(0, 0, 20 * width, 20 * height)] + holes


def slots(count, stretch):
    """Their ends don't line up."""
    top = 3 * (count // 4) + 1
    holes = [box(random.randrange(1, stretch), y, stretch + random.randrange(1, stretch), y + 1) for y in range(1, top, 3)]
    return [box(0, 0, 2 * stretch, top)] + holes


def graph(count, stretch):
    return [[(0, 0), (count, 0)] + [(x, random.randint(1, stretch)) for x in range(count, -1, -1)]]


def main():
    count = int(sys.argv[1]) if sys.argv[1:] else 100_000
    random.seed(1)
    tall = level(count, 1000)
    wide = turned(tall, (0, 1))

    # A busy machine can slow one run, so a bad result is measured again.
    assert any(seconds_to_cut(tall) <= 2.5 * seconds_to_cut(wide) for _ in range(3))

    for name, rings in [("tall", tall), ("slots", slots(count, 10**9)), ("graph", graph(count, 10**9))]:
        run = maps.cut(name, [rings], count, options=())
        assert run.returncode == 0, run.stderr
        large.check(rings, json.loads(run.stdout))


if __name__ == "__main__":
    main()
