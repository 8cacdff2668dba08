#!/usr/bin/env python3
"""Checks that the built program's time grows about as its input does, and not as the square."""
import itertools
import json
import os
import resource
import subprocess

SMALL, LARGE = 8_000, 128_000

# With 16 times the corners, the square would take 256 times as long.
MOST_GROWTH = 64


def saw(count):
    """Its teeth are one above another."""
    return [[(5 + y % 2, y) for y in range(count)] + [(0, count - 1), (0, 0)]]


def box(left, bottom, right, top):
    return [(left, bottom), (right, bottom), (right, top), (left, top)]


def posts(x, top):
    return [box(x, y, x + 2, y + 2) for y in range(2, top, 4)]


def fence(count):
    """A row of posts, between two walls that have no corners along the way."""
    return [box(0, 0, 6, count + 2)] + posts(2, count + 2)


def avenue(count):
    """Two rows of posts, with a long wall between them."""
    top = count // 2 + 2
    return [box(0, 0, 14, top), box(6, 1, 8, top - 1)] + posts(2, top) + posts(10, top)


def maze(count):
    """One corridor, in a square spiral."""
    def wall(start):
        turns = zip(range(start, start + count // 2), itertools.cycle(box(-1, -1, 1, 1)))
        return [(x * reach, y * reach) for reach, (x, y) in turns]

    return [wall(10) + wall(8)[::-1]]


SHAPES = [saw, fence, avenue, maze]

# Where the x axis is turned to.
DIRECTIONS = [(1, 0), (0, 1), (-1, 0), (1, 1), (3, 2), (-1009, 314)]


def turned(rings, direction):
    dx, dy = direction
    return [[(x * dx - y * dy, x * dy + y * dx) for x, y in ring] for ring in rings]


def cpu_seconds():
    usage = resource.getrusage(resource.RUSAGE_CHILDREN)
    return usage.ru_utime + usage.ru_stime


def seconds_to_cut(rings, options=()):
    source = json.dumps({"polygons": [{"outline": rings[0], "holes": rings[1:]}]}).encode()
    start = cpu_seconds()
    subprocess.run([os.environ["PROGRAM"], *options], input=source, stdout=subprocess.DEVNULL, check=True)
    return cpu_seconds() - start


def growth(small, large, most=MOST_GROWTH, options=()):
    """A busy machine can slow one run, so a bad result is measured again."""
    for _ in range(3):
        ratio = seconds_to_cut(large, options) / seconds_to_cut(small, options)
        if ratio <= most:
            break
    return ratio


def main():
    slow = []
    for shape, direction in itertools.product(SHAPES, DIRECTIONS):
        ratio = growth(turned(shape(SMALL), direction), turned(shape(LARGE), direction))
        print(f"{shape.__name__} toward {direction}: {ratio:.0f} times as long", flush=True)
        if ratio > MOST_GROWTH:
            slow.append((shape.__name__, direction))

    assert not slow, f"these grow too fast: {slow}"


if __name__ == "__main__":
    main()
