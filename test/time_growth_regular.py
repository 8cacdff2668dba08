#!/usr/bin/env python3
"""Checks that the time to cut saws, fences and mazes grows about as their corners do, at any angle."""
import itertools

from helpers.geometry import box, turned
from helpers.program import check_time_ratios
from helpers.shapes import fence, posts, saw

SMALL, LARGE = 8_000, 128_000

# With 16 times the corners, the square would take 256 times as long.
MOST_GROWTH = 64


def avenue(count):
    """Two rows of posts, with a long wall between them."""
    top = count // 2 + 2
    return [box(0, 0, 14, top), box(6, 1, 8, top - 1)] + posts(2, top) + posts(10, top)


def maze(count):
    """One corridor, in a square spiral."""
    def wall(start):
        turns = zip(range(start, start + count // 2), itertools.cycle(box(-1, -1, 1, 1)))
        return [(x * reach, y * reach) for reach, (x, y) in turns]

    return [wall(10) + wall(8)[::-1]]


SHAPES = [saw, fence, avenue, maze]

# Where the x axis is turned to.
DIRECTIONS = [(1, 0), (0, 1), (-1, 0), (1, 1), (3, 2), (-1009, 314)]


def pairs():
    for shape, direction in itertools.product(SHAPES, DIRECTIONS):
        yield f"{shape.__name__} toward {direction}", turned(shape(SMALL), direction), turned(shape(LARGE), direction), []


def main():
    check_time_ratios(pairs(), MOST_GROWTH)


if __name__ == "__main__":
    main()
