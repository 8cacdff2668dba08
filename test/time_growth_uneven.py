#!/usr/bin/env python3
"""Draws uneven shapes of any proportions, at any angle, and checks how the time to cut them grows.

Arguments set the numbers of corners to compare, and then the seed.
"""
import itertools
import math
import random
import sys

from helpers.program import check_time_ratios
from helpers.shapes import graph, level, slots

# For four times the corners.
MOST_GROWTH = 6

# Each kind of shape, and the fewest and most zeros in its stretch.
KINDS = [(level, 1, 5), (slots, 5, 11), (graph, 5, 11)]
OPTIONS = [[], ["--map"], ["--drop-straight"], ["--map", "--drop-straight"]]


# Each of these returns where the x and y axes are moved to.
def upright():
    return (1, 0), (0, 1)


def leaning():
    dx, dy = random.randint(1, 30), random.randint(1, 30)
    return (dx, dy), (-dy, dx)


def slanted():
    slope = random.choice([1, 3, 30])
    return random.choice([((1, slope), (0, 1)), ((1, 0), (slope, 1))])


def mirrored(axes, swaps):
    across, up = random.choice([-1, 1]), random.choice([-1, 1])
    return [(across * y, up * x) if swaps else (across * x, up * y) for x, y in axes]


def moved(rings, axes):
    (xx, xy), (yx, yy) = axes
    return [[(x * xx + y * yx, x * xy + y * yy) for x, y in ring] for ring in rings]


def pairs(small, large):
    for (shape, *zeros), pose, swaps in itertools.product(KINDS, [upright, leaning, slanted], [False, True]):
        stretch, axes, options = 10 ** random.randint(*zeros), mirrored(pose(), swaps), random.choice(OPTIONS)
        name = f"{shape.__name__} of {stretch} along {axes} {' '.join(options)}"
        yield name, moved(shape(small, stretch), axes), moved(shape(large, stretch), axes), options


def main():
    small, large, seed = map(int, sys.argv[1:] or [5_000, 80_000, 1])
    random.seed(seed)
    check_time_ratios(pairs(small, large), MOST_GROWTH ** math.log(large / small, 4))


if __name__ == "__main__":
    main()
