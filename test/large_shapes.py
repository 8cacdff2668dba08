#!/usr/bin/env python3
"""Cuts large shapes with the built program, and checks each answer and how long it took.

An argument sets the number of corners in each shape.
"""
import math
import random
import sys

from helpers.answers import check_polygon
from helpers.program import cut

FAR = 999_999_999_999_999


def polar(radius, angle):
    return [round(radius * math.cos(angle)), round(radius * math.sin(angle))]


def circle(count):
    return [[polar(FAR, math.tau * i / count) for i in range(count)]]


def sunburst(count):
    return [[polar(random.uniform(0.2, 1) * FAR, math.tau * i / count) for i in range(count)]]


def spiral(count):
    def arm(offset):
        return [polar((i + offset) * 1000, i * math.tau / 40) for i in range(count // 2)]

    return [arm(80) + arm(60)[::-1]]


def comb(count):
    """A vertical line through it cuts half of the edges."""
    teeth = count // 4
    ring = [[4 * teeth, 2 * teeth - 1], [4 * teeth, 0]]
    for y in range(0, 2 * teeth, 2):
        tip = random.randrange(2 * teeth)
        ring += [[3 * teeth, y], [tip, y], [tip, y + 1], [3 * teeth, y + 1]]
    return [ring]


def line(count):
    """All but one of its corners are in a line."""
    return [[[i, i] for i in range(count - 1)] + [[0, count]]]


def with_holes(count, hole_at):
    side = math.isqrt(count // 4)
    edge = 1000 * side
    holes = [hole_at(x, y) for x in range(0, edge, 1000) for y in range(0, edge, 1000)]
    return [[[0, 0], [edge, 0], [edge, edge], [0, edge]]] + holes


def pillars(count):
    square = [(250, 250), (750, 250), (750, 750), (250, 750)]
    return with_holes(count, lambda x, y: [[x + dx, y + dy] for dx, dy in square])


def colonnade(count):
    """Two rows of holes, with a long corridor between them."""
    top = 4 * (count // 8) + 2
    holes = [[[x, y], [x + 2, y], [x + 2, y + 2], [x, y + 2]] for x in (2, 6) for y in range(2, top, 4)]
    return [[[0, 0], [10, 0], [10, top], [0, top]]] + holes


def rocks(count):
    def rock(x, y):
        x, y = x + random.randint(260, 740), y + random.randint(260, 740)
        corners = [polar(random.randint(120, 250), (i + random.random() * 0.8) * math.tau / 4) for i in range(4)]
        return [[x + dx, y + dy] for dx, dy in corners]

    return with_holes(count, rock)


SHAPES = [circle, sunburst, spiral, comb, line, pillars, colonnade, rocks]


def main():
    count = int(sys.argv[1]) if sys.argv[1:] else 100_000
    random.seed(1)
    for shape in SHAPES:
        rings = shape(count)
        check_polygon(rings, cut(shape.__name__, [rings], count).answer)


if __name__ == "__main__":
    main()
