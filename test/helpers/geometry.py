"""Rings are lists of corners. A polygon is a list of rings, with its outline first."""
import math


def box(left, bottom, right, top):
    return [(left, bottom), (right, bottom), (right, top), (left, top)]


def cells(count):
    side = math.isqrt(count)
    return [(x, y) for x in range(side) for y in range(side)]


def edges(ring):
    return zip(ring, ring[1:] + ring[:1])


def double_area(ring):
    return sum(a[0] * b[1] - a[1] * b[0] for a, b in edges(ring))


def turned(rings, direction):
    dx, dy = direction
    return [[(x * dx - y * dy, x * dy + y * dx) for x, y in ring] for ring in rings]
