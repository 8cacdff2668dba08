#!/usr/bin/env python3
"""Cuts tall levels and thin, uneven shapes with the built program, and checks each answer and its time.

An argument sets the number of corners in each shape.
"""
import random
import sys

from helpers.answers import check_polygon
from helpers.geometry import turned
from helpers.program import check_time_ratios, cut
from helpers.shapes import graph, level, slots

# How many times as long a tall level may take as the same one on its side.
MOST_RATIO = 2.5


def main():
    count = int(sys.argv[1]) if sys.argv[1:] else 100_000
    random.seed(1)
    tall = level(count, 1000)
    check_time_ratios([("tall against wide", turned(tall, (0, 1)), tall, [])], MOST_RATIO)

    for name, rings in [("tall", tall), ("slots", slots(count, 10**9)), ("graph", graph(count, 10**9))]:
        check_polygon(rings, cut(name, [rings], count).answer)


if __name__ == "__main__":
    main()
