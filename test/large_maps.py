#!/usr/bin/env python3
"""Cuts large maps with the built program, and checks each answer and how long it took.

An argument sets the number of corners in each map.
"""
import sys

from helpers.answers import check_map
from helpers.geometry import turned
from helpers.maps import MAPS, road
from helpers.program import cut, run_in_time


def main():
    count = int(sys.argv[1]) if sys.argv[1:] else 100_000
    for shape in MAPS:
        level, zone_count = shape(count)
        for direction in [(1, 0), (-2, 3)]:
            polygons = [turned(rings, direction) for rings in level]
            answer = cut(f"{shape.__name__} toward {direction}", polygons, count, ["--map"]).answer
            check_map(polygons, zone_count, answer)

    # Many copies of the road are refused before the crates have split each of them.
    [street, *crates], _ = road(count // 2)
    run = run_in_time("a pile of roads", [street] * (count // 8) + crates, count, ["--map", "--svg", "pile.svg"])
    assert run.returncode == 1 and b"overlaps" in run.stderr, run.stderr


if __name__ == "__main__":
    main()
