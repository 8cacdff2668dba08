#!/usr/bin/env python3
"""Checks that the built program's time grows about as its input does, and not as the square."""
import json
import os
import resource
import subprocess

SMALL, LARGE = 8_000, 128_000

# With 16 times the corners, the square would take 256 times as long.
MOST_GROWTH = 64


def saw(count):
    """Its teeth are one above another."""
    return [[(5 + y % 2, y) for y in range(count)] + [(0, count - 1), (0, 0)]]


def cpu_seconds():
    usage = resource.getrusage(resource.RUSAGE_CHILDREN)
    return usage.ru_utime + usage.ru_stime


def seconds_to_cut(rings):
    source = json.dumps({"polygons": [{"outline": rings[0], "holes": rings[1:]}]}).encode()
    start = cpu_seconds()
    subprocess.run([os.environ["PROGRAM"]], input=source, stdout=subprocess.DEVNULL, check=True)
    return cpu_seconds() - start


def growth(small, large):
    """A busy machine can slow one run, so a bad result is measured again."""
    for _ in range(3):
        ratio = seconds_to_cut(large) / seconds_to_cut(small)
        if ratio <= MOST_GROWTH:
            break
    return ratio


def main():
    ratio = growth(saw(SMALL), saw(LARGE))
    assert ratio <= MOST_GROWTH, f"the saw took {ratio:.0f} times as long"


if __name__ == "__main__":
    main()
