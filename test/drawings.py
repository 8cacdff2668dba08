#!/usr/bin/env python3
"""Checks the built program's large drawings, and opens one in librsvg if this machine has it.

An argument sets the number of holes in that one.
"""
import ctypes
import ctypes.util
import random
import re
import sys
from pathlib import Path

import maps
from growth import box

MOST_BYTES = 100_000


def expect_short_elements(drawing):
    longest = max(map(len, re.findall("<[^>]*>", drawing)))
    assert longest <= MOST_BYTES, f"an element has {longest} bytes"


def expect_to_open(file):
    name = ctypes.util.find_library("rsvg-2")
    if name is None:
        return print("librsvg isn't here, so the drawing wasn't opened")

    load = ctypes.CDLL(name).rsvg_handle_new_from_file
    load.restype = ctypes.c_void_p
    assert load(file.encode(), None), "librsvg refuses the drawing"


def square_level(hole_count):
    cells = [divmod(cell, 700) for cell in random.sample(range(700 * 700), hole_count)]
    return [box(0, 0, 14_000, 14_000)] + [box(20 * x + 5, 20 * y + 5, 20 * x + 15, 20 * y + 15) for y, x in cells]


def main():
    hole_count = int(sys.argv[1]) if sys.argv[1:] else 55_000
    random.seed(1)
    run = maps.cut("a square level", [square_level(hole_count)], 4 * hole_count, options=())
    assert run.returncode == 0, run.stderr
    expect_to_open("out.svg")
    expect_short_elements(Path("out.svg").read_text())


if __name__ == "__main__":
    main()
