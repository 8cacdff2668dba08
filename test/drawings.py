#!/usr/bin/env python3
"""Reads back the built program's drawings of maps of many sizes, and compares them with the pieces.

It also opens a large one in librsvg, if this machine has it. An argument sets its number of holes.
"""
import ctypes
import ctypes.util
import random
import re
import sys
from collections import Counter
from pathlib import Path
from xml.etree import ElementTree

from helpers.geometry import box, edges, turned
from helpers.maps import MAPS
from helpers.program import cut

MOST_BYTES = 100_000

# Each style's color, width and whether it's dashed. The width is in thin lines.
THIN, DASHED, THICK = ("#5c6470", 1, False), ("#a3122a", 2, True), ("#1d232b", 2.5, False)


def expect_short_elements(drawing):
    longest = max(map(len, re.findall("<[^>]*>", drawing)))
    assert longest <= MOST_BYTES, f"an element has {longest} bytes"


def pixels_of(pieces):
    """Returns how the drawing should write each corner."""
    corners = {tuple(corner) for piece in pieces for corner in piece["corners"]}
    xs, ys = zip(*corners)
    left, top, extent = min(xs), max(ys), max(max(xs) - min(xs), max(ys) - min(ys))
    return {(x, y): f"{20 + (x - left) * 800 / extent:.2f},{20 + (top - y) * 800 / extent:.2f}" for x, y in corners}


def expect_right_picture(drawing, pieces):
    pixels, svg = pixels_of(pieces), ElementTree.fromstring(drawing)
    rings = [[tuple(corner) for corner in piece["corners"]] for piece in pieces]
    shown = [shape.get("points").split() for shape in svg.findall("{*}polygon")]
    assert shown == [[pixels[corner] for corner in ring] for ring in rings]

    owners = {edge: piece["polygon"] for piece, ring in zip(pieces, rings) for edge in edges(ring)}
    expected = Counter(
        (THICK if (b, a) not in owners else THIN if owners[b, a] == owner else DASHED, *sorted([pixels[a], pixels[b]]))
        for (a, b), owner in owners.items()
        if a < b or (b, a) not in owners
    )

    paths, drawn = svg.findall("{*}g/{*}path"), Counter()
    for path in paths:
        width = round(2 * float(path.get("stroke-width")) / float(paths[0].get("stroke-width"))) / 2
        style = (path.get("stroke"), width, "stroke-dasharray" in path.attrib)
        drawn.update((style, *sorted(line.split("L"))) for line in path.get("d").split("M")[1:])
    assert drawn == expected


def checked_drawing(name, polygons, count, options):
    result = cut(name, polygons, count, options)
    expect_right_picture(result.drawing, result.answer["pieces"])
    expect_short_elements(result.drawing)
    return result.drawing


def expect_to_open(drawing):
    name = ctypes.util.find_library("rsvg-2")
    if name is None:
        return print("librsvg isn't here, so the drawing wasn't opened")

    load = ctypes.CDLL(name).rsvg_handle_new_from_file
    load.restype = ctypes.c_void_p
    Path("large.svg").write_text(drawing)
    assert load(b"large.svg", None), "librsvg refuses the drawing"


def square_level(hole_count):
    cells = [divmod(cell, 700) for cell in random.sample(range(700 * 700), hole_count)]
    return [box(0, 0, 14_000, 14_000)] + [box(20 * x + 5, 20 * y + 5, 20 * x + 15, 20 * y + 15) for y, x in cells]


def main():
    hole_count = int(sys.argv[1]) if sys.argv[1:] else 55_000
    random.seed(1)
    for shape in MAPS:
        for count in [random.randint(1_000, 8_000), random.randint(8_000, 40_000)]:
            direction = random.choice([(1, 0), (0, 1), (-2, 3)])
            polygons = [turned(rings, direction) for rings in shape(count)[0]]
            checked_drawing(f"{shape.__name__} of {count}", polygons, count, ["--map", "-m", random.choice("348")])

    expect_to_open(checked_drawing("a square level", [square_level(hole_count)], 4 * hole_count, []))


if __name__ == "__main__":
    main()
