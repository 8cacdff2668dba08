#!/usr/bin/env python3
"""Runs the built program with each way of giving the input and of naming the drawing.

No run may lose a file. The input stays as it was, and a run that succeeds leaves both the pieces
and the drawing. It has to succeed unless the drawing's name leads to a file that it's using.
"""
import itertools
import os
import subprocess
import tempfile
from pathlib import Path

SHAPE = b'{"polygons": [{"outline": [[0,0], [3,1], [7,0], [3,4]]}]}'
BEFORE = {"input": SHAPE, "output": b"", "other": b"an old drawing"}

# The operands, and whether standard input is the input file.
SOURCES = [(["input"], False), ([], True), (["-"], True), (["/dev/stdin"], True)]


def by_link(file):
    os.symlink(file, "link")
    return "link"


def by_hard_link(file):
    os.link(file, "link")
    return "link"


def cutter(*arguments, **streams):
    return subprocess.run([os.environ["PROGRAM"], *arguments], stderr=subprocess.PIPE, **streams)


def loses_nothing(source, target, name_of, pieces, drawing):
    for file, contents in BEFORE.items():
        Path(file).write_bytes(contents)

    operands, is_redirected = source
    svg = name_of(target)
    with open("input" if is_redirected else os.devnull) as stdin, open("output", "w") as stdout:
        code = cutter(*operands, "--svg", svg, stdin=stdin, stdout=stdout).returncode

    after = {file: Path(file).read_bytes() for file in BEFORE}
    if target != "other":
        return code == 2 and after == BEFORE
    return code == 0 and (after["input"], after["output"], Path(svg).read_bytes()) == (SHAPE, pieces, drawing)


def main():
    pieces = cutter("--svg", "new", input=SHAPE, stdout=subprocess.PIPE, check=True).stdout
    drawing = Path("new").read_bytes()

    # A pipe or a device is written to and not replaced, so it can take both.
    both = cutter("--svg", "/dev/stdout", input=SHAPE, stdout=subprocess.PIPE, check=True).stdout
    assert both == drawing + pieces
    cutter("--svg", os.devnull, input=SHAPE, stdout=subprocess.DEVNULL, check=True)

    top, wrong = os.getcwd(), []
    names = [str, os.path.abspath, by_link, by_hard_link]
    for source, target, name_of in itertools.product(SOURCES, BEFORE, names):
        os.chdir(tempfile.mkdtemp(dir=top))
        if not loses_nothing(source, target, name_of, pieces, drawing):
            wrong.append((source, target, name_of.__name__))

    assert not wrong, f"{len(wrong)} runs went wrong: {wrong}"


if __name__ == "__main__":
    main()
