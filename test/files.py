#!/usr/bin/env python3
"""Runs the built program with each way of giving the input and of naming the drawing.

No run may lose a file. The input stays as it was, and a run that succeeds leaves both the pieces
and the drawing. It has to succeed unless the drawing's name leads to a file that it's using, or to
one that holds something other than a drawing.
"""
import itertools
import os
import subprocess
import tempfile
from pathlib import Path

SHAPE = b'{"polygons": [{"outline": [[0,0], [3,1], [7,0], [3,4]]}]}'
BEFORE = {"input": SHAPE, "output": b"", "level": SHAPE, "drawing": b"<svg>an old one</svg>", "empty": b""}
REPLACEABLE = ["drawing", "empty"]

# The operands, and what standard input is. None is a pipe that the shape is written to.
SOURCES = [(["input"], os.devnull), ([], "input"), (["-"], "input"), (["/dev/stdin"], "input"), ([], None)]


def by_link(file):
    os.symlink(file, "link")
    return "link"


def by_hard_link(file):
    os.link(file, "link")
    return "link"


def cutter(*arguments, **streams):
    return subprocess.run([os.environ["PROGRAM"], *arguments], stderr=subprocess.PIPE, **streams)


def loses_nothing(source, target, name_of, pieces, drawing):
    for file, contents in BEFORE.items():
        Path(file).write_bytes(contents)

    operands, redirected = source
    svg = name_of(target)
    with open(redirected or os.devnull) as stdin, open("output", "w") as stdout:
        given = {"stdin": stdin} if redirected else {"input": SHAPE}
        code = cutter(*operands, "--svg", svg, stdout=stdout, **given).returncode

    after = {file: Path(file).read_bytes() for file in BEFORE}
    if target not in REPLACEABLE:
        return code == 2 and after == BEFORE
    return code == 0 and (after["input"], after["output"], Path(svg).read_bytes()) == (SHAPE, pieces, drawing)


def logged(svg):
    """Returns the exit code and the log, for a run whose standard error is added to a log."""
    Path("log").write_bytes(b"earlier\n")
    with open("log", "a") as log:
        run = subprocess.run([os.environ["PROGRAM"], "--svg", svg], input=SHAPE, stdout=subprocess.PIPE, stderr=log)
    return run.returncode, Path("log").read_bytes()


def main():
    pieces = cutter("--svg", "new", input=SHAPE, stdout=subprocess.PIPE, check=True).stdout
    drawing = Path("new").read_bytes()

    # A pipe or a device is written to and not replaced, so it can take both.
    both = cutter("--svg", "/dev/stdout", input=SHAPE, stdout=subprocess.PIPE, check=True).stdout
    assert both == drawing + pieces
    cutter("--svg", os.devnull, input=SHAPE, stdout=subprocess.DEVNULL, check=True)

    # So is standard error, even if it leads to a file. By its own name, that file would be replaced.
    os.symlink("/dev/stderr", "to-stream")
    os.symlink("log", "to-log")
    for svg in ["/dev/stderr", "/dev/fd/2", "to-stream", "to-log"]:
        assert logged(svg) == (0, b"earlier\n" + drawing), svg
    assert logged("log") == (2, b"earlier\ncutter: --svg names a file that's not a drawing\n")

    os.mkfifo("pipe")
    with open(os.open("pipe", os.O_RDONLY | os.O_NONBLOCK), "rb") as pipe:
        cutter("--svg", "pipe", input=SHAPE, stdout=subprocess.DEVNULL, check=True)
        assert pipe.read() == drawing

    top, wrong = os.getcwd(), []
    names = [str, os.path.abspath, by_link, by_hard_link]
    for source, target, name_of in itertools.product(SOURCES, BEFORE, names):
        os.chdir(tempfile.mkdtemp(dir=top))
        if not loses_nothing(source, target, name_of, pieces, drawing):
            wrong.append((source, target, name_of.__name__))

    assert not wrong, f"{len(wrong)} runs went wrong: {wrong}"


if __name__ == "__main__":
    main()
