"""Runs the built program on a list of polygons, and times it."""
import json
import os
import resource
import subprocess
import tempfile
from dataclasses import dataclass
from pathlib import Path

# For 100,000 corners, which take a second or two. Their square would take minutes.
MOST_SECONDS = 20


def cpu_seconds():
    usage = resource.getrusage(resource.RUSAGE_CHILDREN)
    return usage.ru_utime + usage.ru_stime


def run(polygons, options, stdout=subprocess.PIPE):
    """Returns the finished process, and how many seconds of CPU time it took."""
    source = json.dumps({"polygons": [{"outline": rings[0], "holes": rings[1:]} for rings in polygons]}).encode()
    start = cpu_seconds()
    process = subprocess.run([os.environ["PROGRAM"], *options], input=source, stdout=stdout, stderr=subprocess.PIPE)
    return process, cpu_seconds() - start


def run_in_time(name, polygons, count, options):
    """Returns the finished process, which mustn't have taken too long for `count` corners."""
    process, seconds = run(polygons, options)
    print(f"{name}: {seconds:.1f} s", flush=True)
    assert seconds <= MOST_SECONDS * count / 100_000
    return process


@dataclass
class Cut:
    answer: dict
    drawing: str


def cut(name, polygons, count, options=()):
    """The polygons have to be cut and drawn, and in time."""
    with tempfile.TemporaryDirectory(dir=".") as folder:
        svg = Path(folder, "out.svg")
        process = run_in_time(name, polygons, count, [*options, "--svg", svg])
        assert process.returncode == 0, process.stderr
        return Cut(json.loads(process.stdout), svg.read_text())


def seconds_to_cut(rings, options):
    process, seconds = run([rings], options, stdout=subprocess.DEVNULL)
    assert process.returncode == 0, process.stderr
    return seconds


def time_ratio(name, first, second, options):
    ratio = seconds_to_cut(second, options) / seconds_to_cut(first, options)
    print(f"{name}: {ratio:.1f} times as long", flush=True)
    return ratio


def check_time_ratios(pairs, most):
    """Each pair is a name, two polygons and options. The second may take `most` times as long as the first.

    A busy machine slows a large run more than a small one, so a pair gets three tries. Each waits until
    the other pairs have had theirs, so that one busy moment can't spoil all three. The scripts start in
    the order of their names, so those that mainly do this are named to come last.
    """
    for _ in range(3):
        pairs = [pair for pair in pairs if time_ratio(*pair) > most]

    assert not pairs, f"these take more than {most:.3g} times as long: {[name for name, *_ in pairs]}"
