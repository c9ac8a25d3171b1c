#!/usr/bin/env python3
"""Runs the built program, $PROGRAM, with --add-supports, and checks it against runs without."""
import json
import os
import random
import re
import time
from fractions import Fraction
from pathlib import Path
from xml.etree import ElementTree

from tool import SVG, attempt, box, make_fixture, run


def marks_in(pictures):
    marks = [picture.findall(f"{SVG}g[@class='mark']") for picture in pictures]
    return [[ElementTree.tostring(mark) for mark in board] for board in marks]


def plus(fixture, supports):
    return {**fixture, "supports_mm": fixture["supports_mm"] + supports}


def rank(report):
    """Returns the tipped boards, failed boards and failures in a report's summary."""
    tipped = re.search(r"^Warning: the supports tip (\d+) ", report, re.M)
    failed, failures = re.search(r"\((\d+) with failures\)\nFailures: (\d+) ", report).groups()
    return int(tipped[1]) if tipped else 0, int(failed), int(failures)


def squared_distance(one, other):
    return sum((Fraction(str(a)) - Fraction(str(b))) ** 2 for a, b in zip(one, other))


def suggest(fixture, boards, most):
    """Checks the rules that must always hold, and returns the new supports and the time taken."""
    saved = Path("saved.json")
    saved.unlink(missing_ok=True)
    start = time.monotonic()
    report, pictures = run(fixture, boards, "--add-supports", str(most), "--save", saved)
    seconds = time.monotonic() - start
    marks = marks_in(pictures)
    added = [json.loads(at) for at in re.findall(r"^Add (\[.*\])", report, re.M)]

    rules = fixture["new_supports"]
    taken = fixture["supports_mm"] + [probe["at_mm"] for probe in fixture["probes"]]
    for i, site in enumerate(added):
        assert all(Fraction(str(place)) % Fraction(str(rules["grid_mm"])) == 0 for place in site)
        nearest = min(squared_distance(site, other) for other in taken + added[:i])
        assert nearest >= Fraction(str(rules["clearance_mm"])) ** 2

    rest = report[report.index("Board 1:") :]
    for adopted in (plus(fixture, added), saved):
        its_report, its_pictures = run(adopted, boards)
        assert (its_report, marks_in(its_pictures)) == (rest, marks)
    whole = {**plus(fixture, added), "new_supports": {"keep_out_mm": [], **rules}}
    assert json.loads(saved.read_bytes()) == whole
    assert rank(rest) <= rank(run(fixture, boards)[0])
    return added, seconds


def rectangle(width, height, supports, probes, stroke, grid, clearance):
    rng = random.Random(1)
    places = [[rng.randint(0, 100 * side) / 100 for side in (width, height)] for _ in range(probes)]
    fixture = make_fixture(box(width, height), supports, places, -stroke, stroke, 1500, 30)
    return {**fixture, "new_supports": {"grid_mm": grid, "clearance_mm": clearance}}


# The optimized search finds a site that's as good as any that a run of its own finds.
small = rectangle(160, 100, [[5, 50], [80, 55], [155, 50]], 30, 150, 32.5, 0.001)
[chosen], _ = suggest(small, 10, 1)
sites = [[32.5 * column, 32.5 * row] for column in range(1, 5) for row in range(1, 4)]
ranks = [rank(run(plus(small, [site]), 10)[0]) for site in sites]
assert ranks[sites.index(chosen)] == min(ranks)

# The size that has to take under a minute, with so little clearance that nearly every site is left.
supports = [[x, y] for x in (6, 102, 198, 294) for y in (6, 101, 194)]
added, seconds = suggest(rectangle(300, 200, supports, 1000, 50, 5, 0.1), 100, 5)
assert len(added) == 5 and seconds < 60, (added, seconds)

# The largest grid, and the most supports.
corners = [[5, 5], [394, 5], [394, 244], [5, 244]]
assert len(suggest(rectangle(399, 249, corners, 20, 30, 1, 1), 2, 2)[0]) == 2
assert len(suggest(rectangle(399, 249, corners, 300, 30, 20, 3), 10, 20)[0]) > 10

# A fixture with many probes is saved whole.
suggest(rectangle(399, 249, corners, 10_000, 30, 100, 0.001), 1, 1)

# Nothing is saved through a pipe, a link to a picture or a link to the pictures' folder.
os.mkfifo("pipe")
os.symlink("out/board-0001.svg", "picture")
os.symlink("out", "folder")
for name in ("pipe", "picture", "folder/board-0002.svg", "out"):
    result = attempt(small, 1, "--add-supports", "1", "--save", name, timeout=60)
    assert (result.returncode, result.stdout) == (3, "") and name in result.stderr, result
    assert os.listdir("out") == []
