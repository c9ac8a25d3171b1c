#!/usr/bin/env python3
"""Runs the built program, $PROGRAM, and checks its SVG files against its report."""
import math
import re

from tool import SVG, box, make_fixture, run


def check_run(fixture, boards):
    """Checks the pictures against the report, and returns them and the failure count."""
    report, pictures = run(fixture, boards)

    def count(path):
        return sum(len(picture.findall(path)) for picture in pictures)

    marks = f"{SVG}g[@class='mark']"
    bottomed_out = count(f"{marks}/{SVG}path[@class='bottomed-out']")
    lost = count(f"{marks}/{SVG}path[@class='lost']")
    assert f"\nFailures: {count(marks)} ({bottomed_out} bottomed out, {lost} lost)\n" in report
    assert count(marks) + count(f"{SVG}g[@class='probe']") == boards * len(fixture["probes"])
    check_warning(report, fixture, pictures)
    return pictures, count(marks)


def check_warning(report, fixture, pictures):
    """The warning is the one that the heights in the pictures call for, if any."""
    limit = 3 * fixture["warp_um"] + fixture["tilt_um"]
    order = {probe["name"]: i for i, probe in enumerate(fixture["probes"])}
    beyond = []
    for board, picture in enumerate(pictures, 1):
        for title in picture.findall(f"{SVG}g/{SVG}title"):
            name, height = re.match(r"(\S+) .*? at ([-+]?\d+) ", title.text).groups()
            if abs(int(height)) > limit:
                beyond.append((board, name, int(height)))
    if not beyond:
        assert "Warning" not in report
        return

    board, name, height = min(beyond, key=lambda found: (-abs(found[2]), found[0], order[found[1]]))
    tipped = len({found[0] for found in beyond})
    assert report.splitlines()[-2] == (
        f"Warning: the supports tip {tipped} of {len(pictures)} boards, "
        f"as far as {height:+} µm ({name} on board {board})."
    )


def pairs(text):
    return [(float(x), float(y)) for x, y in re.findall(r"(-?[\d.]+),(-?[\d.]+)", text)]


def is_filled(path, x, y):
    crossings = 0
    for loop in map(pairs, path.split("Z")):
        for (x1, y1), (x2, y2) in zip(loop, loop[1:] + loop[:1]):
            if (y1 <= y) != (y2 <= y) and x1 + (y - y1) / (y2 - y1) * (x2 - x1) > x:
                crossings += 1
    return crossings % 2 == 1


def check_contours(picture, stroke):
    """Each probe is drawn on the side of the stroke's contours that its height says."""
    checked = 0
    for end in ("low", "high"):
        contour = picture.find(f"{SVG}g[@clip-path]/{SVG}path[@class='stroke-{end}']")
        if contour is None:
            continue
        for probe in picture.findall(f"{SVG}g[{SVG}title]"):
            height = int(re.search(r" at ([-+]?\d+) ", probe.find(f"{SVG}title").text)[1])
            [(x, y)] = pairs(probe.get("transform"))
            # Heights and pixels are rounded, so a probe right on the line may fall either way.
            if abs(height - stroke[end]) > 3:
                assert is_filled(contour.get("d"), x, y) == (height > stroke[end]), (end, height)
                checked += 1
    return checked


def lattice(columns, rows, width, height):
    return [
        [width * (column + 0.5) / columns, height * (row + 0.5) / rows]
        for column in range(columns)
        for row in range(rows)
    ]


# An ordinary board.
ordinary = make_fixture(box(160, 100), lattice(2, 2, 160, 100), lattice(9, 7, 160, 100), -150, 200)
pictures, failures = check_run(ordinary, 40)
assert failures > 100
assert sum(check_contours(picture, ordinary["stroke_um"]) for picture in pictures) > 1000

# The same board, on supports that tip it about half the time.
check_run({**ordinary, "supports_mm": [[5, 50], [80, 55], [155, 50]]}, 40)

# A large round panel, where most probes fail.
angles = [math.tau * i / 1000 for i in range(1000)]
outline = [[250 + 360 * math.cos(angle), 250 + 360 * math.sin(angle)] for angle in angles]
supports, probes = lattice(30, 30, 500, 500), lattice(100, 100, 500, 500)
panel = make_fixture(outline, supports, probes, low=0, high=1, warp=3000, tilt=500)
assert check_run(panel, 2)[1] > 15_000

# The ends of every range.
far, most = 1_000_000, 1_000_000_000
outline = [[-far, -far], [far, -far], [far, far], [-far, far]]
speck = [[0, 0], [0.001, 0], [0, 0.001]]
check_run(make_fixture(outline, speck, outline, -most, most, most, most), 5)
for outline in (speck, [[-far, 0], [far, 0], [far, 0.001]]):
    check_run(make_fixture(outline, outline[:1], outline, 0, 0, most, most), 5)
    check_run(make_fixture(outline, [], [], 0, 0, 0, 0), 1)
