#!/usr/bin/env python3
"""Runs the built program, $PROGRAM, on a comb with 20,000 corners, and checks what it says of it."""
import json
import os
import subprocess
from pathlib import Path

TEETH = 5000


def run(outline, supports, probes):
    fixture = {
        "outline_mm": outline,
        "supports_mm": supports,
        "probes": [{"name": f"P{i}", "at_mm": at} for i, at in enumerate(probes)],
        "stroke_um": {"low": -350, "high": 400},
        "warp_um": 750,
        "tilt_um": 100,
    }
    Path("fixture.json").write_text(json.dumps(fixture))
    command = [os.environ["PROGRAM"], "fixture.json", "--out", "out", "-n", "1"]
    return subprocess.run(command, capture_output=True, encoding="utf-8", timeout=120)


# The teeth are a millimetre apart, and each slot between them is a micrometre wide.
comb = [[0, -10]]
for x in range(TEETH):
    comb += [[x, 50], [x + 0.999, 50], [x + 0.999, 0], [x + 1, 0]]
comb += [[TEETH, -10]]

# Every tooth has a probe, and every tenth tooth has a support.
supports = [[x + 0.5, 40] for x in range(0, TEETH, 10)]
result = run(comb, supports, [[x + 0.5, 45] for x in range(TEETH)])
assert result.returncode == 0, result.stderr
assert " across a gap for 4500 of 5,000 probes, starting with P1.\n" in result.stdout

# A stray corner is found at the far end, though it's only a micrometre out.
result = run(comb + [[TEETH + 0.001, -10], [TEETH, -10]], supports, [])
assert (result.returncode, result.stdout) == (2, ""), result
assert "outline_mm: has a stretch from [5000, -10] to [5000.001, -10] " in result.stderr
