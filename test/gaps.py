#!/usr/bin/env python3
"""Runs the built program, $PROGRAM, on a comb with 20,000 corners, and checks its answers."""
from tool import attempt, make_fixture, run

TEETH = 5000

# The teeth are a millimetre apart, and each slot between them is a micrometre wide.
comb = [[0, -10]]
for x in range(TEETH):
    comb += [[x, 50], [x + 0.999, 50], [x + 0.999, 0], [x + 1, 0]]
comb += [[TEETH, -10]]

# Every tooth has a probe, and every tenth tooth has a support.
supports = [[x + 0.5, 40] for x in range(0, TEETH, 10)]
report, _ = run(make_fixture(comb, supports, [[x + 0.5, 45] for x in range(TEETH)]), 1)
assert " across a gap for 4500 of 5,000 probes, starting with <P&1>.\n" in report

# A stray corner is found at the far end, though it's only a micrometre out.
result = attempt(make_fixture(comb + [[TEETH + 0.001, -10], [TEETH, -10]], supports, []), 1)
assert (result.returncode, result.stdout) == (2, ""), result
assert "outline_mm: has a stretch from [5000, -10] to [5000.001, -10] " in result.stderr
