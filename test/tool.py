"""What the scripts share: making a fixture, running $PROGRAM on it, and reading its pictures."""
import json
import os
import subprocess
from pathlib import Path
from xml.etree import ElementTree

SVG = "{http://www.w3.org/2000/svg}"


def box(width, height):
    return [[0, 0], [width, 0], [width, height], [0, height]]


def make_fixture(outline, supports, probes, low=-350, high=400, warp=750, tilt=100):
    """The probes are named <P&0>, <P&1> and so on, which SVG has to escape."""
    return {
        "outline_mm": outline,
        "supports_mm": supports,
        "probes": [{"name": f"<P&{i}>", "at_mm": at} for i, at in enumerate(probes)],
        "stroke_um": {"low": low, "high": high},
        "warp_um": warp,
        "tilt_um": tilt,
    }


def attempt(fixture, boards, *options, timeout=120):
    """Runs a fixture, or the file at a Path, and returns how the process ended."""
    path = fixture
    if not isinstance(fixture, Path):
        path = Path("fixture.json")
        path.write_text(json.dumps(fixture))
    command = [os.environ["PROGRAM"], path, "--out", "out", "-n", str(boards), *options]
    return subprocess.run(command, capture_output=True, encoding="utf-8", timeout=timeout)


def run(fixture, boards, *options):
    """The same, for a run that has to succeed. Returns its report and its pictures."""
    result = attempt(fixture, boards, *options)
    assert result.returncode == 0, result.stderr
    pictures = [ElementTree.parse(path) for path in sorted(Path("out").iterdir())]
    assert len(pictures) == boards
    return result.stdout, pictures
