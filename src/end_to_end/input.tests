// What a run accepts, and how it refuses the rest.
import server/scenarios { read_file, write_file }
import ../contact { Stroke }
import ../main {
  chamfered, expect_report, flat, mark_elements, picture_of, refusal, run, spacious_json, tongues,
  usual, with_fixture, with_tool,
}
import ../samples { Layout, NewSupports, Position, TestProbe, probes_at, with_new_supports }

fn expect_stray(layout: Layout, field: Str, stretch: Str, shape: Str) {
  reason = "has a stretch from {stretch} with {shape} on neither side; look for a stray corner"
  with_fixture(layout, () => { expect run("f.json -n 1") == refusal("{field}: {reason}") })
}

test "bad input exits with 2" with scenarios {
  var off = flat
  off.probes[1].at_mm = (20, 51)
  with_tool(() => {
    write_file("off.json", off.text())
    write_file("cut.json", flat.text()[..20])
    expect run("off.json") == refusal("probes[1].at_mm: is off the board")
    expect run("cut.json") == refusal("the fixture: must be JSON, but ends too soon")
    expect run("none.json") == refusal(`"none.json": no such file or folder`)
    expect run("flat.json -n 0") == refusal("--boards must be at least 1 (see --help)")
  })
}

test "a bad fixture leaves the last run's pictures alone" with scenarios {
  with_tool(() => {
    expect run("flat.json -n 1").exit_code == 0
    write_file("bad.json", "[]")
    expect run("bad.json").exit_code == 2
    expect mark_elements(1).size == 2
  })
}

test "a name that's another's but for padding exits with 2, and leaves the folder alone"
    with scenarios {
  (first, last) = each(("TP1", "TP1 "), ("\u{a0}GND", "GND"))
  var twins = flat
  twins.probes[0].name = first
  twins.probes[2].name = last
  with_tool(() => {
    write_file("twins.json", twins.text())
    expect run("flat.json -n 1").exit_code == 0
    before = picture_of(1)
    expect run("twins.json -n 2") == refusal("probes[2].name: another probe is named {first}")
    expect picture_of(1) == before
    expect read_file("pictures/board-0002.svg") is none
  })
}

test "a padded name with no twin is printed as it's written" with scenarios {
  layout = Layout {
    ..usual,
    stroke: Stroke { low: 1, high: 400 },
    warp: 0,
    tilt: 0,
    probes: [
      TestProbe { name: "TP1 ", at_mm: (20, 20) },
      TestProbe { name: "tp1", at_mm: (30, 20) },
      TestProbe { name: "TP 1", at_mm: (40, 20) },
    ],
  }

  report = """
    Board 1: 3 of 3 probes failed
      TP1  bottomed out at 0 µm, 1 µm beyond its stroke
      tp1 bottomed out at 0 µm, 1 µm beyond its stroke
      TP 1 bottomed out at 0 µm, 1 µm beyond its stroke

    Boards: 1 (1 with failures)
    Failures: 3 (3 bottomed out, 0 lost)

    Probe  Bottomed out  Lost  Heights (µm)  Stroke (µm)
    TP1               1     0        0 to 0   +1 to +400
    tp1               1     0        0 to 0   +1 to +400
    TP 1              1     0        0 to 0   +1 to +400

    """
  expect_report(layout, "-n 1", report)
}

test "a probe may be on a slot's edge, but not a micrometre into the slot" with scenarios {
  with_fixture(Layout { ..tongues, probes: probes_at([(100, 49), (100, 49.001)]) }, () => {
    expect run("f.json -n 1") == refusal("probes[1].at_mm: is off the board")
  })
}

test "an outline with a stray corner is refused, even if rounding took its width" with scenarios {
  back = each(50.0, 50.0004)
  layout = Layout {
    ..usual,
    outline: [(0, 0), (160, 0), (160, 50), (320, 50), (160, back), (160, 100), (0, 100)],
    probes: probes_at([(80, 50)]),
  }

  expect_stray(layout, "outline_mm", "[160, 50] to [320, 50]", "the board")
}

test "two parts that are joined by a line are refused" with scenarios {
  lower: List<Position> = [(0, 0), (60, 0), (60, 50), (100, 50), (100, 0), (160, 0)]
  upper: List<Position> = [(160, 100), (100, 100), (100, 50), (60, 50), (60, 100), (0, 100)]
  layout = Layout { ..usual, outline: lower + upper, probes: probes_at([(30, 50)]) }
  expect_stray(layout, "outline_mm", "[60, 50] to [100, 50]", "the board")
}

test "a keep-out with an edge that overshoots its corner is refused" with scenarios {
  part: List<Position> = [(20, 20), (60, 20), (40, 20), (40, 40), (20, 40)]
  new_supports = NewSupports { grid_mm: 10, clearance_mm: 4, keep_out_mm: [part] }
  layout = Layout { ..usual, new_supports, probes: probes_at([(80, 50)]) }
  expect_stray(layout, "new_supports.keep_out_mm[0]", "[40, 20] to [60, 20]", "the keep-out")
}

test "without --add-supports, new_supports is checked but changes nothing" with scenarios {
  with_tool(() => {
    keep_out = `"keep_out_mm": [[[60, 40], [90, 40], [90, 60]]]`
    write_file("good.json", with_new_supports(`"grid_mm": 10, "clearance_mm": 6, ` + keep_out))
    write_file("bad.json", with_new_supports(`"grid_mm": 10, "clearance_mm": 0`))
    before = (run("warped.json -n 1"), picture_of(1))
    expect (run("good.json -n 1"), picture_of(1)) == before
    expect run("bad.json") == refusal("new_supports.clearance_mm: must be 0.001 to 1,000,000 mm")
  })
}

test "--add-supports is refused before the folder is touched" with scenarios {
  with_tool(() => {
    write_file("spacious.json", spacious_json())
    write_file("two.json", spacious_json().replace(", [155, 95], [5, 95]", ""))
    expect run("flat.json -n 1").exit_code == 0
    before = picture_of(1)
    expect run("warped.json --add-supports 1")
      == refusal("new_supports: is needed for --add-supports")
    expect run("two.json --add-supports 1")
      == refusal("supports_mm: must have at least three for --add-supports")
    expect run("spacious.json --add-supports {each(0, 21)}")
      == refusal("--add-supports must be 1 to 20 (see --help)")
    expect picture_of(1) == before
  })
}

test "--add-supports needs three supports" with scenarios {
  layout = Layout {
    ..usual,
    supports: [(5, 5), (155, 5)],
    new_supports: NewSupports { grid_mm: 40, clearance_mm: 5 },
    probes: probes_at([(80, 50)]),
  }

  with_fixture(layout, () => {
    expect run("f.json -n 1 --add-supports 1")
      == refusal("supports_mm: must have at least three for --add-supports")
  })
}

test "--save without --add-supports is refused before anything is written" with scenarios {
  with_fixture(chamfered, () => {
    expect run("f.json -n 2 --save best.json")
      == refusal("--save needs --add-supports (see --help)")
    expect read_file("best.json") is none and read_file("pictures/board-0001.svg") is none
  })
}
