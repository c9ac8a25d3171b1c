// What --add-supports suggests.
import server/scenarios { CommandResult, read_file, write_file }
import ../contact { Stroke }
import ../main {
  expect_report, mark_elements, picture_of, run, spacious_json, tippy, usual, with_tool,
}
import ../samples { Layout, NewSupports, TestProbe, near_line, probes_at, with_own_stroke }

test "one support is suggested if that's enough, though three were allowed" with scenarios {
  layout = Layout {
    ..usual,
    stroke: Stroke { low: -200, high: 200 },
    tilt: 50,
    new_supports: NewSupports { grid_mm: 10, clearance_mm: 6 },
    probes: probes_at([(30, 50), (70, 30), (85, 70), (130, 45), (75, 8)]),
  }

  report = """
    Sites: 127

    Supports      Tipped boards  Failed boards  Failures  Margin (µm)
    As given                  0              3         4         -169
    Add [40, 50]              0              0         0          +24

    Fresh boards 5 to 8: 3 failed as given, 2 with the new supports.

    Board 1: 0 of 5 probes failed
    Board 2: 0 of 5 probes failed
    Board 3: 0 of 5 probes failed
    Board 4: 0 of 5 probes failed

    Boards: 4 (0 with failures)
    Failures: 0 (0 bottomed out, 0 lost)

    """
  expect_report(layout, "-n 4 --add-supports 3", report)
}

test "new supports stay out of keep-outs, and may be at negative or fractional positions"
    with scenarios {
  layout = Layout {
    ..usual,
    outline: [(-80, -50), (80, -50), (80, 15), (30, 15), (30, 50), (-80, 50)],
    supports: [(-75, -45), (75, -45), (75, 10), (25, 45), (-75, 45)],
    stroke: Stroke { low: -150, high: 150 },
    tilt: 0,
    new_supports: NewSupports {
      grid_mm: 12.5,
      clearance_mm: 5,
      keep_out_mm: [
        [(-20, -32.5), (20, -32.5), (20, 7.5), (-20, 7.5)],
        [(10, -60), (45, -60), (45, -20), (10, -20)],
      ],
    },
    probes: probes_at([(-50, 0), (-10, -20), (0, 20), (50, -10)]),
  }

  report = """
    Sites: 63

    Supports          Tipped boards  Failed boards  Failures  Margin (µm)
    As given                      0              4        14         -402
    Add [0, 12.5]                 0              2         2          -86
    Add [-50, -12.5]              0              0         0          +15

    Fresh boards 5 to 8: 2 failed as given, 1 with the new supports.

    Board 1: 0 of 4 probes failed
    Board 2: 0 of 4 probes failed
    Board 3: 0 of 4 probes failed
    Board 4: 0 of 4 probes failed

    Boards: 4 (0 with failures)
    Failures: 0 (0 bottomed out, 0 lost)

    """
  expect_report(layout, "-n 4 --seed 7 --add-supports 2", report)
}

test "a support is suggested for boards that tip, though none fail" with scenarios {
  layout = Layout {
    ..tippy,
    stroke: Stroke { low: -9000, high: 9000 },
    new_supports: NewSupports { grid_mm: 20, clearance_mm: 5 },
  }

  report = """
    Sites: 28

    Supports      Tipped boards  Failed boards  Failures  Margin (µm)
    As given                  2              0         0        +5466
    Add [40, 40]              0              0         0        +8738

    Fresh boards 5 to 8: 0 failed as given, 0 with the new supports.

    Board 1: 0 of 3 probes failed
    Board 2: 0 of 3 probes failed
    Board 3: 0 of 3 probes failed
    Board 4: 0 of 3 probes failed

    Boards: 4 (0 with failures)
    Failures: 0 (0 bottomed out, 0 lost)

    """
  expect_report(layout, "-n 4 --add-supports 2", report)
}

test "a suggestion may fail more boards in order to tip fewer" with scenarios {
  layout = Layout {
    ..usual,
    supports: near_line(3),
    stroke: Stroke { low: -9000, high: 9000 },
    new_supports: NewSupports { grid_mm: 80, clearance_mm: 5 },
    probes: [
      TestProbe { name: "TP1", at_mm: (40, 10) },
      with_own_stroke("TP2", (40, 52), low: -50, high: 50),
      TestProbe { name: "TP3", at_mm: (120, 95) },
    ],
  }

  report = """
    Sites: 1

    Supports      Tipped boards  Failed boards  Failures  Margin (µm)
    As given                  2              0         0           +4
    Add [80, 80]              0              1         1          -15

    Fresh boards 4 to 6: 1 failed as given, 2 with the new supports.

    Board 1: 0 of 3 probes failed
    Board 2: 1 of 3 probes failed
      TP2 bottomed out at -65 µm, 15 µm beyond its stroke
    Board 3: 0 of 3 probes failed

    Boards: 3 (1 with failures)
    Failures: 1 (1 bottomed out, 0 lost)

    Probe  Bottomed out  Lost  Heights (µm)  Stroke (µm)
    TP2               1     0     -65 to +9   -50 to +50

    """
  expect_report(layout, "-n 3 --add-supports 1", report)
}

test "a step that's no gain is kept if it leads to one" with scenarios {
  layout = Layout {
    ..usual,
    supports: [(5, 5), (155, 5), (80, 95)],
    stroke: Stroke { low: -60, high: 100 },
    new_supports: NewSupports { grid_mm: 20, clearance_mm: 20 },
    probes: probes_at([(23, 73), (29, 51), (154, 12)]),
  }

  report = """
    Sites: 20

    Supports       Tipped boards  Failed boards  Failures  Margin (µm)
    As given                   0              3         6         -215
    Add [60, 80]               0              1         1          -71
    Add [100, 80]              0              1         1           -3
    Add [20, 20]               0              0         0            0

    Fresh boards 4 to 6: 3 failed as given, 3 with the new supports.

    Board 1: 0 of 3 probes failed
    Board 2: 0 of 3 probes failed
    Board 3: 0 of 3 probes failed

    Boards: 3 (0 with failures)
    Failures: 0 (0 bottomed out, 0 lost)

    """
  expect_report(layout, "-n 3 --add-supports 5", report)
}

test "steps after the best layout are dropped" with scenarios {
  layout = Layout {
    ..usual,
    stroke: Stroke { low: -100, high: 60 },
    new_supports: NewSupports { grid_mm: 20, clearance_mm: 12 },
    probes: probes_at([(127, 24), (28, 13), (10, 56), (145, 42), (20, 33), (138, 73)]),
  }

  report = """
    Sites: 22

    Supports       Tipped boards  Failed boards  Failures  Margin (µm)
    As given                   0              3         7         -114
    Add [100, 80]              0              1         2          -92

    Fresh boards 4 to 6: 3 failed as given, 3 with the new supports.

    Board 1: 0 of 6 probes failed
    Board 2: 0 of 6 probes failed
    Board 3: 2 of 6 probes failed
      TP3 lost at +152 µm, 92 µm beyond its stroke
      TP5 lost at +70 µm, 10 µm beyond its stroke

    Boards: 3 (1 with failures)
    Failures: 2 (0 bottomed out, 2 lost)

    Probe  Bottomed out  Lost  Heights (µm)  Stroke (µm)
    TP3               0     1   +22 to +152  -100 to +60
    TP5               0     1     +4 to +70  -100 to +60

    """
  expect_report(layout, "-n 3 --add-supports 5", report)
}

test "a probe on a support is judged by its tilt and its own stroke" with scenarios {
  layout = Layout {
    ..usual,
    stroke: Stroke { low: -250, high: 250 },
    tilt: 50,
    new_supports: NewSupports { grid_mm: 20, clearance_mm: 5 },
    probes: [
      TestProbe { name: "TP1", at_mm: (70, 30) },
      TestProbe { name: "TP2", at_mm: (85, 70) },
      with_own_stroke("GND", (5, 5), low: -60, high: 60),
    ],
  }

  report = """
    Sites: 28

    Supports      Tipped boards  Failed boards  Failures  Margin (µm)
    As given                  0              1         2         -119
    Add [40, 20]              0              0         0          +17

    Fresh boards 4 to 6: 3 failed as given, 0 with the new supports.

    Board 1: 0 of 3 probes failed
    Board 2: 0 of 3 probes failed
    Board 3: 0 of 3 probes failed

    Boards: 3 (0 with failures)
    Failures: 0 (0 bottomed out, 0 lost)

    """
  expect_report(layout, "-n 3 --add-supports 1", report)
}

test "no support is added if none would help" with scenarios {
  layout = Layout {
    ..usual,
    stroke: Stroke { low: -50, high: 50 },
    warp: 0,
    tilt: 300,
    new_supports: NewSupports { grid_mm: 40, clearance_mm: 5 },
    probes: probes_at([(30, 50), (130, 45)]),
  }

  report = """
    Sites: 6

    Supports  Tipped boards  Failed boards  Failures  Margin (µm)
    As given              0              2         4          -38

    No support added.

    Board 1: 2 of 2 probes failed
      TP1 bottomed out at -64 µm, 14 µm beyond its stroke
      TP2 lost at +73 µm, 23 µm beyond its stroke
    Board 2: 2 of 2 probes failed
      TP1 lost at +88 µm, 38 µm beyond its stroke
      TP2 bottomed out at -74 µm, 24 µm beyond its stroke

    Boards: 2 (2 with failures)
    Failures: 4 (2 bottomed out, 2 lost)

    Probe  Bottomed out  Lost  Heights (µm)  Stroke (µm)
    TP1               1     1    -64 to +88   -50 to +50
    TP2               1     1    -74 to +73   -50 to +50

    """
  expect_report(layout, "-n 2 --add-supports 2", report)
}

test "appending the new supports gives the rest of the report, and the same marks" (seed: u16)
    with scenarios {
  with_tool(() => {
    write_file("spacious.json", spacious_json())
    report = run("spacious.json -n 2 --seed {seed} --add-supports 3").stdout
    marks = (mark_elements(1), mark_elements(2))

    // One is the key's.
    expect picture_of(2).count(`class="new-support"`) == report.count("\nAdd ") + 1
    expect read_file("spacious.json") == spacious_json()
    expect read_file("pictures/board-0003.svg") is none

    added = report.lines().filter_map(line => ", {(try line.strip_prefix("Add ")).cut(']').0}]")
    write_file("mine.json", spacious_json().replace("[5, 95]", "[5, 95]{added.join("")}"))
    rest = report.find_bytes("Board 1:") else panic("a report has boards")
    expect run("mine.json -n 2 --seed {seed}") == CommandResult { stdout: report[rest..] }
    expect (mark_elements(1), mark_elements(2)) == marks
  })
}
