// The caution that a probe's nearest support is across a gap.
import server/scenarios
import ../contact { Stroke }
import ../main { expect_report, tongues, usual }
import ../samples { Layout, NewSupports, Position, probes_at }

// The probe is at the tip of the upper tongue, which has no support there.
const free_tongue = Layout {
  ..tongues,
  supports: [(5, 5), (5, 95), (155, 5)],
  probes: probes_at([(155, 55)]),
}

// TP1 is as near to a support on its own tongue as to one on the other, and TP5 is on a support.
test "the caution counts the probes that are across a gap, and names the first" with scenarios {
  layout = Layout {
    ..tongues,
    supports: [(5, 5), (5, 95), (150, 40), (150, 80)],
    probes: probes_at([(150, 60), (150, 59.999), (140, 70), (120, 51), (150, 40)]),
  }

  report = """
    Board 1: 0 of 5 probes failed
    Board 2: 0 of 5 probes failed

    Boards: 2 (0 with failures)
    Failures: 0 (0 bottomed out, 0 lost)

    Caution: the nearest support is across a gap for 2 of 5 probes, starting with TP2.
    The bending ignores gaps, so real boards may fail more often.

    """
  expect_report(layout, "-n 2", report)
}

test "the caution comes after the table, and before the warning" with scenarios {
  layout = Layout {
    ..tongues,
    supports: [(5, 40), (155, 40), (80, 42)],
    probes: probes_at([(10, 10), (105, 90)]),
  }

  report = """
    Board 1: 2 of 2 probes failed
      TP1 lost at +2934 µm, 2534 µm beyond its stroke
      TP2 bottomed out at -5060 µm, 4710 µm beyond its stroke
    Board 2: 2 of 2 probes failed
      TP1 bottomed out at -4024 µm, 3674 µm beyond its stroke
      TP2 lost at +6936 µm, 6536 µm beyond its stroke

    Boards: 2 (2 with failures)
    Failures: 4 (2 bottomed out, 2 lost)

    Probe  Bottomed out  Lost    Heights (µm)   Stroke (µm)
    TP1               1     1  -4024 to +2934  -350 to +400
    TP2               1     1  -5060 to +6936  -350 to +400

    Caution: the nearest support is across a gap for 1 of 2 probes, starting with TP2.
    The bending ignores gaps, so real boards may fail more often.

    Warning: the supports tip 2 of 2 boards, as far as +6936 µm (TP2 on board 2).
    Supports that are nearly in a line, or close together, can do this. Spread them out.

    """
  expect_report(layout, "-n 2", report)
}

test "a line across a slit, along a hole's edge or past its corner brings no caution"
    with scenarios {
  hole: List<Position> = [(100, 50), (100, 30), (60, 30), (60, 70), (100, 70), (100, 50)]
  layout = Layout {
    ..usual,
    outline: usual.outline[..2] + [(160, 50)] + hole + [(160, 50)] + usual.outline[2..],
    supports: [(5, 95), (130, 45), (55, 30), (95, 75)],
    probes: probes_at([(130, 55), (70, 30), (105, 65)]),
  }

  report = """
    Board 1: 0 of 3 probes failed
    Board 2: 0 of 3 probes failed

    Boards: 2 (0 with failures)
    Failures: 0 (0 bottomed out, 0 lost)

    """
  expect_report(layout, "-n 2", report)
}

test "a board with no supports gets no caution, and the largest seed is allowed" with scenarios {
  layout = Layout {
    ..tongues,
    supports: [],
    stroke: Stroke { low: -200, high: 200 },
    probes: probes_at([(155, 55), (10, 50), (155, 5)]),
  }

  report = """
    Board 1: 1 of 3 probes failed
      TP3 lost at +212 µm, 12 µm beyond its stroke
    Board 2: 2 of 3 probes failed
      TP1 lost at +231 µm, 31 µm beyond its stroke
      TP3 bottomed out at -345 µm, 145 µm beyond its stroke
    Board 3: 1 of 3 probes failed
      TP3 bottomed out at -295 µm, 95 µm beyond its stroke

    Boards: 3 (3 with failures)
    Failures: 4 (2 bottomed out, 2 lost)

    Probe  Bottomed out  Lost  Heights (µm)   Stroke (µm)
    TP3               2     1  -345 to +212  -200 to +200
    TP1               0     1   +57 to +231  -200 to +200

    """
  expect_report(layout, "-n 3 --seed 18446744073709551615", report)
}

test "a suggestion that holds a probe from across a slot comes with a caution" with scenarios {
  upper_tongue: List<Position> = [(20, 51), (160, 51), (160, 100), (20, 100)]
  new_supports = NewSupports { grid_mm: 5, clearance_mm: 4, keep_out_mm: [upper_tongue] }
  layout = Layout { ..free_tongue, new_supports }
  report = """
    Sites: 306

    Supports       Tipped boards  Failed boards  Failures  Margin (µm)
    As given                   0              3         3         -306
    Add [155, 40]              0              0         0         +331

    Fresh boards 5 to 8: 2 failed as given, 0 with the new supports.

    Board 1: 0 of 1 probe failed
    Board 2: 0 of 1 probe failed
    Board 3: 0 of 1 probe failed
    Board 4: 0 of 1 probe failed

    Boards: 4 (0 with failures)
    Failures: 0 (0 bottomed out, 0 lost)

    Caution: the nearest support is across a gap for 1 of 1 probe, starting with TP1.
    The bending ignores gaps, so real boards may fail more often.

    """
  expect_report(layout, "-n 4 --add-supports 1", report)
}

test "a suggestion that puts a support on the probe's own tongue has no caution" with scenarios {
  layout = Layout { ..free_tongue, new_supports: NewSupports { grid_mm: 30, clearance_mm: 4 } }
  report = """
    Sites: 15

    Supports       Tipped boards  Failed boards  Failures  Margin (µm)
    As given                   0              3         3         -306
    Add [150, 60]              0              0         0         +254

    Fresh boards 5 to 8: 2 failed as given, 0 with the new supports.

    Board 1: 0 of 1 probe failed
    Board 2: 0 of 1 probe failed
    Board 3: 0 of 1 probe failed
    Board 4: 0 of 1 probe failed

    Boards: 4 (0 with failures)
    Failures: 0 (0 bottomed out, 0 lost)

    """
  expect_report(layout, "-n 4 --add-supports 1", report)
}
