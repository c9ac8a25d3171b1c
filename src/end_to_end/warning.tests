// The warning that the supports tip some boards.
import server/scenarios { CommandResult, main_host }
import ../contact { Stroke }
import ../main { expect_report, mark_elements, run, tippy, usual, with_fixture }
import ../samples { Layout, TestProbe, near_line, probes_at }

// On board 1, TP1 is at +2350 µm, which is exactly the limit. No probe leaves this stroke.
const at_limit = Layout {
  ..usual,
  supports: near_line(2),
  stroke: Stroke { low: -9000, high: 9000 },
  probes: probes_at([(80, 30.86)]),
}

test "a report ends with a warning if the supports tip any board" with scenarios {
  report = """
    Board 1: 2 of 3 probes failed
      TP1 lost at +1744 µm, 1344 µm beyond its stroke
      TP3 bottomed out at -1980 µm, 1630 µm beyond its stroke
    Board 2: 2 of 3 probes failed
      TP1 bottomed out at -2436 µm, 2086 µm beyond its stroke
      TP3 lost at +2853 µm, 2453 µm beyond its stroke
    Board 3: 0 of 3 probes failed
    Board 4: 2 of 3 probes failed
      TP1 lost at +3534 µm, 3134 µm beyond its stroke
      TP3 bottomed out at -3220 µm, 2870 µm beyond its stroke

    Boards: 4 (3 with failures)
    Failures: 6 (3 bottomed out, 3 lost)

    Probe  Bottomed out  Lost    Heights (µm)   Stroke (µm)
    TP1               1     2  -2436 to +3534  -350 to +400
    TP3               2     1  -3220 to +2853  -350 to +400

    Warning: the supports tip 2 of 4 boards, as far as +3534 µm (TP1 on board 4).
    Supports that are nearly in a line, or close together, can do this. Spread them out.

    """
  with_fixture(tippy, () => {
    expect run("f.json -n 4") == CommandResult { stdout: report }
    expect [1, 2, 3, 4].map(number => mark_elements(number).size) == [2, 2, 0, 2]
  })
}

test "supports that count as in a line get no warning" with scenarios {
  report = """
    Board 1: 0 of 3 probes failed
    Board 2: 0 of 3 probes failed

    Boards: 2 (0 with failures)
    Failures: 0 (0 bottomed out, 0 lost)

    """
  expect_report(Layout { ..tippy, supports: near_line(0.5) }, "-n 2", report)
}

test "a height exactly at the limit gets no warning" with scenarios {
  report = """
    Board 1: 0 of 1 probe failed

    Boards: 1 (0 with failures)
    Failures: 0 (0 bottomed out, 0 lost)

    """
  expect_report(at_limit, "-n 1", report)
}

test "a board can be tipped with no failures, and a tie names the first probe" with scenarios {
  tied = ["TP9", "TP2"].map(name => TestProbe { name, at_mm: (80, 73.17) })
  report = """
    Board 1: 0 of 3 probes failed

    Boards: 1 (0 with failures)
    Failures: 0 (0 bottomed out, 0 lost)

    Warning: the supports tip 1 of 1 board, as far as -2351 µm (TP9 on board 1).
    Supports that are nearly in a line, or close together, can do this. Spread them out.

    """
  expect_report(Layout { ..at_limit, probes: at_limit.probes + tied }, "-n 1", report)
}

test "a run that stops early has no warning, though it has tipped a board" with scenarios {
  with_fixture(tippy, () => {
    expect run("f.json -n 2").stdout.contains("Warning: the supports tip 1 of 2 boards")
    main_host().edit_disk(disk => disk.free_bytes = 100)
    result = run("f.json -n 4")
    expect result.exit_code == 3
    expect result.stdout.ends_with("TP3 lost at +2853 µm, 2453 µm beyond its stroke\n")
    expect not result.stderr.contains("Warning")
  })
}
