// The report of a run, and the marks in its pictures.
import server/scenarios { CommandResult, write_file }
import ../contact { Stroke }
import ../main { expect_report, flat, mark_elements, picture_of, run, usual, with_tool }
import ../samples { Layout, Position, example_json, probes_at, with_own_stroke }

fn title_of(element: Str) -> Text {
  rest = element.cut_text("<title>").1 else panic("a mark has a title")
  "{rest.cut_text("</title>").0}"
}

test "each board's failures are listed, and then added up" with scenarios {
  report = """
    Board 1: 2 of 3 probes failed
      tall bottomed out at 0 µm, 1 µm beyond its stroke
      short lost at 0 µm, 20 µm beyond its stroke
    Board 2: 2 of 3 probes failed
      tall bottomed out at 0 µm, 1 µm beyond its stroke
      short lost at 0 µm, 20 µm beyond its stroke

    Boards: 2 (2 with failures)
    Failures: 4 (2 bottomed out, 2 lost)

    Probe  Bottomed out  Lost  Heights (µm)  Stroke (µm)
    tall              2     0        0 to 0   +1 to +500
    short             0     2        0 to 0  -500 to -20

    """
  expect_report(flat, "-n 2", report)
}

test "a fixture that always works has no table" with scenarios {
  report = """
    Board 1: 0 of 3 probes failed

    Boards: 1 (0 with failures)
    Failures: 0 (0 bottomed out, 0 lost)

    """
  var layout = flat
  layout.probes[1].stroke_um = Stroke { low: 0, high: 500 }
  layout.probes[2].stroke_um = Stroke { low: -500, high: 0 }
  expect_report(layout, "-n 1", report)
}

// This was recorded from the program. If it changes, nobody can run an old result again.
test "a height at a stroke's end touches, and the height at a support is the tilt" with scenarios {
  probes = [
    with_own_stroke("TP1", (80, 50), low: 95, high: 195),
    with_own_stroke("TP2", (80, 50), low: 96, high: 195),
    with_own_stroke("TP3", (80, 50), low: -5, high: 95),
    with_own_stroke("TP4", (80, 50), low: -5, high: 94),
    with_own_stroke("TP5", (155, 95), low: 0, high: 0),
  ]

  report = """
    Board 1: 3 of 5 probes failed
      TP2 bottomed out at +95 µm, 1 µm beyond its stroke
      TP4 lost at +95 µm, 1 µm beyond its stroke
      TP5 bottomed out at -48 µm, 48 µm beyond its stroke

    Boards: 1 (1 with failures)
    Failures: 3 (2 bottomed out, 1 lost)

    Probe  Bottomed out  Lost  Heights (µm)  Stroke (µm)
    TP2               1     0    +95 to +95  +96 to +195
    TP4               0     1    +95 to +95    -5 to +94
    TP5               1     0    -48 to -48       0 to 0

    """
  expect_report(Layout { ..usual, probes }, "-n 1 --seed 5", report)
}

test "the controller example prints what it always has" with scenarios {
  report = """
    Board 1: 0 of 43 probes failed
    Board 2: 5 of 43 probes failed
      TP11 bottomed out at -364 µm, 14 µm beyond its stroke
      TP15 bottomed out at -424 µm, 74 µm beyond its stroke
      TP17 bottomed out at -367 µm, 17 µm beyond its stroke
      TP18 bottomed out at -381 µm, 31 µm beyond its stroke
      TP19 bottomed out at -364 µm, 14 µm beyond its stroke

    Boards: 2 (1 with failures)
    Failures: 5 (5 bottomed out, 0 lost)

    Probe  Bottomed out  Lost  Heights (µm)   Stroke (µm)
    TP11              1     0   -364 to +97  -350 to +400
    TP15              1     0   -424 to +92  -350 to +400
    TP17              1     0  -367 to +101  -350 to +400
    TP18              1     0   -381 to +98  -350 to +400
    TP19              1     0   -364 to +68  -350 to +400

    """
  with_tool(() => {
    write_file("controller.json", example_json)
    expect run("controller.json -n 2") == CommandResult { stdout: report }
  })
}

test "the table has just the probes that failed, with the most failures first" (seed: u16)
    with scenarios {
  with_tool(() => {
    write_file("controller.json", example_json)
    lines = run("controller.json -n 6 --seed {seed}").stdout.lines().map(line => "{line}")
    var listed = Map<Text, Int>()
    for line in lines {
      if line.starts_with("  ") { listed.increment(line.words().list()[0]) }
    }

    heading = lines.find_where(line => line.starts_with("Probe ")) else lines.size - 1
    rows = lines[heading + 1..].map(line => {
      cells = line.words().list()
      ("{cells[0]}", cells[1..3].sum(cell => cell.to_int() else panic("a count is a number")))
    })

    expect rows.size == listed.size and Map.of_pairs(rows) == listed
    expect rows.map(row => -row.1).is_sorted()
  })
}

test "the pictures mark just the failures that are listed and counted" (seed: u16) with scenarios {
  with_tool(() => {
    report = run("warped.json -n 3 --seed {seed}").stdout
    marks = [1, 2, 3].flat_map(number => mark_elements(number)).map(mark => title_of(mark))
    bottomed_out = marks.count(title => title.contains("bottomed out"))
    lost = marks.count(title => title.contains("lost"))
    expect report.lines().filter(line => line.starts_with("  ")).map(line => "{line.trim()}")
      == marks
    expect report.contains("Failures: {marks.size} ({bottomed_out} bottomed out, {lost} lost)")
  })
}

test "a run makes 100 boards from seed 1, unless it's told otherwise" with scenarios {
  with_tool(() => {
    expect run("flat.json").stdout.contains("\nBoards: 100 (100 with failures)\n")
    expect picture_of(100).contains(" seed 1<")
  })
}

test "a seed repeats its boards, however many are made" with scenarios {
  with_tool(() => {
    few = run("warped.json -n 4 --seed 5").stdout
    expect run("warped.json -n 4 --seed 5").stdout == few
    expect run("warped.json -n 4 --seed 6").stdout != few
    expect run("warped.json -n 6 --seed 5").stdout.starts_with(few.cut_text("\nBoards:").0)
  })
}

test "--seed chooses the boards, and its high bits count" with scenarios {
  with_tool(() => {
    expect run("warped.json -n 3 --seed 7").stdout.contains("""
      Board 3: 1 of 3 probes failed
        GND lost at +178 µm, 78 µm beyond its stroke
      """)
    expect run("warped.json -n 3 --seed {7 + (u64(1) << each(16, 32, 63))}").stdout
      != run("warped.json -n 3 --seed 7").stdout
  })
}

test "supports that are almost in a line give one report, whichever is listed first"
    with scenarios {
  others: List<Position> = [(5, 50.2), (155, 50.3), (155, 50)]
  middle: Position = (80, 49.6)
  probes = probes_at([(10, 10)])
  with_tool(() => {
    write_file("last.json", Layout { ..usual, supports: others + [middle], probes }.text())
    write_file("first.json", Layout { ..usual, supports: [middle] + others, probes }.text())
    report = run("last.json -n 4").stdout
    expect report.contains("TP1 ")
    expect run("first.json -n 4") == CommandResult { stdout: report }
  })
}

test "supports that are almost in a line give the report that they always have" with scenarios {
  layout = Layout {
    ..usual,
    supports: [(80, 49.6), (5, 50.2), (155, 50.3), (155, 50)],
    probes: probes_at([(10, 10)]),
  }

  report = """
    Board 1: 1 of 1 probe failed
      TP1 bottomed out at -513 µm, 163 µm beyond its stroke
    Board 2: 1 of 1 probe failed
      TP1 lost at +472 µm, 72 µm beyond its stroke
    Board 3: 0 of 1 probe failed
    Board 4: 0 of 1 probe failed
    Board 5: 0 of 1 probe failed
    Board 6: 0 of 1 probe failed

    Boards: 6 (2 with failures)
    Failures: 2 (1 bottomed out, 1 lost)

    Probe  Bottomed out  Lost  Heights (µm)   Stroke (µm)
    TP1               1     1  -513 to +472  -350 to +400

    """
  expect_report(layout, "-n 6", report)
}
