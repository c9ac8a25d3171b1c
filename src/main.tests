// These tests run the real main on a simulated machine.
import file_details
import server/scenarios {
  CommandResult, check_all_or_nothing, check_concurrent, main_host, read_file, read_file_bytes,
  run_command, write_file,
}
import ./contact { Stroke }
import ./samples {
  Layout, NewSupports, Position, TestProbe, box, corner_supports, example_json, fixture_json,
  near_line, probes_at, with_new_supports, with_own_stroke,
}

// A 160 by 100 mm board that's held near its corners, with no probes yet.
const usual = Layout {
  supports: corner_supports,
  stroke: Stroke { low: -350, high: 400 },
  warp: 750,
  tilt: 100,
}

// Every height is zero, so the strokes alone decide what happens.
const flat = Layout {
  outline: box(50, 50),
  supports: [(5, 5), (45, 5), (25, 45)],
  stroke: Stroke { low: 0, high: 0 },
  warp: 0,
  tilt: 0,
  probes: [
    TestProbe { name: "exact", at_mm: (10, 10) },
    with_own_stroke("tall", (20, 20), low: 1, high: 500),
    with_own_stroke("short", (30, 30), low: -500, high: -20),
  ],
}

// Installs the program, beside flat.json and warped.json.
fn with_tool(scene: fn()) {
  flat_json = flat.text()
  files: List<(Str, [u8])> = [("flat.json", flat_json), ("warped.json", fixture_json)]
  scenarios.run(main, autostart: false, files: files, scene)
}

// The same, with this layout in f.json.
fn with_fixture(layout: Layout, scene: fn()) {
  with_tool(() => {
    write_file("f.json", layout.text())
    scene()
  })
}

fn run(arguments: Str) -> CommandResult { run_command("{arguments} --out pictures") }

fn expect_report(layout: Layout, options: Str, report: Str) {
  with_fixture(layout, () => {
    expect run("f.json {options}") == CommandResult { stdout: report }
  })
}

test "each board's failures are listed, and then added up" with scenarios {
  report = """
    Board 1: 2 of 3 probes failed
      tall bottomed out at 0 µm, 1 µm beyond its stroke
      short lost at 0 µm, 20 µm beyond its stroke
    Board 2: 2 of 3 probes failed
      tall bottomed out at 0 µm, 1 µm beyond its stroke
      short lost at 0 µm, 20 µm beyond its stroke

    Boards: 2 (2 with failures)
    Failures: 4 (2 bottomed out, 2 lost)

    Probe  Bottomed out  Lost  Heights (µm)  Stroke (µm)
    tall              2     0        0 to 0   +1 to +500
    short             0     2        0 to 0  -500 to -20

    """
  expect_report(flat, "-n 2", report)
}

test "a fixture that always works has no table" with scenarios {
  report = """
    Board 1: 0 of 3 probes failed

    Boards: 1 (0 with failures)
    Failures: 0 (0 bottomed out, 0 lost)

    """
  var layout = flat
  layout.probes[1].stroke_um = Stroke { low: 0, high: 500 }
  layout.probes[2].stroke_um = Stroke { low: -500, high: 0 }
  expect_report(layout, "-n 1", report)
}

test "a seed repeats its boards, however many are made" with scenarios {
  with_tool(() => {
    few = run("warped.json -n 4 --seed 5").stdout
    expect run("warped.json -n 4 --seed 5").stdout == few
    expect run("warped.json -n 4 --seed 6").stdout != few
    expect run("warped.json -n 6 --seed 5").stdout.starts_with(few.cut_text("\nBoards:").0)
  })
}

test "a run makes 100 boards from seed 1, unless it's told otherwise" with scenarios {
  with_tool(() => {
    expect run("flat.json").stdout.contains("\nBoards: 100 (100 with failures)\n")
    expect picture_of(100).contains(" seed 1<")
  })
}

// How a run ends if its input is bad.
fn refusal(message: Str) -> CommandResult {
  CommandResult { exit_code: 2, stderr: "warpcheck: {message}\n" }
}

// How a run ends if it can't use its folder, or can't save a file.
fn file_error(message: Str) -> CommandResult {
  CommandResult { exit_code: 3, stderr: "warpcheck: {message}\n" }
}

test "bad input exits with 2" with scenarios {
  var off = flat
  off.probes[1].at_mm = (20, 51)
  with_tool(() => {
    write_file("off.json", off.text())
    write_file("cut.json", flat.text()[..20])
    expect run("off.json") == refusal("probes[1].at_mm: is off the board")
    expect run("cut.json") == refusal("the fixture: must be JSON, but ends too soon")
    expect run("none.json") == refusal(`"none.json": no such file or folder`)
    expect run("flat.json -n 0") == refusal("--boards must be at least 1 (see --help)")
  })
}

fn picture_of(number: Int) -> Text {
  read_file("pictures/board-{number.zero_pad(4)}.svg") else panic("board {number} has no picture")
}

// Returns each mark in a board's picture, whole, with its place, its title and its symbol.
fn mark_elements(number: Int) -> List<Text> {
  picture_of(number).lines().filter(line => line.contains(`class="mark"`)).map(line => "{line}")
}

fn title_of(element: Str) -> Text {
  rest = element.cut_text("<title>").1 else panic("a mark has a title")
  "{rest.cut_text("</title>").0}"
}

test "the pictures mark just the failures that are listed and counted" (seed: u16) with scenarios {
  with_tool(() => {
    report = run("warped.json -n 3 --seed {seed}").stdout
    marks = [1, 2, 3].flat_map(number => mark_elements(number)).map(mark => title_of(mark))
    bottomed_out = marks.count(title => title.contains("bottomed out"))
    lost = marks.count(title => title.contains("lost"))
    expect report.lines().filter(line => line.starts_with("  ")).map(line => "{line.trim()}")
      == marks
    expect report.contains("Failures: {marks.size} ({bottomed_out} bottomed out, {lost} lost)")
  })
}

test "a picture that can't be saved exits with 3, and has no summary" with scenarios {
  with_tool(() => {
    write_file("pictures", "a file, and not a folder")
    result = run("flat.json")
    expect (result.exit_code, result.stdout) == (3, "")
    expect result.stderr.starts_with(`warpcheck: "pictures": `)
  })
}

test "a shorter run removes the last one's extra pictures, and nothing else" with scenarios {
  with_tool(() => {
    expect run("flat.json -n 3").exit_code == 0
    write_file("pictures/board-3.svg", "mine")
    expect run("flat.json -n 2").exit_code == 0
    expect mark_elements(2).size == 2
    expect read_file("pictures/board-0003.svg") is none
    expect read_file("pictures/board-3.svg") == "mine"
  })
}

fn not_a_picture(name: Str) -> CommandResult {
  advice = "move it, or choose another --out"
  file_error("{name} in the folder isn't one of warpcheck's pictures; {advice}")
}

const drawing = `<svg xmlns="http://www.w3.org/2000/svg"><title>Board 4711, top side</title></svg>`

test "a drawing that only has a picture's name isn't removed or replaced" with scenarios {
  with_tool(() => {
    path = each("pictures/board-4711.svg", "pictures/board-0001.svg")
    write_file(path, drawing)
    expect run("flat.json -n 1") == not_a_picture(path.trim_prefix("pictures/"))
    expect read_file(path) == drawing
  })
}

test "a fixture that has a picture's name isn't removed" with scenarios {
  with_tool(() => {
    write_file("pictures/board-0007.svg", flat.text())
    expect run("pictures/board-0007.svg -n 1") == not_a_picture("board-0007.svg")
    expect read_file("pictures/board-0007.svg") == flat.text()
  })
}

test "a folder with a picture's name stops a run before it removes anything" with scenarios {
  with_tool(() => {
    expect run("flat.json -n 1").exit_code == 0
    write_file("pictures/board-0002.svg/notes", "mine")
    expect run("flat.json -n 1") == not_a_picture("board-0002.svg")
    expect mark_elements(1).size == 2
  })
}

test "a picture that a power cut left empty or incomplete is still removed" with scenarios {
  with_tool(() => {
    expect run("flat.json -n 2").exit_code == 0
    write_file("pictures/board-0002.svg", picture_of(2).bytes[..each(0, 512)])
    expect run("flat.json -n 1").exit_code == 0
    expect read_file("pictures/board-0002.svg") is none
  })
}

// The program wrote none of these, and each has something to lose.
data OwnFile { number: u8, is_padded: Bool, first_byte: u8, rest: List<u8> }

test "whatever a user keeps in the folder is still there after a run" (own: List<OwnFile>)
    with scenarios {
  files = Map.of(own, file => {
    digits = (Int(file.number) % 5).zero_pad(if file.is_padded { 4 } else { 1 })
    ("pictures/board-{digits}.svg", concat([[file.first_byte], file.rest]))
  })

  with_tool(() => {
    expect run("flat.json -n 3").exit_code == 0
    for path, contents in files { write_file(path, contents) }
    _ = run("flat.json -n 2")
    for path, contents in files { expect read_file_bytes(path) == contents }
  })
}

test "a bad fixture leaves the last run's pictures alone" with scenarios {
  with_tool(() => {
    expect run("flat.json -n 1").exit_code == 0
    write_file("bad.json", "[]")
    expect run("bad.json").exit_code == 2
    expect mark_elements(1).size == 2
  })
}

test "a name that's another's but for padding exits with 2, and leaves the folder alone"
    with scenarios {
  (first, last) = each(("TP1", "TP1 "), ("\u{a0}GND", "GND"))
  var twins = flat
  twins.probes[0].name = first
  twins.probes[2].name = last
  with_tool(() => {
    write_file("twins.json", twins.text())
    expect run("flat.json -n 1").exit_code == 0
    before = picture_of(1)
    expect run("twins.json -n 2") == refusal("probes[2].name: another probe is named {first}")
    expect picture_of(1) == before
    expect read_file("pictures/board-0002.svg") is none
  })
}

test "a padded name with no twin is printed as it's written" with scenarios {
  layout = Layout {
    ..usual,
    stroke: Stroke { low: 1, high: 400 },
    warp: 0,
    tilt: 0,
    probes: [
      TestProbe { name: "TP1 ", at_mm: (20, 20) },
      TestProbe { name: "tp1", at_mm: (30, 20) },
      TestProbe { name: "TP 1", at_mm: (40, 20) },
    ],
  }

  report = """
    Board 1: 3 of 3 probes failed
      TP1  bottomed out at 0 µm, 1 µm beyond its stroke
      tp1 bottomed out at 0 µm, 1 µm beyond its stroke
      TP 1 bottomed out at 0 µm, 1 µm beyond its stroke

    Boards: 1 (1 with failures)
    Failures: 3 (3 bottomed out, 0 lost)

    Probe  Bottomed out  Lost  Heights (µm)  Stroke (µm)
    TP1               1     0        0 to 0   +1 to +400
    tp1               1     0        0 to 0   +1 to +400
    TP 1              1     0        0 to 0   +1 to +400

    """
  expect_report(layout, "-n 1", report)
}

// This was recorded from the program. If it changes, nobody can run an old result again.
test "the README's example prints what it always has" with scenarios {
  report = """
    Board 1: 0 of 43 probes failed
    Board 2: 5 of 43 probes failed
      TP11 bottomed out at -364 µm, 14 µm beyond its stroke
      TP15 bottomed out at -424 µm, 74 µm beyond its stroke
      TP17 bottomed out at -367 µm, 17 µm beyond its stroke
      TP18 bottomed out at -381 µm, 31 µm beyond its stroke
      TP19 bottomed out at -364 µm, 14 µm beyond its stroke

    Boards: 2 (1 with failures)
    Failures: 5 (5 bottomed out, 0 lost)

    Probe  Bottomed out  Lost  Heights (µm)   Stroke (µm)
    TP11              1     0   -364 to +97  -350 to +400
    TP15              1     0   -424 to +92  -350 to +400
    TP17              1     0  -367 to +101  -350 to +400
    TP18              1     0   -381 to +98  -350 to +400
    TP19              1     0   -364 to +68  -350 to +400

    """
  with_tool(() => {
    write_file("controller.json", example_json)
    expect run("controller.json -n 2") == CommandResult { stdout: report }
  })
}

test "--seed chooses the boards, and its high bits count" with scenarios {
  with_tool(() => {
    expect run("warped.json -n 3 --seed 7").stdout.contains("""
      Board 3: 1 of 3 probes failed
        GND lost at +178 µm, 78 µm beyond its stroke
      """)
    expect run("warped.json -n 3 --seed {7 + (u64(1) << each(16, 32, 63))}").stdout
      != run("warped.json -n 3 --seed 7").stdout
  })
}

test "the table has just the probes that failed, with the most failures first" (seed: u16)
    with scenarios {
  with_tool(() => {
    write_file("controller.json", example_json)
    lines = run("controller.json -n 6 --seed {seed}").stdout.lines().map(line => "{line}")
    var listed = Map<Text, Int>()
    for line in lines {
      if line.starts_with("  ") { listed.increment(line.words().list()[0]) }
    }

    heading = lines.find_where(line => line.starts_with("Probe ")) else lines.size - 1
    rows = lines[heading + 1..].map(line => {
      cells = line.words().list()
      ("{cells[0]}", cells[1..3].sum(cell => cell.to_int() else panic("a count is a number")))
    })

    expect rows.size == listed.size and Map.of_pairs(rows) == listed
    expect rows.map(row => -row.1).is_sorted()
  })
}

test "a run that fills the disk keeps its pictures so far, and has no summary" with scenarios {
  with_tool(() => {
    expect run("flat.json -n 2").exit_code == 0
    (first, second) = (picture_of(1), picture_of(2))
    main_host().edit_disk(disk => disk.free_bytes = 100)
    result = run("flat.json -n 4")
    expect result.exit_code == 3
    expect result.stdout.count("Board ") == 2 and not result.stdout.contains("Failures:")
    expect (picture_of(1), picture_of(2)) == (first, second)
    expect read_file("pictures/board-0003.svg") is none
  })
}

test "two runs at once on one folder end as if they had taken turns" with scenarios {
  with_tool(() => {
    expect run("flat.json -n 3").exit_code == 0
    check_concurrent(
      "flat.json -n 2 --out pictures",
      "warped.json -n {each(1, 3)} --out pictures",
      busy: ["another run"],
    )
  })
}

// Its supports are nearly in a line.
const tippy = Layout {
  ..usual,
  supports: near_line(5),
  probes: probes_at([(40, 10), (80, 50), (120, 95)]),
}

test "a report ends with a warning if the supports tip any board" with scenarios {
  report = """
    Board 1: 2 of 3 probes failed
      TP1 lost at +1744 µm, 1344 µm beyond its stroke
      TP3 bottomed out at -1980 µm, 1630 µm beyond its stroke
    Board 2: 2 of 3 probes failed
      TP1 bottomed out at -2436 µm, 2086 µm beyond its stroke
      TP3 lost at +2853 µm, 2453 µm beyond its stroke
    Board 3: 0 of 3 probes failed
    Board 4: 2 of 3 probes failed
      TP1 lost at +3534 µm, 3134 µm beyond its stroke
      TP3 bottomed out at -3220 µm, 2870 µm beyond its stroke

    Boards: 4 (3 with failures)
    Failures: 6 (3 bottomed out, 3 lost)

    Probe  Bottomed out  Lost    Heights (µm)   Stroke (µm)
    TP1               1     2  -2436 to +3534  -350 to +400
    TP3               2     1  -3220 to +2853  -350 to +400

    Warning: the supports tip 2 of 4 boards, as far as +3534 µm (TP1 on board 4).
    Supports that are nearly in a line, or close together, can do this. Spread them out.

    """
  with_fixture(tippy, () => {
    expect run("f.json -n 4") == CommandResult { stdout: report }
    expect [1, 2, 3, 4].map(number => mark_elements(number).size) == [2, 2, 0, 2]
  })
}

test "supports that count as in a line get no warning" with scenarios {
  report = """
    Board 1: 0 of 3 probes failed
    Board 2: 0 of 3 probes failed

    Boards: 2 (0 with failures)
    Failures: 0 (0 bottomed out, 0 lost)

    """
  expect_report(Layout { ..tippy, supports: near_line(0.5) }, "-n 2", report)
}

// On board 1, TP1 is at +2350 µm, which is exactly the limit. No probe leaves this stroke.
const at_limit = Layout {
  ..usual,
  supports: near_line(2),
  stroke: Stroke { low: -9000, high: 9000 },
  probes: probes_at([(80, 30.86)]),
}

test "a height exactly at the limit gets no warning" with scenarios {
  report = """
    Board 1: 0 of 1 probe failed

    Boards: 1 (0 with failures)
    Failures: 0 (0 bottomed out, 0 lost)

    """
  expect_report(at_limit, "-n 1", report)
}

test "a board can be tipped with no failures, and a tie names the first probe" with scenarios {
  tied = ["TP9", "TP2"].map(name => TestProbe { name, at_mm: (80, 73.17) })
  report = """
    Board 1: 0 of 3 probes failed

    Boards: 1 (0 with failures)
    Failures: 0 (0 bottomed out, 0 lost)

    Warning: the supports tip 1 of 1 board, as far as -2351 µm (TP9 on board 1).
    Supports that are nearly in a line, or close together, can do this. Spread them out.

    """
  expect_report(Layout { ..at_limit, probes: at_limit.probes + tied }, "-n 1", report)
}

test "a run that stops early has no warning, though it has tipped a board" with scenarios {
  with_fixture(tippy, () => {
    expect run("f.json -n 2").stdout.contains("Warning: the supports tip 1 of 2 boards")
    main_host().edit_disk(disk => disk.free_bytes = 100)
    result = run("f.json -n 4")
    expect result.exit_code == 3
    expect result.stdout.ends_with("TP3 lost at +2853 µm, 2453 µm beyond its stroke\n")
    expect not result.stderr.contains("Warning")
  })
}

fn spacious_json() -> Text { with_new_supports(`"grid_mm": 32.5, "clearance_mm": 6`) }

test "--add-supports is refused before the folder is touched" with scenarios {
  with_tool(() => {
    write_file("spacious.json", spacious_json())
    write_file("two.json", spacious_json().replace(", [155, 95], [5, 95]", ""))
    expect run("flat.json -n 1").exit_code == 0
    before = picture_of(1)
    expect run("warped.json --add-supports 1")
      == refusal("new_supports: is needed for --add-supports")
    expect run("two.json --add-supports 1")
      == refusal("supports_mm: must have at least three for --add-supports")
    expect run("spacious.json --add-supports {each(0, 21)}")
      == refusal("--add-supports must be 1 to 20 (see --help)")
    expect picture_of(1) == before
  })
}

test "without --add-supports, new_supports is checked but changes nothing" with scenarios {
  with_tool(() => {
    keep_out = `"keep_out_mm": [[[60, 40], [90, 40], [90, 60]]]`
    write_file("good.json", with_new_supports(`"grid_mm": 10, "clearance_mm": 6, ` + keep_out))
    write_file("bad.json", with_new_supports(`"grid_mm": 10, "clearance_mm": 0`))
    before = (run("warped.json -n 1"), picture_of(1))
    expect (run("good.json -n 1"), picture_of(1)) == before
    expect run("bad.json") == refusal("new_supports.clearance_mm: must be 0.001 to 1,000,000 mm")
  })
}

test "no suggestion is printed if the folder can't be used" with scenarios {
  with_tool(() => {
    write_file("spacious.json", spacious_json())
    write_file("pictures/board-0001.svg", drawing)
    expect run("spacious.json -n 1 --add-supports 1") == not_a_picture("board-0001.svg")
  })
}

test "appending the new supports gives the rest of the report, and the same marks" (seed: u16)
    with scenarios {
  with_tool(() => {
    write_file("spacious.json", spacious_json())
    report = run("spacious.json -n 2 --seed {seed} --add-supports 3").stdout
    marks = (mark_elements(1), mark_elements(2))

    // One is the key's.
    expect picture_of(2).count(`class="new-support"`) == report.count("\nAdd ") + 1
    expect read_file("spacious.json") == spacious_json()
    expect read_file("pictures/board-0003.svg") is none

    added = report.lines().filter_map(line => ", {(try line.strip_prefix("Add ")).cut(']').0}]")
    write_file("mine.json", spacious_json().replace("[5, 95]", "[5, 95]{added.join("")}"))
    rest = report.find_bytes("Board 1:") else panic("a report has boards")
    expect run("mine.json -n 2 --seed {seed}") == CommandResult { stdout: report[rest..] }
    expect (mark_elements(1), mark_elements(2)) == marks
  })
}

test "one support is suggested if that's enough, though three were allowed" with scenarios {
  layout = Layout {
    ..usual,
    stroke: Stroke { low: -200, high: 200 },
    tilt: 50,
    new_supports: NewSupports { grid_mm: 10, clearance_mm: 6 },
    probes: probes_at([(30, 50), (70, 30), (85, 70), (130, 45), (75, 8)]),
  }

  report = """
    Sites: 127

    Supports      Tipped boards  Failed boards  Failures  Margin (µm)
    As given                  0              3         4         -169
    Add [40, 50]              0              0         0          +24

    Fresh boards 5 to 8: 3 failed as given, 2 with the new supports.

    Board 1: 0 of 5 probes failed
    Board 2: 0 of 5 probes failed
    Board 3: 0 of 5 probes failed
    Board 4: 0 of 5 probes failed

    Boards: 4 (0 with failures)
    Failures: 0 (0 bottomed out, 0 lost)

    """
  expect_report(layout, "-n 4 --add-supports 3", report)
}

test "new supports stay out of keep-outs, and may be at negative or fractional positions"
    with scenarios {
  layout = Layout {
    ..usual,
    outline: [(-80, -50), (80, -50), (80, 15), (30, 15), (30, 50), (-80, 50)],
    supports: [(-75, -45), (75, -45), (75, 10), (25, 45), (-75, 45)],
    stroke: Stroke { low: -150, high: 150 },
    tilt: 0,
    new_supports: NewSupports {
      grid_mm: 12.5,
      clearance_mm: 5,
      keep_out_mm: [
        [(-20, -32.5), (20, -32.5), (20, 7.5), (-20, 7.5)],
        [(10, -60), (45, -60), (45, -20), (10, -20)],
      ],
    },
    probes: probes_at([(-50, 0), (-10, -20), (0, 20), (50, -10)]),
  }

  report = """
    Sites: 63

    Supports          Tipped boards  Failed boards  Failures  Margin (µm)
    As given                      0              4        14         -402
    Add [0, 12.5]                 0              2         2          -86
    Add [-50, -12.5]              0              0         0          +15

    Fresh boards 5 to 8: 2 failed as given, 1 with the new supports.

    Board 1: 0 of 4 probes failed
    Board 2: 0 of 4 probes failed
    Board 3: 0 of 4 probes failed
    Board 4: 0 of 4 probes failed

    Boards: 4 (0 with failures)
    Failures: 0 (0 bottomed out, 0 lost)

    """
  expect_report(layout, "-n 4 --seed 7 --add-supports 2", report)
}

test "a support is suggested for boards that tip, though none fail" with scenarios {
  layout = Layout {
    ..tippy,
    stroke: Stroke { low: -9000, high: 9000 },
    new_supports: NewSupports { grid_mm: 20, clearance_mm: 5 },
  }

  report = """
    Sites: 28

    Supports      Tipped boards  Failed boards  Failures  Margin (µm)
    As given                  2              0         0        +5466
    Add [40, 40]              0              0         0        +8738

    Fresh boards 5 to 8: 0 failed as given, 0 with the new supports.

    Board 1: 0 of 3 probes failed
    Board 2: 0 of 3 probes failed
    Board 3: 0 of 3 probes failed
    Board 4: 0 of 3 probes failed

    Boards: 4 (0 with failures)
    Failures: 0 (0 bottomed out, 0 lost)

    """
  expect_report(layout, "-n 4 --add-supports 2", report)
}

test "a step that's no gain is kept if it leads to one" with scenarios {
  layout = Layout {
    ..usual,
    supports: [(5, 5), (155, 5), (80, 95)],
    stroke: Stroke { low: -60, high: 100 },
    new_supports: NewSupports { grid_mm: 20, clearance_mm: 20 },
    probes: probes_at([(23, 73), (29, 51), (154, 12)]),
  }

  report = """
    Sites: 20

    Supports       Tipped boards  Failed boards  Failures  Margin (µm)
    As given                   0              3         6         -215
    Add [60, 80]               0              1         1          -71
    Add [100, 80]              0              1         1           -3
    Add [20, 20]               0              0         0            0

    Fresh boards 4 to 6: 3 failed as given, 3 with the new supports.

    Board 1: 0 of 3 probes failed
    Board 2: 0 of 3 probes failed
    Board 3: 0 of 3 probes failed

    Boards: 3 (0 with failures)
    Failures: 0 (0 bottomed out, 0 lost)

    """
  expect_report(layout, "-n 3 --add-supports 5", report)
}

test "steps after the best layout are dropped" with scenarios {
  layout = Layout {
    ..usual,
    stroke: Stroke { low: -100, high: 60 },
    new_supports: NewSupports { grid_mm: 20, clearance_mm: 12 },
    probes: probes_at([(127, 24), (28, 13), (10, 56), (145, 42), (20, 33), (138, 73)]),
  }

  report = """
    Sites: 22

    Supports       Tipped boards  Failed boards  Failures  Margin (µm)
    As given                   0              3         7         -114
    Add [100, 80]              0              1         2          -92

    Fresh boards 4 to 6: 3 failed as given, 3 with the new supports.

    Board 1: 0 of 6 probes failed
    Board 2: 0 of 6 probes failed
    Board 3: 2 of 6 probes failed
      TP3 lost at +152 µm, 92 µm beyond its stroke
      TP5 lost at +70 µm, 10 µm beyond its stroke

    Boards: 3 (1 with failures)
    Failures: 2 (0 bottomed out, 2 lost)

    Probe  Bottomed out  Lost  Heights (µm)  Stroke (µm)
    TP3               0     1   +22 to +152  -100 to +60
    TP5               0     1     +4 to +70  -100 to +60

    """
  expect_report(layout, "-n 3 --add-supports 5", report)
}

test "a probe on a support is judged by its tilt and its own stroke" with scenarios {
  layout = Layout {
    ..usual,
    stroke: Stroke { low: -250, high: 250 },
    tilt: 50,
    new_supports: NewSupports { grid_mm: 20, clearance_mm: 5 },
    probes: [
      TestProbe { name: "TP1", at_mm: (70, 30) },
      TestProbe { name: "TP2", at_mm: (85, 70) },
      with_own_stroke("GND", (5, 5), low: -60, high: 60),
    ],
  }

  report = """
    Sites: 28

    Supports      Tipped boards  Failed boards  Failures  Margin (µm)
    As given                  0              1         2         -119
    Add [40, 20]              0              0         0          +17

    Fresh boards 4 to 6: 3 failed as given, 0 with the new supports.

    Board 1: 0 of 3 probes failed
    Board 2: 0 of 3 probes failed
    Board 3: 0 of 3 probes failed

    Boards: 3 (0 with failures)
    Failures: 0 (0 bottomed out, 0 lost)

    """
  expect_report(layout, "-n 3 --add-supports 1", report)
}

test "no support is added if none would help" with scenarios {
  layout = Layout {
    ..usual,
    stroke: Stroke { low: -50, high: 50 },
    warp: 0,
    tilt: 300,
    new_supports: NewSupports { grid_mm: 40, clearance_mm: 5 },
    probes: probes_at([(30, 50), (130, 45)]),
  }

  report = """
    Sites: 6

    Supports  Tipped boards  Failed boards  Failures  Margin (µm)
    As given              0              2         4          -38

    No support added.

    Board 1: 2 of 2 probes failed
      TP1 bottomed out at -64 µm, 14 µm beyond its stroke
      TP2 lost at +73 µm, 23 µm beyond its stroke
    Board 2: 2 of 2 probes failed
      TP1 lost at +88 µm, 38 µm beyond its stroke
      TP2 bottomed out at -74 µm, 24 µm beyond its stroke

    Boards: 2 (2 with failures)
    Failures: 4 (2 bottomed out, 2 lost)

    Probe  Bottomed out  Lost  Heights (µm)  Stroke (µm)
    TP1               1     1    -64 to +88   -50 to +50
    TP2               1     1    -74 to +73   -50 to +50

    """
  expect_report(layout, "-n 2 --add-supports 2", report)
}

const chamfered = Layout {
  ..usual,
  outline: [(-60, -40), (60, -40), (60, 20), (35, 40), (-60, 40)],
  supports: [(-55, -35), (55, -35), (50, 15), (-55, 35)],
  stroke: Stroke { low: -90, high: 90 },
  tilt: 30,
  new_supports: NewSupports {
    grid_mm: 12.5,
    clearance_mm: 5,
    keep_out_mm: [[(-15, -10), (15, -10), (15, 15), (-15, 15)]],
  },
  probes: [
    TestProbe { name: "TP1", at_mm: (-40, 2.54) },
    TestProbe { name: "TP2", at_mm: (-5, -22) },
    with_own_stroke("VBAT", (8, 27.5), low: -60, high: 120),
    TestProbe { name: "TP4", at_mm: (38, -8) },
  ],
}

test "a saved fixture gives the rest of the report, and can start another round" with scenarios {
  advice = """
    Sites: 32

    Supports            Tipped boards  Failed boards  Failures  Margin (µm)
    As given                        0              4        10         -418
    Add [-37.5, -12.5]              0              3         5         -260
    Add [12.5, 25]                  0              2         3         -160

    Fresh boards 5 to 8: 4 failed as given, 4 with the new supports.


    """
  report = """
    Board 1: 0 of 4 probes failed
    Board 2: 0 of 4 probes failed
    Board 3: 1 of 4 probes failed
      TP1 bottomed out at -104 µm, 14 µm beyond its stroke
    Board 4: 2 of 4 probes failed
      TP1 bottomed out at -109 µm, 19 µm beyond its stroke
      TP2 lost at +250 µm, 160 µm beyond its stroke

    Boards: 4 (2 with failures)
    Failures: 3 (2 bottomed out, 1 lost)

    Probe  Bottomed out  Lost  Heights (µm)  Stroke (µm)
    TP1               2     0   -109 to +58   -90 to +90
    TP2               0     1   -84 to +250   -90 to +90

    """
  next_advice = """
    Sites: 30

    Supports         Tipped boards  Failed boards  Failures  Margin (µm)
    As given                     0              2         2          -55
    Add [50, -12.5]              0              0         0           +6

    Fresh boards 4 to 6: 3 failed as given, 2 with the new supports.


    """
  next_report = """
    Board 1: 0 of 4 probes failed
    Board 2: 0 of 4 probes failed
    Board 3: 0 of 4 probes failed

    Boards: 3 (0 with failures)
    Failures: 0 (0 bottomed out, 0 lost)

    """
  with_fixture(chamfered, () => {
    expect run("f.json -n 4 --seed 3 --add-supports 2 --save best.json")
      == CommandResult { stdout: advice + report }
    expect run("best.json -n 4 --seed 3") == CommandResult { stdout: report }

    // The run has yet to make this folder.
    options = "-o round2 -n 3 --seed 11"
    expect run_command("best.json {options} --add-supports 2 --save round2/next.json")
      == CommandResult { stdout: next_advice + next_report }
    expect run_command("round2/next.json {options}") == CommandResult { stdout: next_report }
  })
}

test "a fixture is saved though no support is added, and from the working folder" with scenarios {
  layout = Layout {
    ..usual,
    outline: box(100, 60),
    supports: [(5.0004, 5), (95, 4.9996), (50.12345, 55)],
    stroke: Stroke { low: -100, high: 100 },
    warp: 900,
    tilt: 40,
    new_supports: NewSupports { grid_mm: 10, clearance_mm: 40 },
    probes: [
      TestProbe { name: `J1 "A"\2`, at_mm: (10.00049, 50) },
      with_own_stroke(" 5 V ±2 % ", (50, 0.001), low: 0, high: 0),
      with_own_stroke("Ω1", (92.5, 52), low: -100, high: 100),
    ],
  }

  advice = """
    Sites: 0

    Supports  Tipped boards  Failed boards  Failures  Margin (µm)
    As given              0              2         6         -700

    No support added.


    """
  report = """
    Board 1: 3 of 3 probes failed
      J1 "A"\\2 lost at +257 µm, 157 µm beyond its stroke
       5 V ±2 %  lost at +191 µm, 191 µm beyond its stroke
      Ω1 bottomed out at -800 µm, 700 µm beyond its stroke
    Board 2: 3 of 3 probes failed
      J1 "A"\\2 bottomed out at -241 µm, 141 µm beyond its stroke
       5 V ±2 %  bottomed out at -160 µm, 160 µm beyond its stroke
      Ω1 lost at +768 µm, 668 µm beyond its stroke

    Boards: 2 (2 with failures)
    Failures: 6 (3 bottomed out, 3 lost)

    Probe       Bottomed out  Lost  Heights (µm)   Stroke (µm)
    J1 "A"\\2               1     1  -241 to +257  -100 to +100
     5 V ±2 %              1     1  -160 to +191        0 to 0
    Ω1                     1     1  -800 to +768  -100 to +100

    """
  with_tool(() => {
    write_file("jobs/f.json", layout.text())
    expect run("jobs/f.json -n 2 --add-supports 1 --save kept.json")
      == CommandResult { stdout: advice + report }
    expect run("kept.json -n 2") == CommandResult { stdout: report }
  })
}

test "--save without --add-supports is refused before anything is written" with scenarios {
  with_fixture(chamfered, () => {
    expect run("f.json -n 2 --save best.json")
      == refusal("--save needs --add-supports (see --help)")
    expect read_file("best.json") is none and read_file("pictures/board-0001.svg") is none
  })
}

fn save_as(file: Str) -> CommandResult { run("f.json -n 1 --add-supports 1 --save {file}") }

fn taken(file: Str) -> CommandResult {
  file_error("{file} already exists, and is never replaced; choose another --save")
}

test "no folder is made for the saved fixture, and without one there's no report" with scenarios {
  file = each("nowhere/best.json", "pictures/below/best.json")
  with_fixture(chamfered, () => {
    expect save_as(file) == file_error("\"{file}\": no such file or folder")
    expect read_file(file) is none
  })
}

test "a full disk leaves no part of the saved fixture, and no report" with scenarios {
  with_fixture(chamfered, () => {
    main_host().edit_disk(disk => disk.free_bytes = 100)
    expect save_as("best.json") == file_error(`"best.json": the disk is full`)
    expect read_file("best.json") is none
  })
}

test "--save doesn't replace a file of the user's, or the fixture itself" (own: List<u8>)
    with scenarios {
  file = each("notes", "pictures/notes", "f.json", "./f.json")
  with_fixture(chamfered, () => {
    write_file("notes", own)
    write_file("pictures/notes", own)
    before = read_file_bytes(file.trim_prefix("./"))
    expect save_as(file) == taken(file)
    expect read_file_bytes(file.trim_prefix("./")) == before
  })
}

test "--save changes no report or picture, and its file gives the same marks" (seed: u16)
    with scenarios {
  options = "-n 2 --seed {seed}"
  with_fixture(chamfered, () => {
    plain = run("f.json {options} --add-supports 2")
    pictures = (picture_of(1), picture_of(2))
    marks = (mark_elements(1), mark_elements(2))
    expect run("f.json {options} --add-supports 2 --save pictures/best.json") == plain
    expect (picture_of(1), picture_of(2)) == pictures

    rest = plain.stdout.find_bytes("Board 1:") else panic("a report has boards")
    expect run("pictures/best.json {options}") == CommandResult { stdout: plain.stdout[rest..] }
    expect (mark_elements(1), mark_elements(2)) == marks
  })
}

test "the saved fixture can't have a picture's name in the pictures' folder" with scenarios {
  name = each("board-0001.svg", "board-0099.svg")
  file = each("pictures/{name}", "./pictures/../pictures/{name}")
  with_fixture(chamfered, () => {
    expect save_as(file) == file_error("{file} is a picture's name; choose another --save")
    expect read_file("pictures/{name}") is none
    expect save_as(each(name, "pictures/{name}.json")).exit_code == 0
  })
}

test "a command can be run again, but doesn't replace an edit or another suggestion"
    with scenarios {
  with_fixture(chamfered, () => {
    first = save_as("best.json")
    saved = read_file("best.json") else panic("the fixture was saved")
    expect save_as("best.json") == first
    expect save_as("best.json --seed 2") == taken("best.json")
    expect read_file("best.json") == saved

    edited = each(saved.replace("750", "751"), saved + "\n", "")
    write_file("best.json", edited)
    expect save_as("best.json") == taken("best.json")
    expect read_file("best.json") == edited
  })
}

test "two runs at once that save one file end as if they had taken turns" with scenarios {
  with_fixture(chamfered, () => {
    command = "f.json -n 1 --add-supports 1 --save best.json"
    check_concurrent("{command} --out one", "{command} --out other --seed {each(1, 2, 3)}")
  })
}

test "a kill, a power cut or a failing disk leaves all of the saved fixture or none"
    with scenarios {
  with_fixture(chamfered, () => {
    check_all_or_nothing(
      "f.json -n 1 --add-supports 1 --save best.json --out pictures",
      reads: ["best.json -n 1 --out check"],
      ignored_files: ["pictures/board-0001.svg", "check/board-0001.svg"],
    )
  })
}

fn expect_stray(layout: Layout, field: Str, stretch: Str, shape: Str) {
  reason = "has a stretch from {stretch} with {shape} on neither side; look for a stray corner"
  with_fixture(layout, () => { expect run("f.json -n 1") == refusal("{field}: {reason}") })
}

test "an outline with a stray corner is refused, even if rounding took its width" with scenarios {
  back = each(50.0, 50.0004)
  layout = Layout {
    ..usual,
    outline: [(0, 0), (160, 0), (160, 50), (320, 50), (160, back), (160, 100), (0, 100)],
    probes: probes_at([(80, 50)]),
  }

  expect_stray(layout, "outline_mm", "[160, 50] to [320, 50]", "the board")
}

test "two parts that are joined by a line are refused" with scenarios {
  lower: List<Position> = [(0, 0), (60, 0), (60, 50), (100, 50), (100, 0), (160, 0)]
  upper: List<Position> = [(160, 100), (100, 100), (100, 50), (60, 50), (60, 100), (0, 100)]
  layout = Layout { ..usual, outline: lower + upper, probes: probes_at([(30, 50)]) }
  expect_stray(layout, "outline_mm", "[60, 50] to [100, 50]", "the board")
}

test "a keep-out with an edge that overshoots its corner is refused" with scenarios {
  part: List<Position> = [(20, 20), (60, 20), (40, 20), (40, 40), (20, 40)]
  new_supports = NewSupports { grid_mm: 10, clearance_mm: 4, keep_out_mm: [part] }
  layout = Layout { ..usual, new_supports, probes: probes_at([(80, 50)]) }
  expect_stray(layout, "new_supports.keep_out_mm[0]", "[40, 20] to [60, 20]", "the keep-out")
}

// A slot cuts this board into two tongues, which are joined on the left.
const tongues = Layout {
  ..usual,
  outline: [(0, 0), (160, 0), (160, 49), (20, 49), (20, 51), (160, 51), (160, 100), (0, 100)],
}

// The probe is at the tip of the upper tongue, which has no support there.
const free_tongue = Layout {
  ..tongues,
  supports: [(5, 5), (5, 95), (155, 5)],
  probes: probes_at([(155, 55)]),
}

test "a suggestion that holds a probe from across a slot comes with a caution" with scenarios {
  upper_tongue: List<Position> = [(20, 51), (160, 51), (160, 100), (20, 100)]
  new_supports = NewSupports { grid_mm: 5, clearance_mm: 4, keep_out_mm: [upper_tongue] }
  layout = Layout { ..free_tongue, new_supports }
  report = """
    Sites: 306

    Supports       Tipped boards  Failed boards  Failures  Margin (µm)
    As given                   0              3         3         -306
    Add [155, 40]              0              0         0         +331

    Fresh boards 5 to 8: 2 failed as given, 0 with the new supports.

    Board 1: 0 of 1 probe failed
    Board 2: 0 of 1 probe failed
    Board 3: 0 of 1 probe failed
    Board 4: 0 of 1 probe failed

    Boards: 4 (0 with failures)
    Failures: 0 (0 bottomed out, 0 lost)

    Caution: the nearest support is across a gap for 1 of 1 probe, starting with TP1.
    The bending ignores gaps, so real boards may fail more often.

    """
  expect_report(layout, "-n 4 --add-supports 1", report)
}

test "a suggestion that puts a support on the probe's own tongue has no caution" with scenarios {
  layout = Layout { ..free_tongue, new_supports: NewSupports { grid_mm: 30, clearance_mm: 4 } }
  report = """
    Sites: 15

    Supports       Tipped boards  Failed boards  Failures  Margin (µm)
    As given                   0              3         3         -306
    Add [150, 60]              0              0         0         +254

    Fresh boards 5 to 8: 2 failed as given, 0 with the new supports.

    Board 1: 0 of 1 probe failed
    Board 2: 0 of 1 probe failed
    Board 3: 0 of 1 probe failed
    Board 4: 0 of 1 probe failed

    Boards: 4 (0 with failures)
    Failures: 0 (0 bottomed out, 0 lost)

    """
  expect_report(layout, "-n 4 --add-supports 1", report)
}

// TP1 is as near to a support on its own tongue as to one on the other, and TP5 is on a support.
test "the caution counts the probes that are across a gap, and names the first" with scenarios {
  layout = Layout {
    ..tongues,
    supports: [(5, 5), (5, 95), (150, 40), (150, 80)],
    probes: probes_at([(150, 60), (150, 59.999), (140, 70), (120, 51), (150, 40)]),
  }

  report = """
    Board 1: 0 of 5 probes failed
    Board 2: 0 of 5 probes failed

    Boards: 2 (0 with failures)
    Failures: 0 (0 bottomed out, 0 lost)

    Caution: the nearest support is across a gap for 2 of 5 probes, starting with TP2.
    The bending ignores gaps, so real boards may fail more often.

    """
  expect_report(layout, "-n 2", report)
}

test "the caution comes after the table, and before the warning" with scenarios {
  layout = Layout {
    ..tongues,
    supports: [(5, 40), (155, 40), (80, 42)],
    probes: probes_at([(10, 10), (105, 90)]),
  }

  report = """
    Board 1: 2 of 2 probes failed
      TP1 lost at +2934 µm, 2534 µm beyond its stroke
      TP2 bottomed out at -5060 µm, 4710 µm beyond its stroke
    Board 2: 2 of 2 probes failed
      TP1 bottomed out at -4024 µm, 3674 µm beyond its stroke
      TP2 lost at +6936 µm, 6536 µm beyond its stroke

    Boards: 2 (2 with failures)
    Failures: 4 (2 bottomed out, 2 lost)

    Probe  Bottomed out  Lost    Heights (µm)   Stroke (µm)
    TP1               1     1  -4024 to +2934  -350 to +400
    TP2               1     1  -5060 to +6936  -350 to +400

    Caution: the nearest support is across a gap for 1 of 2 probes, starting with TP2.
    The bending ignores gaps, so real boards may fail more often.

    Warning: the supports tip 2 of 2 boards, as far as +6936 µm (TP2 on board 2).
    Supports that are nearly in a line, or close together, can do this. Spread them out.

    """
  expect_report(layout, "-n 2", report)
}

test "a line across a slit, along a hole's edge or past its corner brings no caution"
    with scenarios {
  hole: List<Position> = [(100, 50), (100, 30), (60, 30), (60, 70), (100, 70), (100, 50)]
  layout = Layout {
    ..usual,
    outline: usual.outline[..2] + [(160, 50)] + hole + [(160, 50)] + usual.outline[2..],
    supports: [(5, 95), (130, 45), (55, 30), (95, 75)],
    probes: probes_at([(130, 55), (70, 30), (105, 65)]),
  }

  report = """
    Board 1: 0 of 3 probes failed
    Board 2: 0 of 3 probes failed

    Boards: 2 (0 with failures)
    Failures: 0 (0 bottomed out, 0 lost)

    """
  expect_report(layout, "-n 2", report)
}

test "supports that are almost in a line give one report, whichever is listed first"
    with scenarios {
  others: List<Position> = [(5, 50.2), (155, 50.3), (155, 50)]
  middle: Position = (80, 49.6)
  probes = probes_at([(10, 10)])
  with_tool(() => {
    write_file("last.json", Layout { ..usual, supports: others + [middle], probes }.text())
    write_file("first.json", Layout { ..usual, supports: [middle] + others, probes }.text())
    report = run("last.json -n 4").stdout
    expect report.contains("TP1 ")
    expect run("first.json -n 4") == CommandResult { stdout: report }
  })
}

fn make_pictures_folder(mode: Int) {
  main_host().run_function(() => {
    io.make_folders("pictures")
    file_details.chmod("pictures", mode)
  })
}

test "an empty read-only folder stops a run with nothing printed or saved" with scenarios {
  with_tool(() => {
    write_file("controller.json", example_json)
    make_pictures_folder(0o555)
    expect run("controller.json -n 2 --add-supports 3 --save best.json")
      == file_error(`"pictures/board-0001.svg": access is denied`)
    expect read_file("best.json") is none
  })
}

test "whatever a folder's mode, a run either works or stops with nothing printed or saved"
    with scenarios {
  (owner_bits, has_pictures) = (each(0..8), each(false, true))
  options = each("", " --add-supports 1", " --add-supports 1 --save best.json")
  with_fixture(chamfered, () => {
    if has_pictures { expect run("flat.json -n 2").exit_code == 0 }
    make_pictures_folder(owner_bits << 6)
    result = run("f.json -n 1{options}")
    make_pictures_folder(0o700)
    left = main_host().run_function(() => io.list_names("pictures"))
    if owner_bits == 7 {
      expect result.exit_code == 0 and left == ["board-0001.svg"]
    } else {
      expect (result.exit_code, result.stdout) == (3, "")
      expect read_file("best.json") is none and left.size == (if has_pictures { 2 } else { 0 })
    }
  })
}
