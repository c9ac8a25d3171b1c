// Runs the real main on a simulated machine, for the tests in end_to_end/. This has the helpers and
// the layouts that several of those files use.
import server/scenarios { CommandResult, read_file, run_command, write_file }
import ./contact { Stroke }
import ./samples {
  Layout, NewSupports, TestProbe, box, corner_supports, fixture_json, near_line, probes_at,
  with_new_supports, with_own_stroke,
}

// Installs the program, beside flat.json and warped.json.
pub fn with_tool(scene: fn()) {
  flat_json = flat.text()
  files: List<(Str, [u8])> = [("flat.json", flat_json), ("warped.json", fixture_json)]
  scenarios.run(main, autostart: false, files: files, scene)
}

// The same, with this layout in f.json.
pub fn with_fixture(layout: Layout, scene: fn()) {
  with_tool(() => {
    write_file("f.json", layout.text())
    scene()
  })
}

pub fn run(arguments: Str) -> CommandResult { run_command("{arguments} --out pictures") }

pub fn expect_report(layout: Layout, options: Str, report: Str) {
  with_fixture(layout, () => {
    expect run("f.json {options}") == CommandResult { stdout: report }
  })
}

// How a run ends if its input is bad.
pub fn refusal(message: Str) -> CommandResult {
  CommandResult { exit_code: 2, stderr: "warpcheck: {message}\n" }
}

// How a run ends if it can't use its folder, or can't save a file.
pub fn file_error(message: Str) -> CommandResult {
  CommandResult { exit_code: 3, stderr: "warpcheck: {message}\n" }
}

pub fn picture_of(number: Int) -> Text {
  read_file("pictures/board-{number.zero_pad(4)}.svg") else panic("board {number} has no picture")
}

// Returns each mark in a board's picture, whole, with its place, its title and its symbol.
pub fn mark_elements(number: Int) -> List<Text> {
  picture_of(number).lines().filter(line => line.contains(`class="mark"`)).map(line => "{line}")
}

// A 160 by 100 mm board that's held near its corners, with no probes yet.
pub const usual = Layout {
  supports: corner_supports,
  stroke: Stroke { low: -350, high: 400 },
  warp: 750,
  tilt: 100,
}

// Every height is zero, so the strokes alone decide what happens.
pub const flat = Layout {
  outline: box(50, 50),
  supports: [(5, 5), (45, 5), (25, 45)],
  stroke: Stroke { low: 0, high: 0 },
  warp: 0,
  tilt: 0,
  probes: [
    TestProbe { name: "exact", at_mm: (10, 10) },
    with_own_stroke("tall", (20, 20), low: 1, high: 500),
    with_own_stroke("short", (30, 30), low: -500, high: -20),
  ],
}

// Its supports are nearly in a line.
pub const tippy = Layout {
  ..usual,
  supports: near_line(5),
  probes: probes_at([(40, 10), (80, 50), (120, 95)]),
}

// A slot cuts this board into two tongues, which are joined on the left.
pub const tongues = Layout {
  ..usual,
  outline: [(0, 0), (160, 0), (160, 49), (20, 49), (20, 51), (160, 51), (160, 100), (0, 100)],
}

// Its boards fail as given, and it has room for new supports.
pub const chamfered = Layout {
  ..usual,
  outline: [(-60, -40), (60, -40), (60, 20), (35, 40), (-60, 40)],
  supports: [(-55, -35), (55, -35), (50, 15), (-55, 35)],
  stroke: Stroke { low: -90, high: 90 },
  tilt: 30,
  new_supports: NewSupports {
    grid_mm: 12.5,
    clearance_mm: 5,
    keep_out_mm: [[(-15, -10), (15, -10), (15, 15), (-15, 15)]],
  },
  probes: [
    TestProbe { name: "TP1", at_mm: (-40, 2.54) },
    TestProbe { name: "TP2", at_mm: (-5, -22) },
    with_own_stroke("VBAT", (8, 27.5), low: -60, high: 120),
    TestProbe { name: "TP4", at_mm: (38, -8) },
  ],
}

// The fixture in warped.json, with room for new supports.
pub fn spacious_json() -> Text { with_new_supports(`"grid_mm": 32.5, "clearance_mm": 6`) }
