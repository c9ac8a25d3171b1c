// What --save writes, and what it leaves alone.
import server/scenarios {
  CommandResult, check_all_or_nothing, check_concurrent, main_host, read_file, read_file_bytes,
  run_command, write_file,
}
import ../contact { Stroke }
import ../main {
  chamfered, file_error, mark_elements, picture_of, run, usual, with_fixture, with_tool,
}
import ../samples { Layout, NewSupports, TestProbe, box, probes_at, with_own_stroke }

fn save_as(file: Str) -> CommandResult { run("f.json -n 1 --add-supports 1 --save {file}") }

fn taken(file: Str) -> CommandResult {
  file_error("{file} already exists, and is never replaced; choose another --save")
}

test "a saved fixture gives the rest of the report, and can start another round" with scenarios {
  advice = """
    Sites: 32

    Supports            Tipped boards  Failed boards  Failures  Margin (µm)
    As given                        0              4        10         -418
    Add [-37.5, -12.5]              0              3         5         -260
    Add [12.5, 25]                  0              2         3         -160

    Fresh boards 5 to 8: 4 failed as given, 4 with the new supports.


    """
  report = """
    Board 1: 0 of 4 probes failed
    Board 2: 0 of 4 probes failed
    Board 3: 1 of 4 probes failed
      TP1 bottomed out at -104 µm, 14 µm beyond its stroke
    Board 4: 2 of 4 probes failed
      TP1 bottomed out at -109 µm, 19 µm beyond its stroke
      TP2 lost at +250 µm, 160 µm beyond its stroke

    Boards: 4 (2 with failures)
    Failures: 3 (2 bottomed out, 1 lost)

    Probe  Bottomed out  Lost  Heights (µm)  Stroke (µm)
    TP1               2     0   -109 to +58   -90 to +90
    TP2               0     1   -84 to +250   -90 to +90

    """
  next_advice = """
    Sites: 30

    Supports         Tipped boards  Failed boards  Failures  Margin (µm)
    As given                     0              2         2          -55
    Add [50, -12.5]              0              0         0           +6

    Fresh boards 4 to 6: 3 failed as given, 2 with the new supports.


    """
  next_report = """
    Board 1: 0 of 4 probes failed
    Board 2: 0 of 4 probes failed
    Board 3: 0 of 4 probes failed

    Boards: 3 (0 with failures)
    Failures: 0 (0 bottomed out, 0 lost)

    """
  with_fixture(chamfered, () => {
    expect run("f.json -n 4 --seed 3 --add-supports 2 --save best.json")
      == CommandResult { stdout: advice + report }
    expect run("best.json -n 4 --seed 3") == CommandResult { stdout: report }

    // The run has yet to make this folder.
    options = "-o round2 -n 3 --seed 11"
    expect run_command("best.json {options} --add-supports 2 --save round2/next.json")
      == CommandResult { stdout: next_advice + next_report }
    expect run_command("round2/next.json {options}") == CommandResult { stdout: next_report }
  })
}

test "a fixture is saved though no support is added, and from the working folder" with scenarios {
  layout = Layout {
    ..usual,
    outline: box(100, 60),
    supports: [(5.0004, 5), (95, 4.9996), (50.12345, 55)],
    stroke: Stroke { low: -100, high: 100 },
    warp: 900,
    tilt: 40,
    new_supports: NewSupports { grid_mm: 10, clearance_mm: 40 },
    probes: [
      TestProbe { name: `J1 "A"\2`, at_mm: (10.00049, 50) },
      with_own_stroke(" 5 V ±2 % ", (50, 0.001), low: 0, high: 0),
      with_own_stroke("Ω1", (92.5, 52), low: -100, high: 100),
    ],
  }

  advice = """
    Sites: 0

    Supports  Tipped boards  Failed boards  Failures  Margin (µm)
    As given              0              2         6         -700

    No support added.


    """
  report = """
    Board 1: 3 of 3 probes failed
      J1 "A"\\2 lost at +257 µm, 157 µm beyond its stroke
       5 V ±2 %  lost at +191 µm, 191 µm beyond its stroke
      Ω1 bottomed out at -800 µm, 700 µm beyond its stroke
    Board 2: 3 of 3 probes failed
      J1 "A"\\2 bottomed out at -241 µm, 141 µm beyond its stroke
       5 V ±2 %  bottomed out at -160 µm, 160 µm beyond its stroke
      Ω1 lost at +768 µm, 668 µm beyond its stroke

    Boards: 2 (2 with failures)
    Failures: 6 (3 bottomed out, 3 lost)

    Probe       Bottomed out  Lost  Heights (µm)   Stroke (µm)
    J1 "A"\\2               1     1  -241 to +257  -100 to +100
     5 V ±2 %              1     1  -160 to +191        0 to 0
    Ω1                     1     1  -800 to +768  -100 to +100

    """
  with_tool(() => {
    write_file("jobs/f.json", layout.text())
    expect run("jobs/f.json -n 2 --add-supports 1 --save kept.json")
      == CommandResult { stdout: advice + report }
    expect run("kept.json -n 2") == CommandResult { stdout: report }
  })
}

test "--save changes no report or picture, and its file gives the same marks" (seed: u16)
    with scenarios {
  options = "-n 2 --seed {seed}"
  with_fixture(chamfered, () => {
    plain = run("f.json {options} --add-supports 2")
    pictures = (picture_of(1), picture_of(2))
    marks = (mark_elements(1), mark_elements(2))
    expect run("f.json {options} --add-supports 2 --save pictures/best.json") == plain
    expect (picture_of(1), picture_of(2)) == pictures

    rest = plain.stdout.find_bytes("Board 1:") else panic("a report has boards")
    expect run("pictures/best.json {options}") == CommandResult { stdout: plain.stdout[rest..] }
    expect (mark_elements(1), mark_elements(2)) == marks
  })
}

test "--save doesn't replace a file of the user's, or the fixture itself" (own: List<u8>)
    with scenarios {
  file = each("notes", "pictures/notes", "f.json", "./f.json")
  with_fixture(chamfered, () => {
    write_file("notes", own)
    write_file("pictures/notes", own)
    before = read_file_bytes(file.trim_prefix("./"))
    expect save_as(file) == taken(file)
    expect read_file_bytes(file.trim_prefix("./")) == before
  })
}

test "a file that's in the way stops the run before its report, and is left as it was"
    with scenarios {
  new_supports = NewSupports { grid_mm: 40, clearance_mm: 5 }
  with_fixture(Layout { ..usual, new_supports, probes: probes_at([(80, 50)]) }, () => {
    write_file("best.json", "\{}\n")
    expect run("f.json -n 2 --add-supports 1 --save best.json") == taken("best.json")
    expect read_file("best.json") == "\{}\n"
  })
}

test "a command can be run again, but doesn't replace an edit or another suggestion"
    with scenarios {
  with_fixture(chamfered, () => {
    first = save_as("best.json")
    saved = read_file("best.json") else panic("the fixture was saved")
    expect save_as("best.json") == first
    expect save_as("best.json --seed 2") == taken("best.json")
    expect read_file("best.json") == saved

    edited = each(saved.replace("750", "751"), saved + "\n", "")
    write_file("best.json", edited)
    expect save_as("best.json") == taken("best.json")
    expect read_file("best.json") == edited
  })
}

test "the saved fixture can't have a picture's name in the pictures' folder" with scenarios {
  name = each("board-0001.svg", "board-0099.svg")
  file = each("pictures/{name}", "./pictures/../pictures/{name}")
  with_fixture(chamfered, () => {
    expect save_as(file) == file_error("{file} is a picture's name; choose another --save")
    expect read_file("pictures/{name}") is none
    expect save_as(each(name, "pictures/{name}.json")).exit_code == 0
  })
}

test "no folder is made for the saved fixture, and without one there's no report" with scenarios {
  file = each("nowhere/best.json", "pictures/below/best.json")
  with_fixture(chamfered, () => {
    expect save_as(file) == file_error("\"{file}\": no such file or folder")
    expect read_file(file) is none
  })
}

test "a full disk leaves no part of the saved fixture, and no report" with scenarios {
  with_fixture(chamfered, () => {
    main_host().edit_disk(disk => disk.free_bytes = 100)
    expect save_as("best.json") == file_error(`"best.json": the disk is full`)
    expect read_file("best.json") is none
  })
}

test "two runs at once that save one file end as if they had taken turns" with scenarios {
  with_fixture(chamfered, () => {
    command = "f.json -n 1 --add-supports 1 --save best.json"
    check_concurrent("{command} --out one", "{command} --out other --seed {each(1, 2, 3)}")
  })
}

test "a kill, a power cut or a failing disk leaves all of the saved fixture or none"
    with scenarios {
  with_fixture(chamfered, () => {
    check_all_or_nothing(
      "f.json -n 1 --add-supports 1 --save best.json --out pictures",
      reads: ["best.json -n 1 --out check"],
      ignored_files: ["pictures/board-0001.svg", "check/board-0001.svg"],
    )
  })
}
