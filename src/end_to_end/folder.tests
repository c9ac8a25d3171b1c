// What a run does to the pictures' folder, and how it stops if it can't use it.
import file_details
import io
import server/scenarios {
  CommandResult, check_concurrent, main_host, read_file, read_file_bytes, write_file,
}
import ../main {
  chamfered, file_error, flat, mark_elements, picture_of, run, spacious_json, usual, with_fixture,
  with_tool,
}
import ../samples { Layout, example_json, probes_at }

fn not_a_picture(name: Str) -> CommandResult {
  advice = "move it, or choose another --out"
  file_error("{name} in the folder isn't one of warpcheck's pictures; {advice}")
}

const drawing = `<svg xmlns="http://www.w3.org/2000/svg"><title>Board 4711, top side</title></svg>`

fn make_pictures_folder(mode: Int) {
  main_host().run_function(() => {
    io.make_folders("pictures")
    file_details.chmod("pictures", mode)
  })
}

// The program wrote none of these, and each has something to lose.
data OwnFile { number: u8, is_padded: Bool, first_byte: u8, rest: List<u8> }

test "a shorter run removes the last one's extra pictures, and nothing else" with scenarios {
  with_tool(() => {
    expect run("flat.json -n 3").exit_code == 0
    write_file("pictures/board-3.svg", "mine")
    expect run("flat.json -n 2").exit_code == 0
    expect mark_elements(2).size == 2
    expect read_file("pictures/board-0003.svg") is none
    expect read_file("pictures/board-3.svg") == "mine"
  })
}

test "a picture that a power cut left empty or incomplete is still removed" with scenarios {
  with_tool(() => {
    expect run("flat.json -n 2").exit_code == 0
    write_file("pictures/board-0002.svg", picture_of(2).bytes[..each(0, 512)])
    expect run("flat.json -n 1").exit_code == 0
    expect read_file("pictures/board-0002.svg") is none
  })
}

test "a drawing that only has a picture's name isn't removed or replaced" with scenarios {
  with_tool(() => {
    path = each("pictures/board-4711.svg", "pictures/board-0001.svg")
    write_file(path, drawing)
    expect run("flat.json -n 1") == not_a_picture(path.trim_prefix("pictures/"))
    expect read_file(path) == drawing
  })
}

test "a drawing stops a run that would never have reached its number" with scenarios {
  mine = `<svg xmlns="http://www.w3.org/2000/svg"><title>My drawing</title></svg>` + "\n"
  with_fixture(Layout { ..usual, probes: probes_at([(80, 50)]) }, () => {
    write_file("pictures/board-0007.svg", mine)
    expect run("f.json -n 1") == not_a_picture("board-0007.svg")
    expect read_file("pictures/board-0007.svg") == mine
  })
}

test "a fixture that has a picture's name isn't removed" with scenarios {
  with_tool(() => {
    write_file("pictures/board-0007.svg", flat.text())
    expect run("pictures/board-0007.svg -n 1") == not_a_picture("board-0007.svg")
    expect read_file("pictures/board-0007.svg") == flat.text()
  })
}

test "a folder with a picture's name stops a run before it removes anything" with scenarios {
  with_tool(() => {
    expect run("flat.json -n 1").exit_code == 0
    write_file("pictures/board-0002.svg/notes", "mine")
    expect run("flat.json -n 1") == not_a_picture("board-0002.svg")
    expect mark_elements(1).size == 2
  })
}

test "whatever a user keeps in the folder is still there after a run" (own: List<OwnFile>)
    with scenarios {
  files = Map.of(own, file => {
    digits = (Int(file.number) % 5).zero_pad(if file.is_padded { 4 } else { 1 })
    ("pictures/board-{digits}.svg", concat([[file.first_byte], file.rest]))
  })

  with_tool(() => {
    expect run("flat.json -n 3").exit_code == 0
    for path, contents in files { write_file(path, contents) }
    _ = run("flat.json -n 2")
    for path, contents in files { expect read_file_bytes(path) == contents }
  })
}

test "a picture that can't be saved exits with 3, and has no summary" with scenarios {
  with_tool(() => {
    write_file("pictures", "a file, and not a folder")
    result = run("flat.json")
    expect (result.exit_code, result.stdout) == (3, "")
    expect result.stderr.starts_with(`warpcheck: "pictures": `)
  })
}

test "no suggestion is printed if the folder can't be used" with scenarios {
  with_tool(() => {
    write_file("spacious.json", spacious_json())
    write_file("pictures/board-0001.svg", drawing)
    expect run("spacious.json -n 1 --add-supports 1") == not_a_picture("board-0001.svg")
  })
}

test "an empty read-only folder stops a run with nothing printed or saved" with scenarios {
  with_tool(() => {
    write_file("controller.json", example_json)
    make_pictures_folder(0o555)
    expect run("controller.json -n 2 --add-supports 3 --save best.json")
      == file_error(`"pictures/board-0001.svg": access is denied`)
    expect read_file("best.json") is none
  })
}

test "whatever a folder's mode, a run either works or stops with nothing printed or saved"
    with scenarios {
  (owner_bits, has_pictures) = (each(0..8), each(false, true))
  options = each("", " --add-supports 1", " --add-supports 1 --save best.json")
  with_fixture(chamfered, () => {
    if has_pictures { expect run("flat.json -n 2").exit_code == 0 }
    make_pictures_folder(owner_bits << 6)
    result = run("f.json -n 1{options}")
    make_pictures_folder(0o700)
    left = main_host().run_function(() => io.list_names("pictures"))
    if owner_bits == 7 {
      expect result.exit_code == 0 and left == ["board-0001.svg"]
    } else {
      expect (result.exit_code, result.stdout) == (3, "")
      expect read_file("best.json") is none and left.size == (if has_pictures { 2 } else { 0 })
    }
  })
}

test "a run that fills the disk keeps its pictures so far, and has no summary" with scenarios {
  with_tool(() => {
    expect run("flat.json -n 2").exit_code == 0
    (first, second) = (picture_of(1), picture_of(2))
    main_host().edit_disk(disk => disk.free_bytes = 100)
    result = run("flat.json -n 4")
    expect result.exit_code == 3
    expect result.stdout.count("Board ") == 2 and not result.stdout.contains("Failures:")
    expect (picture_of(1), picture_of(2)) == (first, second)
    expect read_file("pictures/board-0003.svg") is none
  })
}

test "two runs at once on one folder end as if they had taken turns" with scenarios {
  with_tool(() => {
    expect run("flat.json -n 3").exit_code == 0
    check_concurrent(
      "flat.json -n 2 --out pictures",
      "warped.json -n {each(1, 3)} --out pictures",
      busy: ["another run"],
    )
  })
}
