// README.md's examples run as they're shown.
import server/scenarios { run_command, write_file }
import ../main { with_tool }
import ../samples { example_json }

const readme: Str = embed "../../README.md"
const simple_json: Str = embed "../../examples/simple.json"

// Whether the README has this as one whole block of code.
fn shows(block: Str) -> Bool {
  lines = block.lines().map(line => if line.is_empty() { "" } else { "    {line}" })
  readme.contains(":\n\n{lines.join("\n")}\n\n")
}

test "the README shows its fixture, and all that each example prints" with scenarios {
  arguments = each(
    "examples/simple.json --out out/boards -n 3",
    "examples/controller.json --out out/boards -n 4 --add-supports 3",
  )

  expect shows(simple_json) and readme.contains("    tmp/main {arguments}\n")
  with_tool(() => {
    write_file("examples/simple.json", simple_json)
    write_file("examples/controller.json", example_json)
    result = run_command(arguments)
    expect result.exit_code == 0 and shows(result.stdout)
  })
}
