import cli
import io
import system
import ./advice { Request, SupportCount }
import ./board { Batch }
import ./fixture { BadFixture, Fixture }
import ./run { BoardCount, Search, carry_out }

// Bends and tilts synthetic boards in a test fixture, and reports the probes that fail.
data Options {
  fixture: cli.File,            // a JSON file that describes the board and the fixture
  out: cli.File,                // the folder for the pictures, which replace any earlier run's
  boards: BoardCount = 100,     // how many boards to make
  seed: u64 = 1,                // another seed gives other boards
  add_supports: SupportCount?,  // suggest up to this many more supports, and report on that layout
  save: cli.File?,              // with --add-supports, save the suggested fixture as this new file
} where save is none or add_supports is not none, "--save needs --add-supports"

Options is cli.Cli {
  fixture as "FIXTURE",
  out as "-o --out FOLDER",
  boards as "-n --boards N",
  seed as "--seed N",
  add_supports as "--add-supports K",
  save as "--save FILE"
}

// Only carry_out changes any file, and it runs once, so its claims are about the whole program.
claim never uses files except [files.read, carry_out]
claim before carry_out(_, _, _, _) { carry_out never called }

fn Options.search(self, parsed: Fixture) -> Search? {
  most = try @add_supports
  Search { request: Request(parsed, most), save_as: @save?.path() }
}

fn complain(exit_code: u8, message: Str) -> u8 {
  io.report(exit_code, "warpcheck: {system.unquoted_line(message)}")
}

fn refuse(bad: BadFixture) -> u8 {
  place = if bad.field.is_empty() { "the fixture" } else { bad.field }
  complain(2, "{place}: {bad.reason}")
}

fn main() -> u8 {
  options = cli.read<Options>("warpcheck") catch e { return cli.report(e) }
  source = io.read(options.fixture.path()) catch e { return complain(2, "{e}") }
  parsed = fixture.parse(source) catch e { return refuse(e) }
  search = options.search(parsed) catch e { return refuse(e) }
  given = Batch(parsed, options.seed)
  carry_out(given, options.boards, search, options.out.path()) catch e { return complain(3, "{e}") }

  0
}
