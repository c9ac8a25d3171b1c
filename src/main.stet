import cli
import io
import system
import ./board { Batch }
import ./fixture
import ./gallery
import ./picture
import ./report
import ./summary { Summary }

// Bends and tilts synthetic boards in a test fixture, and reports the probes that fail.
data Options {
  fixture: cli.File,         // a JSON file that describes the board and the fixture
  out: cli.File,             // the folder for the pictures, which replace any earlier run's
  boards: BoardCount = 100,  // how many boards to make
  seed: u64 = 1,             // another seed gives other boards
}

Options is cli.Cli {
  fixture as "FIXTURE", out as "-o --out FOLDER", boards as "-n --boards N", seed as "--seed N"
}

type BoardCount = Int where it >= 1

fn check_boards(batch: Batch, count: BoardCount, folder: Path) {
  gallery.prepare(folder)
  io.with_stdout(print => {
    var summary = Summary()
    for number in 1..=count {
      board = batch.board(number)
      gallery.save(folder, number, picture.file_contents(batch, board))
      summary.add(board)
      print(report.board_lines(board))
    }

    print(report.summary_lines(summary))
  })
}

fn complain(exit_code: u8, message: Str) -> u8 {
  io.report(exit_code, "warpcheck: {system.unquoted_line(message)}")
}

fn main() -> u8 {
  options = cli.read<Options>("warpcheck") catch e { return cli.report(e) }
  source = io.read(options.fixture.path()) catch e { return complain(2, "{e}") }
  parsed = fixture.parse(source) catch e {
    place = if e.field.is_empty() { "the fixture" } else { e.field }
    return complain(2, "{place}: {e.reason}")
  }

  check_boards(Batch(parsed, options.seed), options.boards, options.out.path()) catch e {
    return complain(3, "{e}")
  }

  0
}
