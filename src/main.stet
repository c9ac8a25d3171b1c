import cli
import io
import system
import ./advice { Advice, Request, SupportCount, advise, appends }
import ./board { Batch }
import ./fixture { BadFixture }
import ./gallery { Gallery }
import ./gaps { find_gaps }
import ./picture
import ./report
import ./saving
import ./score { failed_among, failures_among, is_no_worse, tipped_among }
import ./summary { Summary }
import ./tipping { limit_for }

// Bends and tilts synthetic boards in a test fixture, and reports the probes that fail.
data Options {
  fixture: cli.File,            // a JSON file that describes the board and the fixture
  out: cli.File,                // the folder for the pictures, which replace any earlier run's
  boards: BoardCount = 100,     // how many boards to make
  seed: u64 = 1,                // another seed gives other boards
  add_supports: SupportCount?,  // suggest up to this many more supports, and report on that layout
  save: cli.File?,              // with --add-supports, save the suggested fixture as this new file
} where save is none or add_supports is not none, "--save needs --add-supports"

Options is cli.Cli {
  fixture as "FIXTURE",
  out as "-o --out FOLDER",
  boards as "-n --boards N",
  seed as "--seed N",
  add_supports as "--add-supports K",
  save as "--save FILE"
}

type BoardCount = Int where it >= 1

// Only check_boards changes any file, and it runs once, so its claims are about the whole run.
claim never uses files except [files.read, check_boards]
claim before check_boards(_, _, _, _, _) { check_boards never called }

fn check_boards(given: Batch, count: BoardCount, request: Request?, folder: Path, save_as: Path?) {
  claim never uses files except [Gallery.new, Gallery.add, saving.save]
  claim Gallery.new.calls.size <= 1
  claim if succeeds { Gallery.add.calls.size == count }

  // The summary waits for the last picture, and then counts the marks in all of those saved.
  claim before report.summary_lines(summary, _) {
    last Gallery.add(saved, _) returned _ and saved.size == count and agrees(summary, saved)
  }

  claim if succeeds {
    any report.summary_lines(_, _) returned lines {
      io.printed() is some(out) and out.ends_with(lines)
    }
  }

  // There's one report. It's on the given fixture, with any new supports appended.
  claim report_on.calls.size <= 1 and (if succeeds { report_on returned _ })
  claim before report_on(batch, boards, shown, _) {
    boards == count and (shown is none) == (request is none) and match shown {
      some(advice) => appends(batch, given, advice.new_supports())
      none => identical(batch, given)
    }
  }

  claim before report_on(_, _, shown, _) {
    if request is some(wanted) { identical(shown, advise(given, count, wanted)) }
  }

  claim before report_on(batch, _, _, _) { is_no_worse(batch, given, count) }

  // Nothing is printed until the fixture that's reported on has been saved, if that was asked for.
  claim never uses Stdout except [report_on]
  claim before saving.save(_, path, _) { save_as == path and saving.save never called }
  claim before report_on(batch, _, _, _) {
    if request is not none and save_as is some(path) { saving.save(batch.fixture, path) returned _ }
  }

  // A search can take a while, so a folder that can't be used has to stop the run before it.
  claim before advise(_, _, _) { Gallery.new(folder) returned _ }

  var gallery = Gallery(folder)
  if request is some(wanted) {
    advice = advise(given, count, wanted)
    if save_as is some(path) { saving.save(advice.suggested.fixture, path, gallery) }
    report_on(advice.suggested, count, advice, edit gallery)
  } else {
    report_on(given, count, none, edit gallery)
  }
}

fn report_on(batch: Batch, count: BoardCount, advice: Advice?, edit gallery: Gallery) {
  require gallery.size == 0

  claim if succeeds { Gallery.add.calls.size == count }
  claim before report.summary_lines(summary, _) {
    last Gallery.add(saved, _) returned _ and saved.size == count and agrees(summary, saved)
  }

  claim before check_each(drawn, _, _, _, _) { identical(drawn, batch) }

  // The warning counts the tipped boards, among all that were made.
  claim before report.summary_lines(summary, _) {
    summary.tipping.tipped_boards == tipped_among(batch, 0, count)
  }

  // The caution is about the layout that's reported on.
  claim before report.summary_lines(_, gaps) { gaps == find_gaps(batch.fixture) }

  // The totals follow from the batch alone, whatever the advice is.
  claim before report.summary_lines(summary, _) {
    summary.failed_boards == failed_among(batch, 0, count)
      and summary.failures == failures_among(batch, 0, count)
  }

  claim if succeeds {
    any report.summary_lines(_, _) returned lines {
      io.printed() is some(out) and out.ends_with(lines)
    }
  }

  extras = advice.map(shown => {
    picture.Extras { keep_outs: shown.rules.keep_outs, new_supports: shown.new_supports() }
  })

  io.with_stdout(print => {
    if advice is some(suggested) { print(report.advice_lines(suggested)) }
    summary = check_each(batch, count, extras, edit gallery, print)
    print(report.summary_lines(summary, find_gaps(batch.fixture)))
  })
}

// Saves each board's picture, and prints its failures.
fn check_each(
  batch: Batch,
  count: BoardCount,
  extras: picture.Extras?,
  edit gallery: Gallery,
  print: fn([u8]) fails io.Error,
) -> Summary {
  require gallery.size == 0

  // The nth picture is of the nth board, so no board is left out or counted twice.
  claim before Gallery.add(saved, svg) {
    svg == picture.file_contents(batch, batch.board(saved.size + 1), extras)
  }

  claim if succeeds { Gallery.add.calls.size == count }
  claim if succeeds { gallery.size == count and agrees(result, gallery) }
  claim if succeeds {
    result.tipping.tipped_boards == tipped_among(batch, 0, count)
  }

  claim if succeeds { result.failed_boards == failed_among(batch, 0, count) }
  claim if succeeds { result.failures == failures_among(batch, 0, count) }
  claim if succeeds {
    last Gallery.add(saved, _) returned _ and identical(saved, gallery)
  }

  var summary = Summary(batch.fixture)
  for done in 0..count {
    invariant Gallery.add.calls.size == done
    invariant gallery.size == done and agrees(summary, gallery)
    invariant summary.tipping.limit == limit_for(batch.fixture)
    invariant summary.tipping.tipped_boards == tipped_among(batch, 0, done)
    invariant summary.failed_boards == failed_among(batch, 0, done)
    invariant summary.failures == failures_among(batch, 0, done)
    invariant if done > 0 {
      last Gallery.add(saved, _) returned _ and identical(saved, gallery)
    }

    board = batch.board(done + 1)
    gallery.add(picture.file_contents(batch, board, extras))
    summary.add(board)
    print(report.board_lines(board))
  }

  summary
}

// Each of the summary's counts is what you'd get from the saved files.
spec fn agrees(summary: Summary, gallery: Gallery) -> Bool {
  summary.boards == gallery.size
    and summary.failed_boards
      == gallery.pictures.count(svg => svg.bytes.count_occurrences(picture.any_mark) > 0)
    and summary.failures == gallery.count(picture.any_mark)
    and summary.bottomed_out() == gallery.count(picture.bottomed_out_mark)
    and summary.lost() == gallery.count(picture.lost_mark)
}

fn complain(exit_code: u8, message: Str) -> u8 {
  io.report(exit_code, "warpcheck: {system.unquoted_line(message)}")
}

fn refuse(bad: BadFixture) -> u8 {
  place = if bad.field.is_empty() { "the fixture" } else { bad.field }
  complain(2, "{place}: {bad.reason}")
}

fn main() -> u8 {
  options = cli.read<Options>("warpcheck") catch e { return cli.report(e) }
  source = io.read(options.fixture.path()) catch e { return complain(2, "{e}") }
  parsed = fixture.parse(source) catch e { return refuse(e) }
  request = options.add_supports.map(most => Request(parsed, most)) catch e { return refuse(e) }
  given = Batch(parsed, options.seed)
  check_boards(given, options.boards, request, options.out.path(), options.save?.path()) catch e {
    return complain(3, "{e}")
  }

  0
}
