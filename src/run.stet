// One run, from taking its folder to printing its summary. The claims of `carry_out` and
// `draw_and_print` are what a run promises. The invariants and the claim below those two are only
// steps in their proof.
import io
import ./advice { Advice, Request, advise, appends }
import ./board { Batch, Board }
import ./gallery { Gallery }
import ./gaps { find_gaps }
import ./picture { Extras }
import ./report
import ./saving
import ./score { failed_among, failures_among, is_no_worse, tipped_among }
import ./summary { Summary }
import ./tipping { limit_for }

pub type BoardCount = Int where it >= 1

// A search for new supports, and where to save the fixture that it suggests.
pub data Search { request: Request, save_as: Path? }

// The layout that a run reports on.
type Subject = as_given(Batch) | suggested(Advice)

fn Subject.batch(self) -> read Batch {
  match self {
    :as_given(batch) => batch
    :suggested(advice) => advice.suggested
  }
}

fn Subject.extras(self) -> Extras? {
  :suggested(advice) = self else return none
  Extras { keep_outs: advice.rules.keep_outs, new_supports: advice.new_supports() }
}

pub fn carry_out(given: Batch, count: BoardCount, search: Search?, folder: Path) {
  // It takes one folder, and changes no files but its pictures and the saved fixture.
  claim never uses files except [Gallery.new, Gallery.add, saving.save]
  claim Gallery.new.calls.size <= 1

  // A search can take a while, so a folder that can't be used has to stop the run before it.
  claim before advise(_, _, _) { Gallery.new(folder) returned _ }

  // There's one report. It's on the given fixture, with any new supports appended, and that layout
  // is no worse than the given one.
  claim draw_and_print.calls.size <= 1 and (if succeeds { draw_and_print returned _ })
  claim before draw_and_print(subject, boards, _) {
    boards == count and match subject {
      :as_given(batch) => search is none and identical(batch, given)
      :suggested(advice) => search is some(wanted)
        and identical(advice, advise(given, count, wanted.request))
        and appends(advice.suggested, given, advice.new_supports())
    }
  }

  claim before draw_and_print(subject, _, _) { is_no_worse(subject.batch(), given, count) }

  // Nothing is printed until the fixture that's reported on has been saved, if that was asked for.
  claim never uses Stdout except [draw_and_print]
  claim before saving.save(_, path, _) { search?.save_as == path and saving.save never called }
  claim before draw_and_print(subject, _, _) {
    if search?.save_as is some(path) { saving.save(subject.batch().fixture, path) returned _ }
  }

  // Each board gets a picture. The summary waits for the last one, counts the marks in all of
  // those saved, and is the last thing printed.
  claim if succeeds { Gallery.add.calls.size == count }
  claim before report.summary_lines(summary, _) {
    last Gallery.add(saved, _) returned _ and saved.size == count and agrees(summary, saved)
  }

  claim if succeeds {
    any report.summary_lines(_, _) returned lines {
      io.printed() is some(out) and out.ends_with(lines)
    }
  }

  var gallery = Gallery(folder)
  subject: Subject = match search {
    some(wanted) => :suggested(search_and_save(given, count, wanted, gallery))
    none => :as_given(given)
  }

  draw_and_print(subject, count, edit gallery)
}

fn search_and_save(given: Batch, count: BoardCount, search: Search, gallery: Gallery) -> Advice {
  advice = advise(given, count, search.request)
  if search.save_as is some(path) { saving.save(advice.suggested.fixture, path, gallery) }
  advice
}

fn draw_and_print(subject: Subject, count: BoardCount, edit gallery: Gallery) {
  require gallery.size == 0

  // The nth picture is of the nth board, so no board is left out or counted twice.
  claim before Gallery.add(saved, svg) {
    batch = subject.batch()
    svg == picture.file_contents(batch, batch.board(saved.size + 1), subject.extras())
  }

  // The totals and the warning count all of this layout's boards, and the caution is about it too.
  claim before report.summary_lines(summary, gaps) {
    batch = subject.batch()
    summary.failed_boards == failed_among(batch, 0, count)
      and summary.failures == failures_among(batch, 0, count)
      and summary.tipping.tipped_boards == tipped_among(batch, 0, count)
      and gaps == find_gaps(batch.fixture)
  }

  batch = subject.batch()
  io.with_stdout(print => {
    if subject is :suggested(advice) { print(report.advice_lines(advice)) }
    summary = draw_boards(batch, count, subject.extras(), edit gallery, print)
    print(report.summary_lines(summary, find_gaps(batch.fixture)))
  })
}

// Saves each board's picture and prints its failures, and returns the summary of them all.
fn draw_boards(
  batch: Batch,
  count: BoardCount,
  extras: Extras?,
  edit gallery: Gallery,
  print: fn([u8]) fails io.Error,
) -> Summary {
  require gallery.size == 0

  var summary = Summary(batch.fixture)
  for done in 0..count {
    invariant Gallery.add.calls.size == done
    invariant gallery.size == done and agrees(summary, gallery)
    invariant summary.tipping.limit == limit_for(batch.fixture)
    invariant summary.tipping.tipped_boards == tipped_among(batch, 0, done)
    invariant summary.failed_boards == failed_among(batch, 0, done)
    invariant summary.failures == failures_among(batch, 0, done)
    invariant if done > 0 {
      last Gallery.add(saved, _) returned _ and identical(saved, gallery)
    }

    board = batch.board(done + 1)
    draw_and_count(batch, board, extras, edit gallery, edit summary)
    print(report.board_lines(board))
  }

  summary
}

fn draw_and_count(
  batch: Batch,
  board: Board,
  extras: Extras?,
  edit gallery: Gallery,
  edit summary: Summary,
) {
  // This step keeps the proof of the loop above quick and steady.
  claim if succeeds and agrees(old summary, old gallery) { agrees(summary, gallery) }

  gallery.add(picture.file_contents(batch, board, extras))
  summary.add(board)
}

// Each of the summary's counts is what you'd get from the saved files.
spec fn agrees(summary: Summary, gallery: Gallery) -> Bool {
  summary.boards == gallery.size
    and summary.failed_boards
      == gallery.pictures.count(svg => svg.bytes.count_occurrences(picture.any_mark) > 0)
    and summary.failures == gallery.count(picture.any_mark)
    and summary.bottomed_out() == gallery.count(picture.bottomed_out_mark)
    and summary.lost() == gallery.count(picture.lost_mark)
}
