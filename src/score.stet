// How well a layout of supports holds some boards.
import ./board { Batch, Board }
import ./contact { Stroke }
import ./summary { Summary }
import ./tipping { is_tipped, limit_for }

// `margin` is the least margin of any probe on any of the boards.
pub data Score { tipped_boards: Int, failed_boards: Int, failures: Int, margin: Int }

// The better layout has the lower rank. Margin plays no part in it.
pub fn Score.rank(self) -> (Int, Int, Int) { (@tipped_boards, @failed_boards, @failures) }

pub fn Score.is_flawless(self) -> Bool { @tipped_boards == 0 and @failed_boards == 0 }

// How far the height is inside the stroke's nearer end. It's negative outside.
pub fn margin(height: Int, stroke: Stroke) -> Int { min(height - stroke.low, stroke.high - height) }

// Scores `count` boards, after the first `skipped`, by the same summary as a report has.
pub fn score(batch: Batch, count: Int, skipped: Int = 0) -> Score {
  require count >= 1, not batch.fixture.probes.is_empty()

  claim result.counts(batch, skipped, skipped + count)

  var summary = Summary(batch.fixture)
  for done in skipped..skipped + count {
    invariant summary.tipping.tipped_boards == tipped_among(batch, skipped, done)
    invariant summary.failed_boards == failed_among(batch, skipped, done)
    invariant summary.failures == failures_among(batch, skipped, done)

    summary.add(batch.board(done + 1))
  }

  margins = summary.tallies.map(tally => {
    min(margin(tally.lowest, tally.probe.stroke), margin(tally.highest, tally.probe.stroke))
  })

  Score {
    tipped_boards: summary.tipping.tipped_boards,
    failed_boards: summary.failed_boards,
    failures: summary.failures,
    margin: margins.min() else panic("there are boards and probes"),
  }
}

// These two restate `Board.failures` for the counts below. That's ordinary code, which the prover
// can't follow inside a sum or a count over all of a run's boards. Their claims hold them to it.
spec fn failures_on(board: Board) -> Int {
  claim result == board.failures().size

  board.readings.count(reading => reading.contact is not :touching)
}

spec fn has_failed(board: Board) -> Bool {
  claim result == (board.failures().size > 0)

  any reading in board.readings { reading.contact is not :touching }
}

// These three count over the batch's first `end` boards, leaving out the first `start`.
pub spec fn tipped_among(batch: Batch, start: Int, end: Int) -> Int {
  range_list(start, end).count(i => is_tipped(batch.board(i + 1), limit_for(batch.fixture)))
}

pub spec fn failed_among(batch: Batch, start: Int, end: Int) -> Int {
  range_list(start, end).count(i => has_failed(batch.board(i + 1)))
}

pub spec fn failures_among(batch: Batch, start: Int, end: Int) -> Int {
  range_list(start, end).sum(i => failures_on(batch.board(i + 1)))
}

pub spec fn Score.counts(self, batch: Batch, start: Int, end: Int) -> Bool {
  @tipped_boards == tipped_among(batch, start, end)
    and @failed_boards == failed_among(batch, start, end)
    and @failures == failures_among(batch, start, end)
}

// This doesn't use `rank`, so that it would catch a slip there.
pub spec fn is_no_worse(one: Batch, other: Batch, count: Int) -> Bool {
  more_tipped = tipped_among(one, 0, count) - tipped_among(other, 0, count)
  more_failed = failed_among(one, 0, count) - failed_among(other, 0, count)
  more_failures = failures_among(one, 0, count) - failures_among(other, 0, count)
  if more_tipped != 0 {
    more_tipped < 0
  } else if more_failed != 0 {
    more_failed < 0
  } else {
    more_failures <= 0
  }
}
