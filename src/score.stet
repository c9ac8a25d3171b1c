// How well a layout of supports holds some boards.
import ./board { Batch }
import ./contact { Stroke }
import ./summary { Summary }

// `margin` is the least margin of any probe on any of the boards.
pub data Score { tipped_boards: Int, failed_boards: Int, failures: Int, margin: Int }

// The better layout has the lower rank. Margin plays no part in it.
pub fn Score.rank(self) -> (Int, Int, Int) { (@tipped_boards, @failed_boards, @failures) }

pub fn Score.is_flawless(self) -> Bool { @tipped_boards == 0 and @failed_boards == 0 }

// How far the height is inside the stroke's nearer end. It's negative outside.
pub fn margin(height: Int, stroke: Stroke) -> Int { min(height - stroke.low, stroke.high - height) }

// Scores `count` boards, after the first `skipped`, by the same summary as a report has.
pub fn score(batch: Batch, count: Int, skipped: Int = 0) -> Score {
  require count >= 1, not batch.fixture.probes.is_empty()

  var summary = Summary(batch.fixture)
  for done in 0..count { summary.add(batch.board(skipped + done + 1)) }

  margins = summary.tallies.map(tally => {
    min(margin(tally.lowest, tally.probe.stroke), margin(tally.highest, tally.probe.stroke))
  })

  Score {
    tipped_boards: summary.tipping.tipped_boards,
    failed_boards: summary.failed_boards,
    failures: summary.failures,
    margin: margins.min() else panic("there are boards and probes"),
  }
}
