import ./board { Batch }
import ./fixture { parse }
import ./samples { fixture_json }

test "each probe's tally matches its heights" (seed: u64) {
  batch = Batch(parse(fixture_json), seed)
  boards = List.filled_by(8, i => batch.board(i + 1))
  var summary = Summary(batch.fixture)
  for board in boards { summary.add(board) }

  expect summary.failures == summary.tallies.sum(tally => tally.failures())
  for i, probe in batch.fixture.probes {
    heights = boards.map(board => board.readings[i].height).sorted()
    expect summary.tallies[i] == Tally {
      probe,
      lowest: heights[0],
      highest: heights[7],
      bottomed_out: heights.count(height => height < probe.stroke.low),
      lost: heights.count(height => height > probe.stroke.high),
    }
  }
}
