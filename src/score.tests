import ./fixture { parse }
import ./samples { fixture_json }

test "a margin is zero at either end of the stroke, and negative beyond it" {
  stroke = Stroke { low: -200, high: 300 }
  expect [-207, -200, 0, 100, 300, 301].map(height => margin(height, stroke))
    == [-7, 0, 200, 200, 0, -1]
}

test "tipped boards count first, then failed boards, then failures, and margin not at all" {
  worst = Score { tipped_boards: 1, failed_boards: 1, failures: 1, margin: -1 }
  better = each(
    Score { tipped_boards: 0, failed_boards: 9, failures: 9, margin: -9 },
    Score { tipped_boards: 1, failed_boards: 0, failures: 9, margin: -9 },
    Score { tipped_boards: 1, failed_boards: 1, failures: 0, margin: -9 },
  )

  expect better.rank() < worst.rank()
  expect Score { ..worst, margin: 50 }.rank() == worst.rank()
}

test "a score matches a list of every height" (seed: u64) {
  // The second layout is nearly in a line, and tips some boards.
  supports = each("[155, 5], [155, 95], [5, 95]", "[80, 55], [155, 95]")
  batch = Batch(parse(fixture_json.replace("[155, 5], [155, 95], [5, 95]", supports)), seed)
  skipped = each(0, 4)
  boards = List.filled_by(4, i => batch.board(skipped + i + 1).readings.map(found => found.height))
  margins = boards.map(heights => {
    [heights[0] + 200, 300 - heights[0], heights[1] + 200, 300 - heights[1], 100 - heights[2].abs()]
  })

  expect score(batch, 4, skipped) == Score {
    tipped_boards: boards.count(heights => heights.any(height => height.abs() > 2750)),
    failed_boards: margins.count(board => board.any(room => room < 0)),
    failures: margins.sum(board => board.count(room => room < 0)),
    margin: margins.flat_map(board => copy board[..]).sorted()[0],
  }
}
