import ./board { Batch }
import ./samples { Layout }

test "the warning writes a large total as a board's first line does" {
  supports = [(5.0, 50.0), (80.0, 55.0), (155.0, 50.0)]
  batch = Batch(Layout { supports, probes: [(40.0, 10.0)], warp: 750, tilt: 100 }.fixture(), 1)
  (level, tipped) = (batch.board(3), batch.board(4))
  var summary = Summary(batch.fixture)
  for i in 0..1000 {
    summary.add(if i < 50 { level } else { tipped })
  }

  expect warning(summary).contains(" tip 950 of 1,000 boards, ")
}
