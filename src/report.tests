import ./board { Batch }
import ./fixture { parse }
import ./outline { Coordinate }
import ./samples { Layout, fixture_json }

test "a position is in exact millimetres, without trailing zeros" {
  expect position(Point { x: 100_000, y: 0 }) == "[100, 0]"
  expect position(Point { x: -500, y: 12_340 }) == "[-0.5, 12.34]"
  expect position(Point { x: 1, y: -1_000_000_000 }) == "[0.001, -1000000]"
}

test "a fixture file reads a position back exactly" (x: Coordinate, y: Coordinate) {
  source = fixture_json
    .replace(
      "[0, 0], [160, 0], [160, 100], [0, 100]",
      "[-1e6, -1e6], [1e6, -1e6], [1e6, 1e6], [-1e6, 1e6]",
    )
    .replace("[5, 95]", position(Point { x, y }))
  expect parse(source).supports[3] == Point { x, y }
}

test "the warning writes a large total as a board's first line does" {
  supports = [(5.0, 50.0), (80.0, 55.0), (155.0, 50.0)]
  batch = Batch(Layout { supports, probes: [(40.0, 10.0)], warp: 750, tilt: 100 }.fixture(), 1)
  (level, tipped) = (batch.board(3), batch.board(4))
  var summary = Summary(batch.fixture)
  for i in 0..1000 {
    summary.add(if i < 50 { level } else { tipped })
  }

  expect warning(summary).contains(" tip 950 of 1,000 boards, ")
}
