import ./fixture { parse }
import ./samples { fixture_json }

test "a position is in exact millimetres, without trailing zeros" {
  expect position(Point { x: 100_000, y: 0 }) == "[100, 0]"
  expect position(Point { x: -500, y: 12_340 }) == "[-0.5, 12.34]"
  expect position(Point { x: 1, y: -1_000_000_000 }) == "[0.001, -1000000]"
}

test "a fixture file reads a position back exactly" (x: Coordinate, y: Coordinate) {
  source = fixture_json
    .replace(
      "[0, 0], [160, 0], [160, 100], [0, 100]",
      "[-1e6, -1e6], [1e6, -1e6], [1e6, 1e6], [-1e6, 1e6]",
    )
    .replace("[5, 95]", position(Point { x, y }))
  expect parse(source).supports[3] == Point { x, y }
}
