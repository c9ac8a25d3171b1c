import ./fixture { parse }
import ./samples { fixture_json }

fn heights(source: Str, seed: u64, number: Int) -> List<Int> {
  Batch(parse(source), seed).board(number).readings.map(reading => reading.height)
}

test "a board follows from its seed and its number" {
  expect heights(fixture_json, 7, 3) == heights(fixture_json, 7, 3)
  expect heights(fixture_json, 7, 3) != heights(fixture_json, 7, 4)
  expect heights(fixture_json, 7, 3) != heights(fixture_json, 8, 3)
}

test "flat, level boards are at height zero" {
  flat =
    fixture_json.replace(`"warp_um": 900`, `"warp_um": 0`).replace(`"tilt_um": 50`, `"tilt_um": 0`)
  expect heights(flat, 1, each(1..5)) == [0, 0, 0]
}

test "moving a support leaves the same board in the fixture" {
  moved = fixture_json.replace("[155, 95]", "[155, 94.9]")
  number = each(1..5)
  expect (heights(moved, 1, number)[1] - heights(fixture_json, 1, number)[1]).abs() <= 3
}

test "a probe's own stroke is the one that counts" {
  probes = parse(fixture_json).probes
  expect Reading(probes[1], 150).contact == :touching
  expect Reading(probes[2], 150).contact == :lost
  expect Reading(probes[2], 150).overrun() == 50
  expect Reading(probes[2], -130).overrun() == 30
}

test "the surface that's drawn is the one that the probes read" (seed: u64) {
  batch = Batch(parse(fixture_json), seed)
  board = batch.board(1)
  (lowest, highest) = batch.height_range(board)
  for reading in board.readings {
    spot = batch.fixture.outline.bounds.spot(reading.probe.at)
    expect batch.unrounded_height(board, spot).is_near(F64(reading.height), 1.5)
    expect lowest <= reading.height <= highest
  }
}
