import ./fixture { parse }
import ./samples { Layout, box, fixture_json, probes_at }

fn Board.heights(self) -> List<Int> { @readings.map(reading => reading.height) }

fn heights(source: Str, seed: u64, number: Int) -> List<Int> {
  Batch(parse(source), seed).board(number).heights()
}

test "a board follows from its seed and its number" {
  expect heights(fixture_json, 7, 3) == heights(fixture_json, 7, 3)
  expect heights(fixture_json, 7, 3) != heights(fixture_json, 7, 4)
  expect heights(fixture_json, 7, 3) != heights(fixture_json, 8, 3)
}

test "flat, level boards are at height zero" {
  flat =
    fixture_json.replace(`"warp_um": 900`, `"warp_um": 0`).replace(`"tilt_um": 50`, `"tilt_um": 0`)
  expect heights(flat, 1, each(1..5)) == [0, 0, 0]
}

test "moving a support leaves the same board in the fixture" {
  moved = fixture_json.replace("[155, 95]", "[155, 94.9]")
  number = each(1..5)
  expect (heights(moved, 1, number)[1] - heights(fixture_json, 1, number)[1]).abs() <= 3
}

test "a probe's own stroke is the one that counts" {
  probes = parse(fixture_json).probes
  expect Reading(probes[1], 150).contact == :touching
  expect Reading(probes[2], 150).contact == :lost
  expect Reading(probes[2], 150).overrun() == 50
  expect Reading(probes[2], -130).overrun() == 30
}

test "the surface that's drawn is the one that the probes read" (seed: u64) {
  batch = Batch(parse(fixture_json), seed)
  board = batch.board(1)
  (lowest, highest) = batch.height_range(board)
  for reading in board.readings {
    spot = batch.fixture.outline.bounds.spot(reading.probe.at)
    expect batch.unrounded_height(board, spot).is_near(F64(reading.height), 1.5)
    expect lowest <= reading.height <= highest
  }
}

test "a board that nothing holds has all of the fixture's warp" (seed: u64) {
  (width, height) = each((160.0, 100.0), (300.0, 20.0), (5.0, 300.0))
  warp = each(750, 40_000)
  batch = Batch(Layout { outline: box(width, height), warp }.with_probe_grid(40).fixture(), seed)
  heights = batch.board(1).heights().sorted()

  // A peak on an edge may fall between the spots where the warp was measured.
  expect (heights[heights.size - 1] - heights[0] - warp).abs() <= 1 + warp / 200
}

test "a fixture's boards have each tilt within its tolerance about equally often" {
  corners = probes_at([(160, 100), (160, 0)])
  batch = Batch(Layout { probes: corners, warp: 0, tilt: 2 }.fixture(), 1)
  var counts = Map<List<Int>, Int>()
  for number in 1..=2500 { counts.increment(batch.board(number).heights()) }

  // Each count is 100 on average, with a standard deviation of 10.
  for top in -2..=2 {
    for bottom in -2..=2 { expect 65 <= (counts.get([top, bottom]) else 0) <= 135 }
  }
}

test "layouts with other supports and probes get the same boards" (seed: u64, count: u8) {
  bare = Layout { tilt: 100 }
  supports = List.filled_by(Int(count) % 9 + 1, i => (F64(i * 19), F64(i * i)))
  held = Layout { ..bare, supports }.with_probe_grid(2)
  number = each(1, 2)
  one = Batch(bare.fixture(), seed).board(number)
  other = Batch(held.fixture(), seed).board(number)
  expect (one.warp.free, one.tilt) == (other.warp.free, other.tilt)
}

// These were recorded from the program. If they change, nobody can run an old result again.
test "known seeds give known heights" {
  expect heights(fixture_json, 1, 1) == [-2, 234, 292]
  expect heights(fixture_json, 1, 2) == [43, -420, -306]
  expect heights(fixture_json, 7, 3) == [-42, 277, 178]
  expect heights(fixture_json, u64.max_value(), 10_000) == [29, -162, -444]
}

// In tenths of a millimetre, from the board's middle line.
type Miss = Int where -5 <= it <= 5

// With two supports at each end, there's a choice of lines for them all to be in. With a kilometre
// of warp, even the order of a sum can show.
test "listing the supports in another order changes no height, beyond rounding" (
  misses: [Miss; 5],
  seed: u64,
) {
  columns = [5.0, 5.0, 80.0, 155.0, 155.0]
  supports = List.filled_by(5, i => (columns[i], 50.0 + F64(misses[i]) / 10.0))
  layout = Layout { supports, warp: each(750, 1_000_000_000) }.with_probe_grid(2)
  expected = Batch(layout.fixture(), seed).board(1).heights()
  for first in 0..supports.size {
    turned = Layout { ..layout, supports: (supports[first..] + supports[..first]).reversed() }
    for i, height in Batch(turned.fixture(), seed).board(1).heights() {
      expect (height - expected[i]).abs() <= 1
    }
  }
}
