const board = Bounds { left: -20_000, right: 140_000, bottom: 5000, top: 105_000 }

test "opposite corners move in opposite ways, and the middle stays" (tilt: Tilt) {
  expect tilt.at(board, Point { x: 140_000, y: 105_000 }) == tilt.top_right
  expect tilt.at(board, Point { x: -20_000, y: 5000 }) == -tilt.top_right
  expect tilt.at(board, Point { x: 140_000, y: 5000 }) == tilt.bottom_right
  expect tilt.at(board, Point { x: -20_000, y: 105_000 }) == -tilt.bottom_right
  expect tilt.at(board, Point { x: 60_000, y: 55_000 }) == 0
}

test "the whole height is within a micrometre of the unrounded one" (tilt: Tilt, x: u16, y: u16) {
  point = Point { x: 2 * Int(x), y: 5000 + Int(y) }
  expect F64(tilt.at(board, point)).is_near(tilt.unrounded(board, board.spot(point)), 1.001)
}

test "the largest tilt of the largest board doesn't overflow" {
  far = 1_000_000_000
  largest = Bounds { left: -far, right: far, bottom: -far, top: far }
  expect Tilt { top_right: far, bottom_right: -far }.at(largest, Point { x: far, y: far }) == far
}

test "every tilt within the tolerance comes up" {
  var rng = random.new(1), seen = Set<Tilt>()
  for _ in 0..500 { seen.add(random_tilt(2, edit rng)) }
  expect seen.size == 25
}
