import ./samples { l_shape, points }

test "an L has its edges and its inside, but not its notch" {
  x = each(-1, 0, 1, 79_999, 80_000, 80_001, 160_000, 160_001)
  y = each(-1, 0, 1, 49_999, 50_000, 50_001, 100_000, 100_001)
  expected = (0 <= x <= 160_000 and 0 <= y <= 50_000) or (0 <= x <= 80_000 and 0 <= y <= 100_000)
  expect l_shape().contains(Point { x, y }) == expected
  expect Outline(l_shape().corners.reversed()).contains(Point { x, y }) == expected
}

test "slanted edges are exact, even on the largest board" (x: Coordinate, y: Coordinate) {
  far = max_length
  diamond = Outline([
    Point { x: far, y: 0 },
    Point { x: 0, y: far },
    Point { x: -far, y: 0 },
    Point { x: 0, y: -far },
  ])

  expect diamond.contains(Point { x, y }) == (x.abs() + y.abs() <= far)
  expect diamond.contains(Point { x, y: far - x.abs() })
}

test "the bounds reach the outermost corners" {
  expect Outline(points([(1, 2), (-3, 4), (5, 9)])).bounds
    == Bounds { left: -3000, right: 5000, bottom: 2000, top: 9000 }
}

test "the first corner may be repeated at the end" {
  expect Outline(points([(0, 0), (9, 0), (0, 9), (0, 0)])).contains(Point { x: 1, y: 1 })
}

test "an outline needs an area, and corners that are in order" {
  expect Outline([]) fails :no_area
  expect Outline(points([(1, 1), (1, 1), (1, 1)])) fails :no_area
  expect Outline(points([(0, 0), (0, 0), (2, 2), (5, 5)])) fails :no_area
  expect Outline(points([(0, 0), (9, 0), (0, 9), (9, 9)])) fails :crossing
}

test "a spot is measured from the middle, in diagonals" {
  bounds = Bounds { left: 10, right: 50, bottom: -30, top: 0 }
  expect bounds.spot(Point { x: 30, y: -15 }) == Spot { x: 0.0, y: 0.0 }
  expect bounds.spot(Point { x: 50, y: -30 }) == Spot { x: 0.4, y: -0.3 }
}

test "a survey has every corner, and stays out of a notch" {
  board = l_shape()
  spots = board.survey()
  expect board.corners.all(corner => spots.has(board.bounds.spot(corner)))
  expect spots.size > 1000
  expect not spots.any(spot => spot.x > 0.0 and spot.y > 0.0)
}
