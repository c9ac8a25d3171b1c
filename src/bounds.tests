test "a spot is measured from the middle, in diagonals" {
  bounds = Bounds { left: 10, right: 50, bottom: -30, top: 0 }
  expect bounds.spot(Point { x: 30, y: -15 }) == Spot { x: 0.0, y: 0.0 }
  expect bounds.spot(Point { x: 50, y: -30 }) == Spot { x: 0.4, y: -0.3 }
}
