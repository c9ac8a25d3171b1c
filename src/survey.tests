import ./samples { l_shape }

test "a survey has every corner, and stays out of a notch" {
  board = l_shape()
  spots = Survey(board).spots
  expect board.corners.all(corner => spots.has(board.bounds.spot(corner)))
  expect spots.size > 1000
  expect not spots.any(spot => spot.x > 0.0 and spot.y > 0.0)
}

test "a survey's patches add up to the board's area" {
  expect Survey(l_shape()).patches.sum(patch => patch.area).is_near(12e9, 1.0)
}
