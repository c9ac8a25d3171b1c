const plate = [
  Spot { x: -0.4, y: -0.3 },
  Spot { x: 0.4, y: -0.3 },
  Spot { x: 0.4, y: 0.3 },
  Spot { x: -0.4, y: 0.3 },
]

fn hill(spot: Spot) -> F64 { (4.0 * spot.x + 1.0).sin() * (3.0 * spot.y).cos() }

// On a board with warp of a millimetre, this is a tenth of a micrometre.
const tolerance = 1e-4

fn expect_fit(spots: [Spot]) {
  spline = Pins(spots, plate).fit(spot => hill(spot))
  for spot in spots { expect spline.height(spot).is_near(hill(spot), tolerance) }
}

// Generated cells often repeat, or are in a line.
test "the spline meets any pins" (cells: List<(i8, i8)>) {
  expect_fit(cells.map(((x, y)) => Spot { x: F64(x) / 370.0, y: F64(y) / 370.0 }))
}

test "the spline meets pins that are crowded together" {
  gap = each(0.0, 1e-9, 1e-7, 1e-6, 1e-5, 1e-4, 1e-3)
  crowd = List.filled_by(100, i => Spot { x: 0.2 + F64(i % 10) * gap, y: F64(i / 10) * gap })
  expect_fit(crowd + [Spot { x: -0.4, y: 0.3 }, Spot { x: -0.4, y: -0.3 }])
}

test "pins on a slope leave the plate flat between them" {
  pins = Pins([Spot { x: -0.4, y: -0.3 }, Spot { x: 0.4, y: -0.3 }, Spot { x: 0.0, y: 0.3 }], plate)
  spline = pins.fit(spot => 0.5 + spot.x - spot.y)
  expect spline.height(Spot { x: 0.1, y: 0.0 }).is_near(0.6, 1e-9)
}

test "with no pins, the plate stays at zero" {
  expect Pins([], plate).fit(spot => hill(spot)).height(Spot { x: 0.1, y: 0.2 }) == 0.0
}

test "the spline meets pins that are almost in a line" (cells: List<(i8, i8)>) {
  width = each(1e-9, 1e-6, 1e-4, 1e-3, 5e-3, 1e-2)
  expect_fit(cells.map(((along, across)) => {
    Spot { x: F64(along) / 370.0, y: F64(along) / 500.0 + width * F64(across) / 128.0 }
  }))
}

test "heights at many spots are the same as one at a time, to the last bit" (
  cells: List<(i8, i8)>,
) {
  pins = Pins(cells.map(((x, y)) => Spot { x: F64(x) / 370.0, y: F64(y) / 370.0 }), plate)
  spline = pins.fit(spot => hill(spot))
  spots = List.filled_by(37, i => Spot { x: F64(i) / 100.0, y: F64(i % 5) / 20.0 })
  expect spline.heights(pins.influence(spots)) == spots.map(spot => spline.height(spot))
}
