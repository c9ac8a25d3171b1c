import ./samples { l_shape, points, rectangle }

fn warp_of(plate: Plate, amount: Allowance, seed: Int) -> Warp {
  var rng = random.new(seed)
  plate.pin(random_shape(plate.survey, amount, edit rng))
}

// Returns the warp at every second millimetre of the board.
fn measure(warp: Warp, outline: Outline) -> List<Int> {
  List
    .filled_by(81 * 51, i => Point { x: i % 81 * 2000, y: i / 81 * 2000 })
    .filter(point => outline.contains(point))
    .map(point => warp.at(point))
}

fn peak_to_valley(heights: [Int]) -> Int {
  (heights.max() else panic("no heights")) - (heights.min() else panic("no heights"))
}

fn corner_supports() -> List<Point> { points([(5, 5), (155, 5), (155, 95), (5, 95)]) }

test "the surface itself comes down to each support" (cells: List<(u8, u8)>, seed: u32) {
  supports = cells.map(((x, y)) => Point { x: Int(x) * 600, y: Int(y) * 390 })
  warp = warp_of(Plate(rectangle(), supports), 2000, seed)
  for support in supports {
    expect warp.at(support) == 0
    expect warp.at(Point { x: support.x + 1, y: support.y }) == 0
  }
}

test "a board with no supports has all of the expected warp, about its own level" {
  outline = if each(true, false) { rectangle() } else { l_shape() }
  heights = measure(warp_of(Plate(outline, []), 1000, each(0..10)), outline)
  expect 995 <= peak_to_valley(heights) <= 1005
  expect (heights.sum() / heights.size).abs() < 30
}

test "warp has no steps or creases" {
  warp = warp_of(Plate(rectangle(), corner_supports() + points([(80, 50)])), 1000, each(0..20))
  heights = List.filled_by(161, x => warp.at(Point { x: x * 1000, y: 50_000 }))
  for x in 1..160 {
    expect (heights[x - 1] - 2 * heights[x] + heights[x + 1]).abs() <= 10
  }
}

test "more supports leave less warp" {
  grid = List.filled_by(20, i => Point { x: i % 5 * 40_000, y: i / 5 * 33_000 })
  seed = each(0..10)
  few = measure(warp_of(Plate(rectangle(), corner_supports()), 1000, seed), rectangle())
  many = measure(warp_of(Plate(rectangle(), grid), 1000, seed), rectangle())
  expect 2 * peak_to_valley(many) < peak_to_valley(few)
}

test "boards bow up about as often as down" {
  plate = Plate(rectangle(), corner_supports())
  middles =
    List.filled_by(200, seed => warp_of(plate, 1000, seed).at(Point { x: 80_000, y: 50_000 }))
  expect 70 <= middles.count(height => height > 0) <= 130
}

test "a board with no warp is flat" {
  expect measure(warp_of(Plate(rectangle(), corner_supports()), 0, 1), rectangle())
    .all(height => height == 0)
}

test "the smallest and the thinnest boards still get a sensible warp" {
  far = each(1, 1_000_000_000)
  corners = [Point { x: 0, y: 0 }, Point { x: far, y: far }, Point { x: 0, y: 1 }]
  warp = warp_of(Plate(Outline(corners), corners[..each(0..=3)]), 1000, each(0..5))
  expect warp.at(Point { x: far / 2, y: far / 2 }).abs() <= 2000
}

// The slopes of the plane that fits best are zero just when the heights don't lean either way.
test "warp is measured from the plane that fits best, however narrow the board is" {
  narrow = Outline(points([(0, 0), (600, 0), (600, 3), (0, 3)]))
  outline = each(rectangle(), l_shape(), narrow)
  plate = Plate(outline, [])
  warp = warp_of(plate, 1000, each(0..10))
  corner = outline.bounds.spot(Point { x: outline.bounds.right, y: outline.bounds.top })
  var total = 0.0, x_lean = 0.0, y_lean = 0.0
  for spot in plate.survey {
    share = warp.unrounded(spot) / F64(plate.survey.size)
    total += share
    x_lean += share * spot.x / corner.x
    y_lean += share * spot.y / corner.y
  }

  expect [total, x_lean, y_lean].all(micrometres => micrometres.abs() < 0.01)
}
