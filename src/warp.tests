import math { tau }
import random
import ./fixture { Allowance }
import ./free_shape { random_shape }
import ./samples { l_shape, points, rectangle }
import ./textbook { TextbookSpline }

fn warp_of(plate: Plate, amount: Allowance, seed: Int) -> Warp {
  var rng = random.new(seed)
  plate.pin(random_shape(plate.survey, amount, edit rng))
}

// Returns the warp at every second millimetre of the board.
fn measure(warp: Warp, outline: Outline) -> List<Int> {
  List
    .filled_by(81 * 51, i => Point { x: i % 81 * 2000, y: i / 81 * 2000 })
    .filter(point => outline.contains(point))
    .map(point => warp.at(point))
}

fn peak_to_valley(heights: [Int]) -> Int {
  (heights.max() else panic("no heights")) - (heights.min() else panic("no heights"))
}

fn corner_supports() -> List<Point> { points([(5, 5), (155, 5), (155, 95), (5, 95)]) }

test "the surface itself comes down to each support" (cells: List<(u8, u8)>, seed: u32) {
  supports = cells.map(((x, y)) => Point { x: Int(x) * 600, y: Int(y) * 390 })
  warp = warp_of(Plate(rectangle(), supports), 2000, seed)
  for support in supports {
    expect warp.at(support) == 0
    here = warp.unrounded(warp.bounds.spot(support))
    expect here.abs() < 0.1

    // Supports that are close to a line can lean a board so steeply that even this step rises.
    beside = Point { x: support.x + 1, y: support.y }
    rise = warp.unrounded(warp.bounds.spot(beside)) - here
    expect F64(warp.at(beside)).is_near(rise, 0.6)
  }
}

test "a board with no supports has all of the expected warp, about its own level" {
  outline = if each(true, false) { rectangle() } else { l_shape() }
  heights = measure(warp_of(Plate(outline, []), 1000, each(0..10)), outline)
  expect 995 <= peak_to_valley(heights) <= 1005
  expect (heights.sum() / heights.size).abs() < 30
}

test "warp has no steps or creases" {
  warp = warp_of(Plate(rectangle(), corner_supports() + points([(80, 50)])), 1000, each(0..20))
  heights = List.filled_by(161, x => warp.at(Point { x: x * 1000, y: 50_000 }))
  for x in 1..160 {
    expect (heights[x - 1] - 2 * heights[x] + heights[x + 1]).abs() <= 10
  }
}

test "more supports leave less warp" {
  grid = List.filled_by(20, i => Point { x: i % 5 * 40_000, y: i / 5 * 33_000 })
  seed = each(0..10)
  few = measure(warp_of(Plate(rectangle(), corner_supports()), 1000, seed), rectangle())
  many = measure(warp_of(Plate(rectangle(), grid), 1000, seed), rectangle())
  expect 2 * peak_to_valley(many) < peak_to_valley(few)
}

test "boards bow up about as often as down" {
  plate = Plate(rectangle(), corner_supports())
  middles =
    List.filled_by(200, seed => warp_of(plate, 1000, seed).at(Point { x: 80_000, y: 50_000 }))
  expect 70 <= middles.count(height => height > 0) <= 130
}

test "a board with no warp is flat" {
  expect measure(warp_of(Plate(rectangle(), corner_supports()), 0, 1), rectangle())
    .all(height => height == 0)
}

test "the smallest and the thinnest boards still get a sensible warp" {
  far = each(1, 1_000_000_000)
  corners = [Point { x: 0, y: 0 }, Point { x: far, y: far }, Point { x: 0, y: 1 }]
  warp = warp_of(Plate(Outline(corners), corners[..each(0..=3)]), 1000, each(0..5))
  expect warp.at(Point { x: far / 2, y: far / 2 }).abs() <= 2000
}

test "a sliver that's too thin for a float to measure still gets a sensible warp" {
  far = 1_000_000_000
  corners = [Point { x: 0, y: 0 }, Point { x: far, y: far - 1 }, Point { x: far - 1, y: far - 2 }]
  warp = warp_of(Plate(Outline(corners), []), 1000, each(0..5))
  for corner in corners { expect warp.at(corner).abs() <= 1000 }
}

// The slopes of the plane that fits best are zero just when the heights don't lean either way.
test "warp is measured from the plane that fits best, however narrow the board is" {
  narrow = Outline(points([(0, 0), (600, 0), (600, 3), (0, 3)]))
  outline = each(rectangle(), l_shape(), narrow)
  plate = Plate(outline, [])
  warp = warp_of(plate, 1000, each(0..10))
  corner = outline.bounds.spot(Point { x: outline.bounds.right, y: outline.bounds.top })
  var total = 0.0, x_lean = 0.0, y_lean = 0.0
  whole = plate.survey.patches.sum(patch => patch.area)
  for patch in plate.survey.patches {
    spot = patch.spot
    share = warp.unrounded(spot) * patch.area / whole
    total += share
    x_lean += share * spot.x / corner.x
    y_lean += share * spot.y / corner.y
  }

  expect [total, x_lean, y_lean].all(micrometres => micrometres.abs() < 0.01)
}

// A peak may fall between the spots where the warp is measured, so this allows 5 µm in 1000.
fn expect_same_board(one: Outline, other: Outline, seed: Int) {
  first = warp_of(Plate(one, []), 1000, seed)
  second = warp_of(Plate(other, []), 1000, seed)
  for point in lattice(one.bounds) { expect (first.at(point) - second.at(point)).abs() <= 5 }
}

// The rectangle, with its top right corner rounded to 3 mm.
fn rounded_rectangle(segments: Int) -> Outline {
  arc = List.filled_by(segments + 1, i => {
    angle = tau / 4.0 * F64(i) / F64(segments)
    Point {
      x: 157_000 + (3000.0 * angle.cos()).round().to_int_clamped(0, 3000),
      y: 97_000 + (3000.0 * angle.sin()).round().to_int_clamped(0, 3000),
    }
  })

  Outline(points([(0, 100), (0, 0), (160, 0)]) + arc)
}

// A board of four 40 mm columns with sloping tops. `tops` sets its depth at each of their sides.
data Skyline { tops: [u8; 5], extra_corners: List<u16>, slit: u8, is_clockwise: Bool }

fn Skyline.depth(self, side: Int) -> Int { 1000 + 400 * Int(@tops[side]) }

// The extra corners are on the bottom edge, and the slit has no width, so neither changes the
// board.
fn Skyline.corners(self) -> List<Point> {
  origin = Point { x: 0, y: 0 }
  slit = [origin, Point { x: 600 * Int(@slit), y: 500 }, origin]
  bottom = (@extra_corners.map(x => Int(x)).sorted() + [160_000]).map(x => Point { x, y: 0 })
  top = List.filled_by(5, side => Point { x: 40_000 * side, y: @depth(side) }).reversed()
  corners = slit + bottom + top
  if @is_clockwise { corners.reversed() } else { corners }
}

// This cuts the board into cells of its own, and takes nothing from the outline's survey.
test "the plane that warp is measured from fits the whole area of any board" (
  skyline: Skyline,
  seed: u32,
) {
  is_upright = each(false, true)
  outline = Outline(skyline.corners().map(corner => {
    if is_upright { Point { x: corner.y, y: corner.x } } else { corner }
  }))

  warp = warp_of(Plate(outline, []), 1000, seed)
  deepest = if is_upright { outline.bounds.width() } else { outline.bounds.height() }
  var whole = 0, total = 0.0, x_lean = 0.0, y_lean = 0.0
  for x in 500..160_000 by 1000 {
    (side, beyond) = (x / 40_000, x % 40_000)
    depth = (skyline.depth(side) * (40_000 - beyond) + skyline.depth(side + 1) * beyond) / 40_000
    for row in 0..40 {
      y = depth * (2 * row + 1) / 80
      volume =
        F64(depth) * warp.free_at(if is_upright { Point { x: y, y: x } } else { Point { x, y } })
      whole += depth
      total += volume
      x_lean += volume * F64(x) / 160_000.0
      y_lean += volume * F64(y) / F64(deepest)
    }
  }

  for moment in [total, x_lean, y_lean] { expect (moment / F64(whole)).abs() < 0.5 }
}

test "a board is the same however finely a rounded corner is drawn" {
  expect_same_board(rounded_rectangle(8), rounded_rectangle(90), each(0..10))
}

test "a board is the same whichever slit leads to its hole" {
  outside = rectangle().corners
  from_below = points([(0, 0), (70, 40), (70, 60), (90, 60), (90, 40), (70, 40)])
  from_above = points([(160, 100), (90, 60), (90, 40), (70, 40), (70, 60), (90, 60)])
  expect_same_board(
    Outline(from_below + outside),
    Outline(outside[..2] + from_above + outside[2..]),
    each(0..10),
  )
}

fn strip(width: Int, height: Int) -> Outline {
  Outline(points([(0, 0), (width, 0), (width, height), (0, height)]))
}

// 25 points, from edge to edge.
fn lattice(bounds: Bounds) -> List<Point> {
  List.filled_by(25, i => {
    Point { x: bounds.width() * (i % 5) / 4, y: bounds.height() * (i / 5) / 4 }
  })
}

fn Warp.free_at(self, point: Point) -> F64 { @free.height(@bounds.spot(point)) }

// How far the supports have moved the board at this point.
fn Warp.moved_at(self, point: Point) -> F64 { F64(@at(point)) - @free_at(point) }

// Twice the triangle's area, which is negative if its corners go clockwise.
fn area(a: Point, b: Point, c: Point) -> F64 {
  F64((b.x - a.x) * (c.y - a.y) - (b.y - a.y) * (c.x - a.x))
}

// Rounding to whole micrometres accounts for half of this.
const micrometre = 1.0

test "three supports that aren't in a line don't bend a board at all" {
  (outline, supports) = each(
    (strip(300, 20), points([(5, 3), (295, 3), (150, 17)])),
    (strip(3, 600), points([(0, 10), (3, 200), (1, 590)])),
    (rectangle(), points([(5, 5), (155, 5), (80, 95)])),
    (rectangle(), points([(5, 50), (155, 50), (80, 51)])),
    (rectangle(), points([(150, 90), (151, 90), (150, 91)])),
  )

  warp = warp_of(Plate(outline, supports), 1000, each(0..50))
  [a, b, c] = supports else panic("there are three")
  for point in lattice(outline.bounds) {
    plane = (
      area(point, b, c) * warp.free_at(a) + area(a, point, c) * warp.free_at(b)
        + area(a, b, point) * warp.free_at(c)
    ) / area(a, b, c)
    expect warp.moved_at(point).is_near(-plane, micrometre)
  }
}

test "a board bends as the textbook's thin plate does" (cells: List<(u8, u8)>, seed: u32) {
  outline = each(rectangle(), strip(300, 20), strip(5, 400))
  bounds = outline.bounds

  // The textbook can't take supports that are all in a line, or two in one place.
  supports = Set.of([(1, 3), (19, 3), (10, 17)] + cells.map(((x, y)) => (Int(x) % 21, Int(y) % 21)))
    .map(((x, y)) => Point { x: bounds.width() * x / 20, y: bounds.height() * y / 20 })
  warp = warp_of(Plate(outline, supports), 1000, seed)
  textbook = TextbookSpline(supports, supports.map(support => warp.free_at(support)))
  for point in lattice(bounds) {
    expect warp.moved_at(point).is_near(-textbook.height(point), micrometre)
  }
}

test "one support only raises or lowers a board" (seed: u32) {
  support = Point { x: 150_000, y: 20_000 }
  warp = warp_of(Plate(rectangle(), List.filled(each(1, 3), support)), 1000, seed)
  for point in lattice(rectangle().bounds) {
    expect warp.moved_at(point).is_near(-warp.free_at(support), micrometre)
  }
}

test "two supports lean a board along their line, and not across it" (seed: u32) {
  right = Point { x: each(21_000, 160_000), y: 90_000 }
  left = Point { x: 20_000, y: 90_000 }
  warp = warp_of(Plate(rectangle(), [left, right]), 1000, seed)
  slope = (warp.free_at(right) - warp.free_at(left)) / F64(right.x - left.x)
  for point in lattice(rectangle().bounds) {
    lean = warp.free_at(left) + slope * F64(point.x - left.x)
    expect warp.moved_at(point).is_near(-lean, micrometre)
  }
}

// To meet such a support by leaning alone, a board would have to stand almost on its edge. It does
// lean a little, since that's easier than bending, but by less than a tenth of its warp.
test "a support that misses a line by a rounding error doesn't tip the board" {
  ends = points([(0, 0), (160, 100)])
  seed = each(0..20)
  exact = warp_of(Plate(rectangle(), ends + [Point { x: 53_336, y: 33_335 }]), 1000, seed)
  rounded = Point { x: 53_336, y: 33_335 + each(1, -35) }
  near = warp_of(Plate(rectangle(), ends + [rounded]), 1000, seed)
  for point in lattice(rectangle().bounds) { expect (near.at(point) - exact.at(point)).abs() < 100 }
}

test "three supports that are a tenth of a millimetre out of line don't tip the board" {
  supports = [
    Point { x: 121_200, y: 39_000 },
    Point { x: 105_000, y: 7800 },
    Point { x: 111_600, y: 20_280 },
  ]
  warp = warp_of(Plate(rectangle(), supports), 2000, each(0..20))
  for support in supports {
    expect warp.at(Point { x: support.x + 1, y: support.y }) == 0
  }

  for point in lattice(rectangle().bounds) { expect warp.at(point).abs() < 10 * 2000 }
}

test "no support near a line throws a board out by more than a hundred times its warp" {
  middle = Point { x: 80_000, y: 50_000 + each(0, 1, 10, 100, 499, 501, 1000, 10_000) }
  warp = warp_of(Plate(rectangle(), points([(0, 50), (160, 50)]) + [middle]), 1000, each(0..20))
  for point in lattice(rectangle().bounds) { expect warp.at(point).abs() <= 100 * 1000 }
}
