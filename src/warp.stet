// Random warp. A board arrives bent by smooth noise, and the fixture then pulls it onto its
// supports, bending it as little as it can.
import math { tau }
import random
import extra/perlin
import ./bounds { Bounds, Spot }
import ./fixture { Allowance }
import ./outline { Outline }
import ./plane { Plane, best_fit }
import ./point { Point }
import ./spline { Influence, Pins, Spline }
import ./survey { Survey }

// What every board in one fixture has in common, worked out once.
pub type Plate {
  bounds: Bounds,
  pub readonly supports: List<Point>,
  pub readonly survey: Survey,
  pins: Pins,
}

pub fn Plate.new(outline: Outline, supports: [Point]) -> Plate {
  claim result.supports == supports
  claim identical(result.survey, Survey(outline))

  survey = Survey(outline)
  pins = pins_at(by_position(supports), outline.bounds, survey)
  Plate { bounds: outline.bounds, supports: copy supports, survey, pins }
}

fn pins_at(supports: [Point], bounds: Bounds, survey: Survey) -> Pins {
  Pins(supports.map(support => bounds.spot(support)), survey.spots)
}

// The pins' order settles which line they're in, and how the sums round. So they go in order of
// position, and not as the supports were listed.
fn by_position(supports: [Point]) -> List<Point> { supports.sorted_by(at => (at.x, at.y)) }

// This is quicker than making a new plate, since it keeps the survey.
pub fn Plate.with_support(self, added: Point) -> Plate {
  supports = @supports + [added]
  pins = pins_at(by_position(supports), @bounds, @survey)
  Plate { bounds: @bounds, supports, survey: @survey, pins }
}

// The warp of one board, once it's pinned.
pub type Warp {
  bounds: Bounds,
  pub readonly supports: List<Point>,
  pub readonly free: FreeShape,
  pull: Spline,
}

pub fn Plate.pin(self, free: FreeShape) -> Warp {
  claim result.supports == @supports
  claim identical(result.free, free)

  Warp { bounds: @bounds, supports: @supports, free, pull: @pins.fit(spot => free.height(spot)) }
}

// In whole micrometres.
pub fn Warp.at(self, point: Point) -> Int {
  claim if @supports.has(point) { result == 0 }

  // The spline only cancels the noise to within its rounding errors.
  if @supports.has(point) { return 0 }
  rounded(@unrounded(@bounds.spot(point)))
}

// Whether two plates pull any board into the same shape.
pub spec fn Plate.holds_like(self, other: Plate) -> Bool {
  @bounds == other.bounds and identical(@pins, other.pins)
}

pub proof fn order_changes_no_pins(outline: Outline, one: List<Point>, other: List<Point>) {
  require is_permutation(one, other)

  claim if Plate(outline, one) returns first and Plate(outline, other) returns second {
    first.holds_like(second)
  }

  // No two places tie, so there's only one order by position.
  permutation_sorted(by_position(one), by_position(other), (a, b) => (a.x, a.y) < (b.x, b.y))
}

fn rounded(warp: F64) -> Int { warp.round().to_int() else panic("warp is finite") }

pub fn Warp.unrounded(self, spot: Spot) -> F64 { @free.height(spot) - @pull.height(spot) }

// Measures many boards on one plate, at the same points.
pub type Gauge { is_support: List<Bool>, influence: Influence }

pub fn Plate.gauge(self, points: [Point]) -> Gauge {
  Gauge {
    is_support: points.map(point => @supports.has(point)),
    influence: @pins.influence(points.map(point => @bounds.spot(point))),
  }
}

// The board's heights before it's pinned, which are the same on any supports.
pub fn Warp.free_heights(self, points: [Point]) -> List<F64> {
  points.map(point => @free.height(@bounds.spot(point)))
}

// Returns exactly what `at` does for each of the gauge's points, given their free heights.
pub fn Warp.at_each(self, gauge: Gauge, free_heights: [F64]) -> List<Int> {
  pulls = @pull.heights(gauge.influence)
  List.filled_by(pulls.size, i => if gauge.is_support[i] {
    0
  } else {
    rounded(free_heights[i] - pulls[i])
  })
}

// The noise's grid, in board diagonals. Real boards mostly bow and twist, and a patch that's
// smaller than one wave does too.
const wave_spacing = 2.2
const ripple_strength = 0.1

// A patch of noise. It's shifted and turned at random, so the noise's grid favors no part of the
// board.
data Waves { noise: perlin.Noise, origin: Spot, cos: F64, sin: F64 }

fn random_waves(edit rng: random.Rng) -> Waves {
  noise = perlin.Noise {
    grid_spacing: wave_spacing,
    seed: rng.next(),
    octaves: 2,
    gain: ripple_strength,
  }

  origin = Spot { x: 1000.0 * rng.float(), y: 1000.0 * rng.float() }
  angle = tau * rng.float()
  Waves { noise, origin, cos: angle.cos(), sin: angle.sin() }
}

fn Waves.height(self, spot: Spot) -> F64 {
  @noise.sample(
    @origin.x + @cos * spot.x - @sin * spot.y,
    @origin.y + @sin * spot.x + @cos * spot.y,
  )
}

// A board as it arrives. The waves are levelled, since a slope isn't warp, and then scaled.
pub type FreeShape { waves: Waves, level: Plane, scale: F64 }

// `amount` is the shape's warp, from the lowest spot of the survey to the highest.
pub fn random_shape(survey: Survey, amount: Allowance, edit rng: random.Rng) -> FreeShape {
  waves = random_waves(edit rng)
  level = best_fit(survey.patches, spot => waves.height(spot))
  var lowest = F64.infinity(), highest = -F64.infinity()
  for spot in survey.spots {
    levelled = waves.height(spot) - level.height(spot)
    lowest = min(lowest, levelled)
    highest = max(highest, levelled)
  }

  FreeShape { waves, level, scale: F64(amount) / (highest - lowest) }
}

fn FreeShape.height(self, spot: Spot) -> F64 {
  @scale * (@waves.height(spot) - @level.height(spot))
}
