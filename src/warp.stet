// Pins a board. The fixture pulls its free shape onto the supports, bending it as little as it can.
part gauge

import ./bounds { Bounds, Spot }
import ./free_shape { FreeShape }
import ./outline { Outline }
import ./point { Point }
import ./spline { Influence, Pins, Spline }
import ./survey { Survey }

// What every board in one fixture has in common, worked out once.
pub type Plate {
  bounds: Bounds,
  pub readonly supports: List<Point>,
  pub readonly survey: Survey,
  pins: Pins,
}

pub fn Plate.new(outline: Outline, supports: [Point]) -> Plate {
  claim result.supports == supports
  claim identical(result.survey, Survey(outline))

  plate_on(copy supports, outline.bounds, Survey(outline))
}

// This is quicker than making a new plate, since it keeps the survey.
pub fn Plate.with_support(self, added: Point) -> Plate {
  plate_on(@supports + [added], @bounds, @survey)
}

fn plate_on(take supports: List<Point>, bounds: Bounds, take survey: Survey) -> Plate {
  pins = Pins(by_position(supports).map(support => bounds.spot(support)), survey.spots)
  Plate { bounds, supports, survey, pins }
}

// The pins' order settles which line they're in, and how the sums round. So they go in order of
// position, and not as the supports were listed.
fn by_position(supports: [Point]) -> List<Point> { supports.sorted_by(at => (at.x, at.y)) }

// Whether two plates pull any board into the same shape.
pub spec fn Plate.holds_like(self, other: Plate) -> Bool {
  @bounds == other.bounds and identical(@pins, other.pins)
}

pub proof fn order_changes_no_pins(outline: Outline, one: List<Point>, other: List<Point>) {
  require is_permutation(one, other)

  claim if Plate(outline, one) returns first and Plate(outline, other) returns second {
    first.holds_like(second)
  }

  // No two places tie, so there's only one order by position.
  permutation_sorted(by_position(one), by_position(other), (a, b) => (a.x, a.y) < (b.x, b.y))
}

// The warp of one board, once it's pinned.
pub type Warp {
  bounds: Bounds,
  pub readonly supports: List<Point>,
  pub readonly free: FreeShape,
  pull: Spline,
}

pub fn Plate.pin(self, free: FreeShape) -> Warp {
  claim result.supports == @supports
  claim identical(result.free, free)

  Warp { bounds: @bounds, supports: @supports, free, pull: @pins.fit(spot => free.height(spot)) }
}

// In whole micrometres.
pub fn Warp.at(self, point: Point) -> Int {
  claim if @supports.has(point) { result == 0 }

  // The spline only cancels the noise to within its rounding errors.
  if @supports.has(point) { return 0 }
  rounded(@unrounded(@bounds.spot(point)))
}

fn rounded(warp: F64) -> Int { warp.round().to_int() else panic("warp is finite") }

pub fn Warp.unrounded(self, spot: Spot) -> F64 { @free.height(spot) - @pull.height(spot) }
