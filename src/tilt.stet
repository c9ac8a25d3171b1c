// The lean of a whole board, with its supports, about the middle of its bounds.
import random
import ./bounds { Bounds, Spot }
import ./fixture { Allowance }
import ./point { Coordinate, Point }

// How far two corners of the bounds rise, in micrometres. The corners opposite them sink as far.
pub data Tilt { top_right: Coordinate, bottom_right: Coordinate }

// The most that any corner moves.
pub fn Tilt.size(self) -> Int { max(@top_right.abs(), @bottom_right.abs()) }

// Every tilt within the tolerance is equally likely.
pub fn random_tilt(tolerance: Allowance, edit rng: random.Rng) -> Tilt {
  claim result.size() <= tolerance

  Tilt {
    top_right: rng.between(-tolerance, tolerance),
    bottom_right: rng.between(-tolerance, tolerance),
  }
}

// In whole micrometres, rounded toward zero.
pub fn Tilt.at(self, bounds: Bounds, point: Point) -> Int {
  require bounds.contains(point)

  claim result.abs() <= @size()

  // Each of these goes from -area to area across the bounds.
  area = i128(bounds.width()) * bounds.height()
  across = i128(2 * point.x - bounds.left - bounds.right) * bounds.height()
  up = i128(2 * point.y - bounds.bottom - bounds.top) * bounds.width()
  @mix(across + up, across - up, 2 * area)
}

// Adds a share of each corner's rise. The shares are out of `whole`.
fn Tilt.mix(self, top_share: i128, bottom_share: i128, whole: i128) -> Int {
  require whole > 0
  require -whole <= top_share <= whole, -whole <= bottom_share <= whole
  require top_share.abs() + bottom_share.abs() <= whole

  claim result.abs() <= @size()

  spec top_limit = top_share.abs() * @size()
  spec bottom_limit = bottom_share.abs() * @size()
  prove -top_limit <= top_share * @top_right <= top_limit
  prove -bottom_limit <= bottom_share * @bottom_right <= bottom_limit
  Int((top_share * @top_right + bottom_share * @bottom_right) / whole)
}

pub fn Tilt.unrounded(self, bounds: Bounds, spot: Spot) -> F64 {
  corner = bounds.spot(Point { x: bounds.right, y: bounds.top })
  across = spot.x / corner.x
  up = spot.y / corner.y
  ((across + up) * F64(@top_right) + (across - up) * F64(@bottom_right)) / 2.0
}
