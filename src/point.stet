// Points in whole micrometres, seen from above with y going up.

// A kilometre, in micrometres. Up to this, the geometry is exact in an Int.
pub const max_length = 1_000_000_000

pub type Coordinate = Int where -max_length <= it <= max_length
pub type Length = Int where 1 <= it <= max_length
pub data Point { x: Coordinate, y: Coordinate }

type Millimetres = Decimal(3)

// As it's written in a fixture file.
pub fn position(point: Point) -> Text { "[{millimetres(point.x)}, {millimetres(point.y)}]" }

pub fn millimetres(micrometres: Int) -> Text {
  Millimetres.units(micrometres).text().without_trailing_zeros()
}

pub spec fn are_apart(one: Point, other: Point, distance: Int) -> Bool {
  square(one.x - other.x) + square(one.y - other.y) >= square(distance)
}

pub spec fn square(number: Int) -> Int { number * number }

pub fn Point.squared_distance(self, other: Point) -> Int {
  (@x - other.x) * (@x - other.x) + (@y - other.y) * (@y - other.y)
}

// Exactly `clearance` apart will do.
pub fn Point.is_clear_of(self, other: Point, clearance: Length) -> Bool {
  claim result == are_apart(self, other, clearance)

  @squared_distance(other) >= clearance * clearance
}
