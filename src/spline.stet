// Thin-plate splines. Such a spline is the shape that a thin plate takes when it's pushed to given
// heights at a few pins: of all the surfaces through those heights, the one that bends least.
import ./cholesky { Cholesky }
import ./outline { Spot }

// The textbook spline may shift and lean for free, which has no single answer for fewer than three
// pins or for pins in a line. Here that's just this many times easier than bending, so any pins
// will do. It has to be large for the matrix to be positive definite.
const rigid_motion_ease = 100.0

// Each pin gives by a hair, so that two pins in one place don't make the matrix singular.
const pin_give = 1e-9

pub type Pins { spots: List<Spot>, equations: Cholesky }

pub fn Pins.new(spots: [Spot]) -> Pins {
  equations = Cholesky(spots.size, (i, j) => {
    deflection(spots[i], spots[j]) + (if i == j { pin_give } else { 0.0 })
  })

  Pins { spots: copy spots, equations }
}

// Returns the spline that has the same height as `surface` at each pin.
pub fn Pins.fit(self, surface: fn(Spot) -> F64) -> Spline {
  forces = @equations.solve(@spots.map(spot => surface(spot)))
  Spline { loads: List.filled_by(@spots.size, i => Load { at: @spots[i], force: forces[i] }) }
}

data Load { at: Spot, force: F64 }
pub type Spline { loads: List<Load> }

pub fn Spline.height(self, spot: Spot) -> F64 {
  var total = 0.0
  for load in @loads { total += load.force * deflection(load.at, spot) }
  total
}

// How far a unit force at `pin` moves the plate at `spot`. The bending is r² ln r.
fn deflection(pin: Spot, spot: Spot) -> F64 {
  squared = pin.squared_distance(spot)
  bending = if squared > 0.0 { 0.5 * squared * squared.ln() } else { 0.0 }
  bending + rigid_motion_ease * (1.0 + pin.x * spot.x + pin.y * spot.y)
}
