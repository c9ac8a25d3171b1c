// Thin-plate splines. Such a spline is the shape that a thin plate takes when it's pushed to given
// heights at a few pins: of all the surfaces through those heights, the one that bends least.
import ./bounds { Spot }
import ./cholesky { Cholesky, dot }
import ./plane { Plane }

// The plate shifts and leans for free, as far as the pins settle how. They don't settle its lean
// across a line of them, so there it's just this many times easier than bending. That has no effect
// on the free motions, and it has to be large for the matrix to be positive definite.
const rigid_motion_ease = 100.0

// Each pin gives by a hair, so that two pins in one place don't make the matrix singular.
const pin_give = 1e-9

// A shorter distance than this, in board diagonals, is too short to lean a plate by.
const negligible = 1e-6

// To meet a pin that's just off a line, a plate would have to stand almost on its edge. So the pin
// counts as in line if the line's length, and the plate's reach from it, are both this many times
// the distance by which it misses.
const max_leverage = 100.0

pub type Pins { spots: List<Spot>, bending: Cholesky, motions: List<Motion>, balance: Cholesky }

// A way to move without bending, and the force at each pin that would bend the plate to match it.
data Motion { plane: Plane, forces: List<F64> }

// `plate` has spots all over the plate, including its corners.
pub fn Pins.new(spots: [Spot], plate: [Spot]) -> Pins {
  bending = Cholesky(spots.size, (i, j) => {
    deflection(spots[i], spots[j]) + (if i == j { pin_give } else { 0.0 })
  })

  motions = free_motions(spots, plate).map(plane => {
    Motion { plane, forces: bending.solve(spots.map(spot => plane.height(spot))) }
  })

  balance = Cholesky(motions.size, (i, j) => {
    dot(motions[i].forces, spots.map(spot => motions[j].plane.height(spot)))
  })

  Pins { spots: copy spots, bending, motions, balance }
}

// Returns the motions that the pins settle: a shift, a lean along their line, and a lean across it.
fn free_motions(spots: [Spot], plate: [Spot]) -> List<Plane> {
  first = spots.first() else return []
  start = farthest(spots, first)
  end = farthest(spots, start)
  length = start.squared_distance(end).sqrt()
  shift = Plane { middle: 1.0 }
  if length <= negligible { return [shift] }

  along = Plane.through(start, (end.x - start.x) / length, (end.y - start.y) / length)
  across = Plane.through(start, -along.y_slope, along.x_slope)
  miss = across.reach(spots)
  is_line = miss <= negligible or miss * max_leverage <= min(length, across.reach(plate))
  if is_line { [shift, along] } else { [shift, along, across] }
}

fn farthest(spots: [Spot], from: Spot) -> Spot {
  spots.max_by(spot => spot.squared_distance(from)) else panic("there are pins")
}

// Returns the spline that has the same height as `surface` at each pin.
pub fn Pins.fit(self, surface: fn(Spot) -> F64) -> Spline {
  heights = @spots.map(spot => surface(spot))

  // The plate moves until the forces that bend it no longer push it along any free motion.
  amounts = @balance.solve(@motions.map(motion => dot(motion.forces, heights)))
  var rest = Plane {}
  for i, motion in @motions { rest.add(motion.plane, amounts[i]) }

  forces = @bending.solve(List.filled_by(@spots.size, i => heights[i] - rest.height(@spots[i])))
  Spline { rest, loads: List.filled_by(@spots.size, i => Load { at: @spots[i], force: forces[i] }) }
}

data Load { at: Spot, force: F64 }

// `rest` is where the plate would lie without its loads.
pub type Spline { rest: Plane, loads: List<Load> }

pub fn Spline.height(self, spot: Spot) -> F64 {
  var total = @rest.height(spot)
  for load in @loads { total += load.force * deflection(load.at, spot) }
  total
}

// Each pin's deflection at each of some spots, which is the same for every spline on those pins.
pub type Influence { spots: List<Spot>, by_pin: List<List<F64>> }

pub fn Pins.influence(self, spots: [Spot]) -> Influence {
  Influence {
    spots: copy spots,
    by_pin: @spots.map(pin => spots.map(spot => deflection(pin, spot))),
  }
}

// Returns the height at each spot. It adds in the same order as `height`, so the two agree to the
// last bit.
pub fn Spline.heights(self, influence: Influence) -> List<F64> {
  var totals = influence.spots.map(spot => @rest.height(spot))
  for i, load in @loads { add_load(edit totals, load.force, influence.by_pin[i]) }
  totals
}

simd fn add_load(edit totals: [F64], force: F64, deflections: [F64]) {
  require totals.size == deflections.size

  for i in 0..totals.size { totals[i] += force * deflections[i] }
}

// How far a unit force at `pin` moves the plate at `spot`. The bending is r² ln r.
fn deflection(pin: Spot, spot: Spot) -> F64 {
  squared = pin.squared_distance(spot)
  bending = if squared > 0.0 { 0.5 * squared * squared.ln() } else { 0.0 }
  bending + rigid_motion_ease * (1.0 + pin.x * spot.x + pin.y * spot.y)
}
