// Flat surfaces, which may lean.
import ./bounds { Spot }
import ./cholesky { Cholesky }
import ./survey { Patch }

pub data Plane { middle: F64 = 0.0, x_slope: F64 = 0.0, y_slope: F64 = 0.0 }

// Returns the plane with these slopes whose height at `zero` is zero.
pub fn Plane.through(zero: Spot, x_slope: F64, y_slope: F64) -> Plane {
  Plane { middle: -x_slope * zero.x - y_slope * zero.y, x_slope, y_slope }
}

pub fn Plane.height(self, spot: Spot) -> F64 { @middle + @x_slope * spot.x + @y_slope * spot.y }

// The furthest that the plane is from zero, at any of these spots.
pub fn Plane.reach(self, spots: [Spot]) -> F64 {
  var most = 0.0
  for spot in spots { most = max(most, @height(spot).abs()) }
  most
}

pub fn Plane.add(edit self, other: Plane, times: F64) {
  @middle += times * other.middle
  @x_slope += times * other.x_slope
  @y_slope += times * other.y_slope
}

// A slight preference for a level plane, which settles the slope across a very thin board.
const level_bias = 1e-12

// Fits a plane to a surface by least squares, over the area of the patches.
pub fn best_fit(patches: [Patch], surface: fn(Spot) -> F64) -> Plane {
  var products = [[0.0; 3]; 3], moments = [0.0; 3]
  for patch in patches {
    terms = [1.0, patch.spot.x, patch.spot.y]
    height = surface(patch.spot)
    for i in 0..3 {
      moments[i] += patch.area * terms[i] * height
      for j in 0..3 { products[i][j] += patch.area * terms[i] * terms[j] }
      products[i][i] += patch.area * level_bias
    }
  }

  fit = Cholesky(3, (i, j) => products[i][j]).solve(moments)
  Plane { middle: fit[0], x_slope: fit[1], y_slope: fit[2] }
}
