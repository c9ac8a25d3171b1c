// The random shape of a board as it arrives, before any support holds it.
import math { tau }
import random
import extra/perlin
import ./bounds { Spot }
import ./fixture { Allowance }
import ./plane { Plane, best_fit }
import ./survey { Survey }

// The noise's grid, in board diagonals. Real boards mostly bow and twist, and a patch that's
// smaller than one wave does too.
const wave_spacing = 2.2
const ripple_strength = 0.1

// A patch of noise. It's shifted and turned at random, so the noise's grid favors no part of the
// board.
data Waves { noise: perlin.Noise, origin: Spot, cos: F64, sin: F64 }

fn random_waves(edit rng: random.Rng) -> Waves {
  noise = perlin.Noise {
    grid_spacing: wave_spacing,
    seed: rng.next(),
    octaves: 2,
    gain: ripple_strength,
  }

  origin = Spot { x: 1000.0 * rng.float(), y: 1000.0 * rng.float() }
  angle = tau * rng.float()
  Waves { noise, origin, cos: angle.cos(), sin: angle.sin() }
}

fn Waves.height(self, spot: Spot) -> F64 {
  @noise.sample(
    @origin.x + @cos * spot.x - @sin * spot.y,
    @origin.y + @sin * spot.x + @cos * spot.y,
  )
}

// The waves are levelled, since a slope isn't warp, and then scaled.
pub type FreeShape { waves: Waves, level: Plane, scale: F64 }

// `amount` is the shape's warp, from the lowest spot of the survey to the highest.
pub fn random_shape(survey: Survey, amount: Allowance, edit rng: random.Rng) -> FreeShape {
  waves = random_waves(edit rng)
  level = best_fit(survey.patches, spot => waves.height(spot))
  var lowest = F64.infinity(), highest = -F64.infinity()
  for spot in survey.spots {
    levelled = waves.height(spot) - level.height(spot)
    lowest = min(lowest, levelled)
    highest = max(highest, levelled)
  }

  FreeShape { waves, level, scale: F64(amount) / (highest - lowest) }
}

pub fn FreeShape.height(self, spot: Spot) -> F64 {
  @scale * (@waves.height(spot) - @level.height(spot))
}
