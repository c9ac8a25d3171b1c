// Chooses the heights at which a board's contours are drawn, and the colors between them.
import colors { Color }
import ./contact { Stroke }

// A stroke's ends count as touching, so their contours are half a micrometre outside it.
pub table LevelKind | offset: F64 | class: Str {
  plain             | 0.0         | "contour"
  stroke_low        | -0.5        | "stroke-low"
  stroke_high       | 0.5         | "stroke-high"
}

pub data Level { height: Int, kind: LevelKind = :plain }

pub fn Level.threshold(self) -> F64 { F64(@height) + @kind.offset }

pub data Band { from: Level, to: Level, color: Color }

const max_steps = 16

// Returns bands from `lowest` up to `highest`. They meet at round heights and at the stroke's ends.
pub fn split_into_bands(lowest: Int, highest: Int, stroke: Stroke) -> List<Band> {
  step = round_step(highest - lowest)
  var levels = List<Level>()
  for multiple in lowest.floor_div(step) + 1..highest.ceil_div(step) {
    height = multiple * step
    if height != stroke.low and height != stroke.high { levels.push(Level { height }) }
  }

  if lowest < stroke.low <= highest { levels.push(Level { height: stroke.low, kind: :stroke_low }) }
  if lowest <= stroke.high < highest {
    levels.push(Level { height: stroke.high, kind: :stroke_high })
  }

  levels.sort_by(level => level.threshold())
  levels.insert(0, Level { height: lowest })
  levels.push(Level { height: highest })
  List.filled_by(levels.size - 1, i => {
    middle = (levels[i].threshold() + levels[i + 1].threshold()) / 2.0
    Band { from: levels[i], to: levels[i + 1], color: color_at(middle, stroke) }
  })
}

// Returns the smallest of 1, 2, 5, 10, 20 and so on that covers the span in few enough steps.
fn round_step(span: Int) -> Int {
  var decade = 1
  loop {
    for factor in [1, 2, 5] {
      if span <= factor * decade * max_steps { return factor * decade }
    }

    decade *= 10
  }
}

// Heights within the stroke are pale, from yellow up to green. Beyond it they deepen to red below
// and to blue above. Only the stroke sets this, so a color means the same on every board of a run.
fn color_at(height: F64, stroke: Stroke) -> Color {
  low = Level { height: stroke.low, kind: :stroke_low }.threshold()
  high = Level { height: stroke.high, kind: :stroke_high }.threshold()
  if low <= height <= high {
    share = (height - low) / (high - low)
    return colors.oklab(0.985 - 0.15 * share, -0.085 * share, 0.06 - 0.045 * share)
  }

  overrun = max(low - height, height - high)
  depth = overrun / (overrun + (high - low) / 2.0)
  if height < low {
    colors.oklab(0.86 - 0.25 * depth, 0.06 + 0.12 * depth, 0.045 + 0.06 * depth)
  } else {
    colors.oklab(0.82 - 0.25 * depth, -0.02, -0.075 - 0.09 * depth)
  }
}
