// Where to measure a surface over a board.
import ./bounds { Bounds, Spot }
import ./outline { Outline }
import ./point { Point }

// `spots` are for finding the surface's extremes, and `patches` are for averaging it, since the
// spots crowd wherever the outline has many corners or a slit.
pub data Survey { spots: List<Spot>, patches: List<Patch> }

// A spot that stands for this much of the board, in square micrometres.
pub data Patch { spot: Spot, area: F64 }

pub fn Survey.new(board: Outline) -> Survey {
  Survey { spots: spots_on(board), patches: patches_of(board) }
}

const survey_steps = 40  // Across the whole board.

// Returns spots all over the board and along its edges. Even the thinnest board gets many, because
// of those on the edges.
fn spots_on(board: Outline) -> List<Spot> {
  bounds = board.bounds
  var spots = List<Spot>()
  for edge in board.edges() {
    from = bounds.spot(edge.from)
    to = bounds.spot(edge.to)
    steps = (from.squared_distance(to).sqrt() * F64(survey_steps)).ceil().to_int()
      else panic("an edge is no longer than the diagonal")
    for step in 0..steps {
      share = F64(step) / F64(steps)
      spots.push(Spot { x: from.x + (to.x - from.x) * share, y: from.y + (to.y - from.y) * share })
    }
  }

  for row in 1..survey_steps {
    for column in 1..survey_steps {
      point = Point {
        x: bounds.left + bounds.width() * column / survey_steps,
        y: bounds.bottom + bounds.height() * row / survey_steps,
      }

      if board.contains(point) { spots.push(bounds.spot(point)) }
    }
  }

  spots
}

const patch_steps = 10  // Across the whole board.

// Sampling a step at these two shares of its length averages any cubic exactly (Gauss's rule).
const gauss_shares = [0.5 - 0.5 / 3.0.sqrt(), 0.5 + 0.5 / 3.0.sqrt()]

// In micrometres. Rounding can lose a sliver's width, and leave a board with no area to average.
const least_width = 1e-6

// Cuts the board into level strips with no corner inside them, and samples two rows of each.
fn patches_of(board: Outline) -> List<Patch> {
  bounds = board.bounds
  steps = List.filled_by(patch_steps, i => bounds.bottom + bounds.height() * i / patch_steps)
  var cuts = (steps + board.corners.map(corner => Int(corner.y))).sorted()
  cuts.dedup()

  edges = board.edges().map(edge => edge.upward())
  var patches = List<Patch>()
  for i in 1..cuts.size {
    (low, high) = (cuts[i - 1], cuts[i])
    sides = edges.filter(edge => edge.from.y <= low and high <= edge.to.y)
    for share in gauss_shares {
      y = F64(low) + share * F64(high - low)
      for ends in sides.map(edge => edge.x_at(y)).sorted_by(x => x).chunks(2) {
        patches.append(row_of_patches(bounds, ends[0], ends[1], y, F64(high - low) / 2.0))
      }
    }
  }

  patches
}

fn row_of_patches(bounds: Bounds, left: F64, right: F64, y: F64, height: F64) -> List<Patch> {
  width = max(right - left, least_width)
  steps = (width / F64(bounds.width()) * F64(patch_steps)).ceil().to_int()
    else panic("a row is no wider than the board")
  step = width / F64(steps)
  List.filled_by(2 * steps, i => {
    x = left + step * (F64(i / 2) + gauss_shares[i % 2])
    Patch { spot: bounds.spot_at(x, y), area: step / 2.0 * height }
  })
}
