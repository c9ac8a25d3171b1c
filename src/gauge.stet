// The search's quick way to measure warp. It's part of warp.stet because it has to match `Warp.at`
// exactly, and so works from the same private fields.
part of warp

// Measures many boards on one plate, at the same points.
pub type Gauge { is_support: List<Bool>, influence: Influence }

pub fn Plate.gauge(self, points: [Point]) -> Gauge {
  Gauge {
    is_support: points.map(point => @supports.has(point)),
    influence: @pins.influence(points.map(point => @bounds.spot(point))),
  }
}

// The board's heights before it's pinned, which are the same on any supports.
pub fn Warp.free_heights(self, points: [Point]) -> List<F64> {
  points.map(point => @free.height(@bounds.spot(point)))
}

// Returns exactly what `at` does for each of the gauge's points, given their free heights.
pub fn Warp.at_each(self, gauge: Gauge, free_heights: [F64]) -> List<Int> {
  pulls = @pull.heights(gauge.influence)
  List.filled_by(pulls.size, i => if gauge.is_support[i] {
    0
  } else {
    rounded(free_heights[i] - pulls[i])
  })
}
