// Whether a point is far enough from a shape's edges, with the proof that it then is from every
// place along them.
import ./edge { Edge }
import ./outline { Outline }
import ./point { Length, Point, square }

// Whether the point is at least `clearance` from every edge, on either side of it.
pub fn is_clear_of_edges(point: Point, shape: Outline, clearance: Length) -> Bool {
  claim result == every edge in shape.edges() { is_clear_of_edge(point, edge, clearance) }

  shape.edges().all(edge => is_clear_of_edge(point, edge, clearance))
}

// Whether the place that's `part / whole` of the way along the edge is that far from the point.
spec fn is_apart_at(edge: Edge, part: Int, whole: Int, point: Point, distance: Int) -> Bool {
  square(whole * (point.x - edge.from.x) - part * (edge.to.x - edge.from.x))
      + square(whole * (point.y - edge.from.y) - part * (edge.to.y - edge.from.y))
    >= square(whole * distance)
}

fn is_clear_of_edge(point: Point, edge: Edge, clearance: Length) -> Bool {
  // No place along the edge is any nearer.
  claim every part: Int, whole: Int {
    if result and 0 <= part <= whole { is_apart_at(edge, part, whole, point, clearance) }
  } by {
    (run, rise) = (edge.to.x - edge.from.x, edge.to.y - edge.from.y)
    (x, y) = (point.x - edge.from.x, point.y - edge.from.y)
    beyond_an_end(x, y, run, rise, part, whole, clearance)
    beyond_an_end(x - run, y - rise, -run, -rise, whole - part, whole, clearance)
    beside_a_line(x, y, run, rise, part, whole, clearance)
  }

  (run, rise) = (edge.to.x - edge.from.x, edge.to.y - edge.from.y)
  squared_length = run * run + rise * rise

  // These are the point's distances along the edge and across it, times the edge's length.
  along = run * (point.x - edge.from.x) + rise * (point.y - edge.from.y)
  across = edge.across(point)
  if along <= 0 { return point.is_clear_of(edge.from, clearance) }
  if along >= squared_length { return point.is_clear_of(edge.to, clearance) }
  i128(across) * across >= i128(clearance * clearance) * squared_length
}

// In these two, an edge goes from the origin by `run` and `rise`, and the point is at `x` and `y`.
proof fn beyond_an_end(x: Int, y: Int, run: Int, rise: Int, part: Int, whole: Int, gap: Int) {
  claim if 0 <= part <= whole and run * x + rise * y <= 0 and square(x) + square(y) >= square(gap) {
    square(whole * x - part * run) + square(whole * y - part * rise) >= square(whole * gap)
  }

  along = run * x + rise * y
  reach = square(x) + square(y)

  // The first term is far enough by itself, and none of the others takes anything away.
  prove square(whole * x - part * run) + square(whole * y - part * rise)
    == square(whole) * reach - 2 * (whole * part) * along + square(part * run) + square(part * rise)

  // Scaling both sides keeps the first term far enough.
  prove if reach >= square(gap) { square(whole) * reach >= square(whole) * square(gap) }
}

proof fn beside_a_line(x: Int, y: Int, run: Int, rise: Int, part: Int, whole: Int, gap: Int) {
  spec squared_length = square(run) + square(rise)
  spec across = run * y - rise * x
  claim if squared_length > 0 and square(across) >= square(gap) * squared_length {
    square(whole * x - part * run) + square(whole * y - part * rise) >= square(whole * gap)
  }

  (dx, dy) = (whole * x - part * run, whole * y - part * rise)
  prove squared_length * (square(dx) + square(dy))
    == square(run * dx + rise * dy) + square(whole) * square(across)
  prove square(run * dx + rise * dy) >= 0
  prove if square(across) >= square(gap) * squared_length {
    square(whole) * square(across) >= squared_length * square(whole * gap)
  }
}
