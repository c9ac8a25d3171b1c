fn radius(vertex: Vertex) -> F64 { (vertex.column - 10.0).hypot(vertex.row - 10.0) }

test "a cone's contour is a circle" {
  [circle] = Grid(21, 21, vertex => -radius(vertex)).loops(-6.5) else panic("expected one loop")
  expect circle.size > 40
  expect circle.all(vertex => radius(vertex).is_near(6.5, 0.02))
}

test "a hollow is a hole in a loop around the border" {
  expect Grid(21, 21, vertex => radius(vertex)).loops(6.5).size == 2
}

test "a level above everything has no loops" { expect Grid(3, 3, _ => 1.0).loops(2.0).is_empty() }

// The even-odd rule, as an SVG viewer applies it.
fn is_filled(loops: [List<Vertex>], column: F64, row: F64) -> Bool {
  var crossings = 0
  for vertices in loops {
    for i, from in vertices {
      to = vertices[(i + 1) % vertices.size]
      if (from.row <= row) == (to.row <= row) { continue }
      share = (row - from.row) / (to.row - from.row)
      if from.column + share * (to.column - from.column) > column { crossings += 1 }
    }
  }

  crossings % 2 == 1
}

test "the loops enclose just the high nodes, however rough the ground is" (heights: [u8; 36]) {
  grid = Grid { columns: 6, rows: 6, heights: List.filled_by(36, i => F64(heights[i] % 4)) }
  loops = grid.loops(1.5)
  for row in 0..6 {
    for column in 0..6 {
      // This moves a node on the border just inside it.
      x = F64(column).clamp(0.001, 4.999)
      y = F64(row).clamp(0.001, 4.999)
      expect is_filled(loops, x, y) == (heights[row * 6 + column] % 4 >= 2)
    }
  }
}
