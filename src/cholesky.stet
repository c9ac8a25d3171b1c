// Solves linear equations whose matrix is symmetric and positive definite.

// The lower triangular matrix L for which L times its transpose is the original. It's worked out
// once, and then solves the equations for any number of right-hand sides.
pub type Cholesky { rows: List<List<F64>> }

// `entry(row, column)` gives the matrix, and is only asked for the lower triangle.
pub fn Cholesky.new(size: Size, entry: fn(Int, Int) -> F64) -> Cholesky {
  var rows = List<List<F64>>()
  for i in 0..size {
    var row = List<F64>()
    for j, above in rows { row.push((entry(i, j) - dot(row, above)) / above[j]) }
    pivot = entry(i, i) - dot(row, row)
    if not (pivot > 0.0) { panic("the matrix is positive definite") }
    row.push(pivot.sqrt())
    rows.push(row)
  }

  Cholesky { rows }
}

pub fn Cholesky.solve(self, right_side: [F64]) -> List<F64> {
  require right_side.size == @rows.size

  var unknowns = List<F64>()
  for i, row in @rows { unknowns.push((right_side[i] - dot(unknowns, row)) / row[i]) }
  for i, row in reverse @rows {
    unknowns[i] /= row[i]
    for j in 0..i { unknowns[j] -= row[j] * unknowns[i] }
  }

  unknowns
}

// `longer` may have extra items, which are left out.
pub fn dot(values: [F64], longer: [F64]) -> F64 {
  require values.size <= longer.size

  var total = 0.0
  for i, value in values { total += value * longer[i] }
  total
}

test "three equations are solved" {
  matrix = [[4.0, 12.0, -16.0], [12.0, 37.0, -43.0], [-16.0, -43.0, 98.0]]
  expect Cholesky(3, (i, j) => matrix[i][j]).solve([-68.0, -191.0, 364.0]) == [1.0, -2.0, 3.0]
}

expect Cholesky(0, (_, _) => 1.0).solve([]).is_empty()
