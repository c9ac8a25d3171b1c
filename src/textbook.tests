// A thin-plate spline as the textbooks give it, to compare the real one with. It shares none of
// that one's code, works in millimetres, and needs three pins that aren't in a line.
import ./point { Point }

// `weights` has a force for each pin, and then a plane's height and its two slopes.
pub type TextbookSpline { pins: List<Point>, weights: List<F64> }

pub fn TextbookSpline.new(pins: [Point], heights: [F64]) -> TextbookSpline {
  // The surface meets each pin.
  var equations = List.filled_by(pins.size, i => terms(pins, pins[i]) + [heights[i]])

  // The forces add up to nothing, and so do their moments about each axis.
  for term in 0..3 {
    equations.push(pins.map(pin => plane_terms(pin)[term]) + [0.0; 4])
  }

  TextbookSpline { pins: copy pins, weights: eliminate(equations) }
}

pub fn TextbookSpline.height(self, point: Point) -> F64 {
  var total = 0.0
  for i, term in terms(@pins, point) { total += @weights[i] * term }
  total
}

fn terms(pins: [Point], point: Point) -> List<F64> {
  bending = pins.map(pin => {
    distance = F64(pin.x - point.x).hypot(F64(pin.y - point.y)) / 1000.0
    if pin == point { 0.0 } else { distance * distance * distance.ln() }
  })

  bending + plane_terms(point)
}

fn plane_terms(point: Point) -> List<F64> { [1.0, F64(point.x) / 1000.0, F64(point.y) / 1000.0] }

// Gauss-Jordan elimination. Each row ends with its right-hand side.
fn eliminate(take rows: List<List<F64>>) -> List<F64> {
  size = rows.size
  for column in 0..size {
    largest = rows[column..].find_max_by(row => row[column].abs()) else panic("a row is left")
    rows.swap(column, column + largest)
    for row in 0..size {
      if row == column { continue }
      factor = rows[row][column] / rows[column][column]
      for i in 0..=size { rows[row][i] -= factor * rows[column][i] }
    }
  }

  List.filled_by(size, i => rows[i][size] / rows[i][i])
}
