// The rectangle around a shape, the grids that fill it, and positions that are measured against it.
import ./point { Coordinate, Length, Point }

pub data Bounds { left: Coordinate, right: Coordinate, bottom: Coordinate, top: Coordinate }
  where left < right, bottom < top

pub fn Bounds.width(self) -> Int { @right - @left }

pub fn Bounds.height(self) -> Int { @top - @bottom }

pub fn Bounds.contains(self, point: Point) -> Bool {
  @left <= point.x <= @right and @bottom <= point.y <= @top
}

// How many points in the bounds have an x and a y that are whole multiples of `grid`.
pub fn Bounds.grid_size(self, grid: Length) -> Int {
  multiples(@left, @right, grid) * multiples(@bottom, @top, grid)
}

// Returns the points that `grid_size` counts, in order of x and then of y.
pub fn Bounds.grid_points(self, grid: Length) -> List<Point> {
  claim every point in result { point.x % grid == 0 and point.y % grid == 0 }

  rows = multiples(@bottom, @top, grid)
  List.filled_by(@grid_size(grid), i => {
    Point {
      x: (@left.ceil_div(grid) + i / rows) * grid,
      y: (@bottom.ceil_div(grid) + i % rows) * grid,
    }
  })
}

fn multiples(low: Coordinate, high: Coordinate, grid: Length) -> Int {
  high.floor_div(grid) - low.ceil_div(grid) + 1
}

// A position for floating-point work. It's measured from the middle of the bounds, in units of
// their diagonal, so the numbers are about the same size on any board.
pub data Spot { x: F64, y: F64 }

pub fn Spot.squared_distance(self, other: Spot) -> F64 {
  (@x - other.x) * (@x - other.x) + (@y - other.y) * (@y - other.y)
}

pub fn Bounds.spot(self, point: Point) -> Spot { @spot_at(F64(point.x), F64(point.y)) }

pub fn Bounds.spot_at(self, x: F64, y: F64) -> Spot {
  diagonal = F64(@width()).hypot(F64(@height()))
  Spot {
    x: (2.0 * x - F64(@left + @right)) / (2.0 * diagonal),
    y: (2.0 * y - F64(@bottom + @top)) / (2.0 * diagonal),
  }
}
