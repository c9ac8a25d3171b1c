// A straight line from one point to another, and exact tests of where other points are from it.
import ./point { Point }

pub data Edge { from: Point, to: Point }

pub fn edges_of(corners: [Point]) -> List<Edge> {
  List.filled_by(corners.size, i => Edge { from: corners[i], to: corners[(i + 1) % corners.size] })
}

// Returns 1 if the point is to the left as you walk along the edge, -1 if it's to the right, and 0
// if it's in line.
pub fn Edge.side(self, point: Point) -> Int { @across(point).sign() }

// The point's distance to the left of the edge's line, times the edge's length.
pub fn Edge.across(self, point: Point) -> Int {
  (@to.x - @from.x) * (point.y - @from.y) - (@to.y - @from.y) * (point.x - @from.x)
}

pub fn Edge.contains(self, point: Point) -> Bool {
  @side(point) == 0
    and min(@from.x, @to.x) <= point.x <= max(@from.x, @to.x)
    and min(@from.y, @to.y) <= point.y <= max(@from.y, @to.y)
}

// Whether a ray going right from the point meets this edge. An edge has its lower end but not its
// upper one, so that a ray through a corner isn't counted twice.
pub fn Edge.is_right_of(self, point: Point) -> Bool {
  (@from.y <= point.y < @to.y and @side(point) > 0)
    or (@to.y <= point.y < @from.y and @side(point) < 0)
}

// The edge mustn't be level.
pub fn Edge.x_at(self, y: F64) -> F64 {
  F64(@from.x) + F64(@to.x - @from.x) * (y - F64(@from.y)) / F64(@to.y - @from.y)
}

pub fn Edge.straddles(self, other: Edge) -> Bool { other.side(@from) * other.side(@to) < 0 }

pub fn Edge.upward(self) -> Edge {
  if @from.y <= @to.y { self } else { @reversed() }
}

pub fn Edge.reversed(self) -> Edge { Edge { from: @to, to: @from } }

// This is the same for all the edges that go one way along one line.
pub fn Edge.course(self) -> (Int, Int, Int)? {
  if @from == @to { return none }

  (run, rise) = (@to.x - @from.x, @to.y - @from.y)
  steps = run.gcd(rise)
  (run / steps, rise / steps, @across(Point { x: 0, y: 0 }) / steps)
}
