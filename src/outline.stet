// The shape of a board, seen from above with y going up.

// A kilometre, in micrometres. Up to this, the geometry below is exact in an Int.
pub const max_length = 1_000_000_000

pub type Coordinate = Int where -max_length <= it <= max_length
pub data Point { x: Coordinate, y: Coordinate }

// The rectangle around a board.
pub data Bounds { left: Coordinate, right: Coordinate, bottom: Coordinate, top: Coordinate }
  where left < right, bottom < top

pub fn Bounds.width(self) -> Int { @right - @left }

pub fn Bounds.height(self) -> Int { @top - @bottom }

pub fn Bounds.contains(self, point: Point) -> Bool {
  @left <= point.x <= @right and @bottom <= point.y <= @top
}

// A position for floating-point work. It's measured from the middle of the bounds, in units of
// their diagonal, so the numbers are about the same size on any board.
pub data Spot { x: F64, y: F64 }

pub fn Spot.squared_distance(self, other: Spot) -> F64 {
  (@x - other.x) * (@x - other.x) + (@y - other.y) * (@y - other.y)
}

pub fn Bounds.spot(self, point: Point) -> Spot {
  diagonal = F64(@width()).hypot(F64(@height()))
  Spot {
    x: F64(2 * point.x - @left - @right) / (2.0 * diagonal),
    y: F64(2 * point.y - @bottom - @top) / (2.0 * diagonal),
  }
}

// A polygon whose edges don't cross. Its corners may go around in either direction.
pub type Outline { pub readonly corners: List<Point>, pub readonly bounds: Bounds }

pub table BadOutline | message: Str {
  no_area            | "needs an area, with three corners that aren't in one line"
  crossing           | "has edges that cross; list the corners in order around the board"
}

pub fn Outline.new(corners: [Point]) -> Outline {
  edges = edges_of(corners)
  if has_crossing(edges) { fail BadOutline.crossing }

  // Edges that cross at a corner go around some region twice, or around two in opposite directions.
  match windings(edges).filter(winding => winding != 0) {
    [] => fail BadOutline.no_area
    [1] | [-1] => {}
    else => fail BadOutline.crossing
  }

  var left = corners[0].x, right = left, bottom = corners[0].y, top = bottom
  for corner in corners {
    left = min(left, corner.x)
    right = max(right, corner.x)
    bottom = min(bottom, corner.y)
    top = max(top, corner.y)
  }

  Outline { corners: copy corners, bounds: Bounds { left, right, bottom, top } }
}

// A point on an edge is on the board.
pub fn Outline.contains(self, point: Point) -> Bool {
  claim if result { @bounds.contains(point) }

  if not @bounds.contains(point) { return false }
  edges = edges_of(@corners)
  edges.any(edge => edge.contains(point)) or edges.count(edge => edge.is_right_of(point)) % 2 == 1
}

const survey_steps = 40  // Across the whole board.

// Returns spots all over the board and along its edges, for measuring a surface. Even the thinnest
// board gets many, because of those on the edges.
pub fn Outline.survey(self) -> List<Spot> {
  var spots = List<Spot>()
  for edge in edges_of(@corners) {
    from = @bounds.spot(edge.from)
    to = @bounds.spot(edge.to)
    steps = (from.squared_distance(to).sqrt() * F64(survey_steps)).ceil().to_int()
      else panic("an edge is no longer than the diagonal")
    for step in 0..steps {
      share = F64(step) / F64(steps)
      spots.push(Spot { x: from.x + (to.x - from.x) * share, y: from.y + (to.y - from.y) * share })
    }
  }

  for row in 1..survey_steps {
    for column in 1..survey_steps {
      point = Point {
        x: @bounds.left + @bounds.width() * column / survey_steps,
        y: @bounds.bottom + @bounds.height() * row / survey_steps,
      }

      if @contains(point) { spots.push(@bounds.spot(point)) }
    }
  }

  spots
}

data Edge { from: Point, to: Point }

fn edges_of(corners: [Point]) -> List<Edge> {
  List.filled_by(corners.size, i => Edge { from: corners[i], to: corners[(i + 1) % corners.size] })
}

// Returns 1 if the point is to the left as you walk along the edge, -1 if it's to the right, and 0
// if it's in line.
fn Edge.side(self, point: Point) -> Int {
  ((@to.x - @from.x) * (point.y - @from.y) - (@to.y - @from.y) * (point.x - @from.x)).sign()
}

fn Edge.contains(self, point: Point) -> Bool {
  @side(point) == 0
    and min(@from.x, @to.x) <= point.x <= max(@from.x, @to.x)
    and min(@from.y, @to.y) <= point.y <= max(@from.y, @to.y)
}

// Whether a ray going right from the point meets this edge. An edge has its lower end but not its
// upper one, so that a ray through a corner isn't counted twice.
fn Edge.is_right_of(self, point: Point) -> Bool {
  (@from.y <= point.y < @to.y and @side(point) > 0)
    or (@to.y <= point.y < @from.y and @side(point) < 0)
}

fn Edge.straddles(self, other: Edge) -> Bool { other.side(@from) * other.side(@to) < 0 }

// Whether two edges cross between their corners.
fn has_crossing(edges: [Edge]) -> Bool {
  for i, edge in edges {
    if edges[..i].any(other => edge.straddles(other) and other.straddles(edge)) { return true }
  }

  false
}

// Returns each different number of times that the edges go anticlockwise around a region. If none
// cross between corners, every region starts at a corner, just to the right of an edge that goes on
// upward from there.
fn windings(edges: [Edge]) -> List<Int> {
  var found = List<Int>()
  for corner in edges.map(edge => edge.from) {
    beside = edges.filter(edge => edge.upward().from.y <= corner.y < edge.upward().to.y)
    for left in beside.filter(edge => edge.contains(corner)) {
      to_its_right = beside.filter(edge => {
        edge.upward().side(if edge.contains(corner) { left.upward().to } else { corner }) > 0
      })

      found.push_unique(to_its_right.sum(edge => (edge.to.y - edge.from.y).sign()))
    }
  }

  found
}

fn Edge.upward(self) -> Edge {
  if @from.y <= @to.y { self } else { Edge { from: @to, to: @from } }
}
