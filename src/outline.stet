// The shape of a board, seen from above with y going up.
import ./bounds { Bounds, Spot }
import ./point { Length, Point, position, square }

// A polygon whose edges don't cross, and have its inside beside them all the way. Its corners may
// go around in either direction.
pub type Outline { pub readonly corners: List<Point>, pub readonly bounds: Bounds }

pub type BadOutline = no_area | crossing | stray(from: Point, to: Point)

// `shape` is what the corners were meant to go around.
pub fn BadOutline.message(self, shape: Str) -> Text {
  match self {
    :no_area => "needs an area, with three corners that aren't in one line"
    :crossing => "has edges that cross; list the corners in order around {shape}"
    :stray(from, to) =>
      "has a stretch from {position(from)} to {position(to)} with {shape} on neither side; "
        + "look for a stray corner"
  }
}

pub fn Outline.new(corners: [Point]) -> Outline {
  edges = edges_of(corners)
  if has_crossing(edges) { fail BadOutline.crossing }

  // Edges that cross at a corner go around some region twice, or around two in opposite directions.
  match windings(edges).filter(winding => winding != 0) {
    [] => fail BadOutline.no_area
    [1] | [-1] => {}
    else => fail BadOutline.crossing
  }

  if stray_stretch(edges) is some(stray) { fail BadOutline.stray(stray.from, stray.to) }

  var left = corners[0].x, right = left, bottom = corners[0].y, top = bottom
  for corner in corners {
    left = min(left, corner.x)
    right = max(right, corner.x)
    bottom = min(bottom, corner.y)
    top = max(top, corner.y)
  }

  Outline { corners: copy corners, bounds: Bounds { left, right, bottom, top } }
}

// A point on an edge is on the board.
pub fn Outline.contains(self, point: Point) -> Bool {
  claim if result { @bounds.contains(point) }

  if not @bounds.contains(point) { return false }
  edges = edges_of(@corners)
  edges.any(edge => edge.contains(point)) or edges.count(edge => edge.is_right_of(point)) % 2 == 1
}

// Whether the straight line between two points on the board goes off it anywhere. Each edge has
// the inside on one side or both, so an edge or a slit is no gap.
pub fn Outline.has_gap_between(self, from: Point, to: Point) -> Bool {
  Edge { from, to }.goes_outside(edges_of(@corners))
}

// Whether the point is at least `clearance` from every edge, on either side of it.
pub fn Outline.edges_clear(self, point: Point, clearance: Length) -> Bool {
  claim result == every edge in edges_of(@corners) { edge.is_clear_of(point, clearance) }

  edges_of(@corners).all(edge => edge.is_clear_of(point, clearance))
}

// Where to measure a surface over a board. `spots` are for finding its extremes, and `patches` are
// for averaging it, since the spots crowd wherever the outline has many corners or a slit.
pub data Survey { spots: List<Spot>, patches: List<Patch> }

// A spot that stands for this much of the board, in square micrometres.
pub data Patch { spot: Spot, area: F64 }

pub fn Outline.survey(self) -> Survey { Survey { spots: @spots(), patches: @patches() } }

const survey_steps = 40  // Across the whole board.

// Returns spots all over the board and along its edges. Even the thinnest board gets many, because
// of those on the edges.
fn Outline.spots(self) -> List<Spot> {
  var spots = List<Spot>()
  for edge in edges_of(@corners) {
    from = @bounds.spot(edge.from)
    to = @bounds.spot(edge.to)
    steps = (from.squared_distance(to).sqrt() * F64(survey_steps)).ceil().to_int()
      else panic("an edge is no longer than the diagonal")
    for step in 0..steps {
      share = F64(step) / F64(steps)
      spots.push(Spot { x: from.x + (to.x - from.x) * share, y: from.y + (to.y - from.y) * share })
    }
  }

  for row in 1..survey_steps {
    for column in 1..survey_steps {
      point = Point {
        x: @bounds.left + @bounds.width() * column / survey_steps,
        y: @bounds.bottom + @bounds.height() * row / survey_steps,
      }

      if @contains(point) { spots.push(@bounds.spot(point)) }
    }
  }

  spots
}

const patch_steps = 10  // Across the whole board.

// Sampling a step at these two shares of its length averages any cubic exactly (Gauss's rule).
const gauss_shares = [0.5 - 0.5 / 3.0.sqrt(), 0.5 + 0.5 / 3.0.sqrt()]

// In micrometres. Rounding can lose a sliver's width, and leave a board with no area to average.
const least_width = 1e-6

// Cuts the board into level strips with no corner inside them, and samples two rows of each.
fn Outline.patches(self) -> List<Patch> {
  steps = List.filled_by(patch_steps, i => @bounds.bottom + @bounds.height() * i / patch_steps)
  var cuts = (steps + @corners.map(corner => Int(corner.y))).sorted()
  cuts.dedup()

  edges = edges_of(@corners).map(edge => edge.upward())
  var patches = List<Patch>()
  for i in 1..cuts.size {
    (low, high) = (cuts[i - 1], cuts[i])
    sides = edges.filter(edge => edge.from.y <= low and high <= edge.to.y)
    for share in gauss_shares {
      y = F64(low) + share * F64(high - low)
      for ends in sides.map(edge => edge.x_at(y)).sorted_by(x => x).chunks(2) {
        patches.append(row_of_patches(@bounds, ends[0], ends[1], y, F64(high - low) / 2.0))
      }
    }
  }

  patches
}

fn row_of_patches(bounds: Bounds, left: F64, right: F64, y: F64, height: F64) -> List<Patch> {
  width = max(right - left, least_width)
  steps = (width / F64(bounds.width()) * F64(patch_steps)).ceil().to_int()
    else panic("a row is no wider than the board")
  step = width / F64(steps)
  List.filled_by(2 * steps, i => {
    x = left + step * (F64(i / 2) + gauss_shares[i % 2])
    Patch { spot: bounds.spot_at(x, y), area: step / 2.0 * height }
  })
}

data Edge { from: Point, to: Point }

fn edges_of(corners: [Point]) -> List<Edge> {
  List.filled_by(corners.size, i => Edge { from: corners[i], to: corners[(i + 1) % corners.size] })
}

// Returns 1 if the point is to the left as you walk along the edge, -1 if it's to the right, and 0
// if it's in line.
fn Edge.side(self, point: Point) -> Int { @across(point).sign() }

// The point's distance to the left of the edge's line, times the edge's length.
fn Edge.across(self, point: Point) -> Int {
  (@to.x - @from.x) * (point.y - @from.y) - (@to.y - @from.y) * (point.x - @from.x)
}

fn Edge.contains(self, point: Point) -> Bool {
  @side(point) == 0
    and min(@from.x, @to.x) <= point.x <= max(@from.x, @to.x)
    and min(@from.y, @to.y) <= point.y <= max(@from.y, @to.y)
}

// Whether the place that's `part / whole` of the way along the edge is that far from the point.
spec fn Edge.is_apart_at(self, part: Int, whole: Int, point: Point, distance: Int) -> Bool {
  square(whole * (point.x - @from.x) - part * (@to.x - @from.x))
      + square(whole * (point.y - @from.y) - part * (@to.y - @from.y))
    >= square(whole * distance)
}

fn Edge.is_clear_of(self, point: Point, clearance: Length) -> Bool {
  // No place along the edge is any nearer.
  claim every part: Int, whole: Int {
    if result and 0 <= part <= whole { @is_apart_at(part, whole, point, clearance) }
  } by {
    (run, rise) = (@to.x - @from.x, @to.y - @from.y)
    beyond_an_end(point.x - @from.x, point.y - @from.y, run, rise, part, whole, clearance)
    beyond_an_end(point.x - @to.x, point.y - @to.y, -run, -rise, whole - part, whole, clearance)
    beside_a_line(point.x - @from.x, point.y - @from.y, run, rise, part, whole, clearance)
  }

  (run, rise) = (@to.x - @from.x, @to.y - @from.y)
  squared_length = run * run + rise * rise

  // These are the point's distances along the edge and across it, times the edge's length.
  along = run * (point.x - @from.x) + rise * (point.y - @from.y)
  across = run * (point.y - @from.y) - rise * (point.x - @from.x)
  if along <= 0 { return point.is_clear_of(@from, clearance) }
  if along >= squared_length { return point.is_clear_of(@to, clearance) }
  i128(across) * across >= i128(clearance * clearance) * squared_length
}

// In these two, an edge goes from the origin by `run` and `rise`, and the point is at `x` and `y`.
proof fn beyond_an_end(x: Int, y: Int, run: Int, rise: Int, part: Int, whole: Int, gap: Int) {
  claim if 0 <= part <= whole and run * x + rise * y <= 0 and square(x) + square(y) >= square(gap) {
    square(whole * x - part * run) + square(whole * y - part * rise) >= square(whole * gap)
  }

  along = run * x + rise * y
  reach = square(x) + square(y)

  // The first term is far enough by itself, and none of the others takes anything away.
  prove square(whole * x - part * run) + square(whole * y - part * rise)
    == square(whole) * reach - 2 * (whole * part) * along + square(part * run) + square(part * rise)

  // Scaling both sides keeps the first term far enough.
  prove if reach >= square(gap) { square(whole) * reach >= square(whole) * square(gap) }
}

proof fn beside_a_line(x: Int, y: Int, run: Int, rise: Int, part: Int, whole: Int, gap: Int) {
  spec squared_length = square(run) + square(rise)
  spec across = run * y - rise * x
  claim if squared_length > 0 and square(across) >= square(gap) * squared_length {
    square(whole * x - part * run) + square(whole * y - part * rise) >= square(whole * gap)
  }

  (dx, dy) = (whole * x - part * run, whole * y - part * rise)
  prove squared_length * (square(dx) + square(dy))
    == square(run * dx + rise * dy) + square(whole) * square(across)
  prove square(run * dx + rise * dy) >= 0
  prove if square(across) >= square(gap) * squared_length {
    square(whole) * square(across) >= squared_length * square(whole * gap)
  }
}

// Whether a ray going right from the point meets this edge. An edge has its lower end but not its
// upper one, so that a ray through a corner isn't counted twice.
fn Edge.is_right_of(self, point: Point) -> Bool {
  (@from.y <= point.y < @to.y and @side(point) > 0)
    or (@to.y <= point.y < @from.y and @side(point) < 0)
}

// The edge mustn't be level.
fn Edge.x_at(self, y: F64) -> F64 {
  F64(@from.x) + F64(@to.x - @from.x) * (y - F64(@from.y)) / F64(@to.y - @from.y)
}

fn Edge.straddles(self, other: Edge) -> Bool { other.side(@from) * other.side(@to) < 0 }

// Whether two edges cross between their corners.
fn has_crossing(edges: [Edge]) -> Bool {
  for i, edge in edges {
    if edges[..i].any(other => edge.straddles(other) and other.straddles(edge)) { return true }
  }

  false
}

// Returns each different number of times that the edges go anticlockwise around a region. If none
// cross between corners, every region starts at a corner, just to the right of an edge that goes on
// upward from there.
fn windings(edges: [Edge]) -> List<Int> {
  var found = List<Int>()
  for corner in edges.map(edge => edge.from) {
    beside = edges.filter(edge => edge.upward().from.y <= corner.y < edge.upward().to.y)
    for left in beside.filter(edge => edge.contains(corner)) {
      to_its_right = beside.filter(edge => {
        edge.upward().side(if edge.contains(corner) { left.upward().to } else { corner }) > 0
      })

      found.push_unique(to_its_right.sum(edge => (edge.to.y - edge.from.y).sign()))
    }
  }

  found
}

fn Edge.upward(self) -> Edge {
  if @from.y <= @to.y { self } else { @reversed() }
}

fn Edge.reversed(self) -> Edge { Edge { from: @to, to: @from } }

// Returns a stretch from one corner to another that has the inside on neither side of it.
fn stray_stretch(edges: [Edge]) -> Edge? {
  // Such a stretch is gone over in both directions, which quickly rules out most edges.
  ways_back = Set.of(edges.filter_map(edge => edge.reversed().course()))
  stray = try edges.first_where(edge => {
    edge.course() is some(course) and ways_back.has(course) and edge.goes_outside(edges)
  })

  // No edges cross, so what's beside this one can only change at a corner.
  stops = edges.map(edge => edge.from).filter(corner => stray.contains(corner))
  edges_of(stops.sorted_by(stop => (stop.x, stop.y))).first_where(part => part.goes_outside(edges))
}

// This is the same for all the edges that go one way along one line.
fn Edge.course(self) -> (Int, Int, Int)? {
  if @from == @to { return none }

  (run, rise) = (@to.x - @from.x, @to.y - @from.y)
  steps = run.gcd(rise)
  (run / steps, rise / steps, @across(Point { x: 0, y: 0 }) / steps)
}

// Whether some stretch of this line has the inside of the edges on neither side. It follows two
// paths, one on each side of the line and as close as can be. They start outside, far behind it,
// and go in or out at each edge that they cross.
fn Edge.goes_outside(self, edges: [Edge]) -> Bool {
  if @from == @to { return false }

  var meetings = edges.filter_map(edge => @meeting(edge))
  meetings.sort_with((one, other) => one.at.is_before(other.at))

  var reached = Share { part: 0, whole: 1 }, is_left_inside = false, is_right_inside = false
  for meeting in meetings {
    if reached.is_before(meeting.at) and not (is_left_inside or is_right_inside) { return true }
    reached = meeting.at
    if meeting.crosses_left { is_left_inside = not is_left_inside }
    if meeting.crosses_right { is_right_inside = not is_right_inside }
  }

  not (is_left_inside or is_right_inside)
}

// The place that's `part / whole` of the way along a line.
data Share { part: Int, whole: Int } where 0 <= part < whole

fn Share.is_before(self, other: Share) -> Bool {
  i128(@part) * other.whole < i128(other.part) * @whole
}

// Where an edge meets a line, and which of the paths beside the line it crosses there.
data Meeting { at: Share, crosses_left: Bool, crosses_right: Bool }

// A meeting behind the line's start counts as at its start, and one from its end on doesn't count.
fn Edge.meeting(self, edge: Edge) -> Meeting? {
  (from_side, to_side) = (@side(edge.from), @side(edge.to))
  if from_side == to_side { return none }

  // The edge is turned to go from left to right, so the line approaches from the edge's right.
  rightward = if from_side > to_side { edge } else { edge.reversed() }
  (before, beyond) = (-rightward.across(@from), rightward.across(@to))
  if beyond <= 0 { return none }
  Meeting {
    at: Share { part: max(before, 0), whole: before + beyond },
    crosses_left: max(from_side, to_side) > 0,
    crosses_right: min(from_side, to_side) < 0,
  }
}
