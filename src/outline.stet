// The shape of a board or a keep-out, and what makes one valid.
import ./bounds { Bounds }
import ./edge { Edge, edges_of }
import ./point { Point, position }
import ./walk { goes_outside }

// A polygon whose edges don't cross, and have its inside beside them all the way. Its corners may
// go around in either direction.
pub type Outline { pub readonly corners: List<Point>, pub readonly bounds: Bounds }

pub type BadOutline = no_area | crossing | stray(from: Point, to: Point)

// `shape` is what the corners were meant to go around.
pub fn BadOutline.message(self, shape: Str) -> Text {
  match self {
    :no_area => "needs an area, with three corners that aren't in one line"
    :crossing => "has edges that cross; list the corners in order around {shape}"
    :stray(from, to) =>
      "has a stretch from {position(from)} to {position(to)} with {shape} on neither side; "
        + "look for a stray corner"
  }
}

pub fn Outline.new(corners: [Point]) -> Outline {
  edges = edges_of(corners)
  if has_crossing(edges) { fail BadOutline.crossing }

  // Edges that cross at a corner go around some region twice, or around two in opposite directions.
  match windings(edges).filter(winding => winding != 0) {
    [] => fail BadOutline.no_area
    [1] | [-1] => {}
    else => fail BadOutline.crossing
  }

  if stray_stretch(edges) is some(stray) { fail BadOutline.stray(stray.from, stray.to) }

  var left = corners[0].x, right = left, bottom = corners[0].y, top = bottom
  for corner in corners {
    left = min(left, corner.x)
    right = max(right, corner.x)
    bottom = min(bottom, corner.y)
    top = max(top, corner.y)
  }

  Outline { corners: copy corners, bounds: Bounds { left, right, bottom, top } }
}

pub fn Outline.edges(self) -> List<Edge> { edges_of(@corners) }

// A point on an edge counts as inside.
pub fn Outline.contains(self, point: Point) -> Bool {
  claim if result { @bounds.contains(point) }

  if not @bounds.contains(point) { return false }
  edges = @edges()
  edges.any(edge => edge.contains(point)) or edges.count(edge => edge.is_right_of(point)) % 2 == 1
}

// Whether the straight line between two points in the shape leaves it anywhere. Each edge has
// the inside on one side or both, so an edge or a slit is no gap.
pub fn Outline.has_gap_between(self, from: Point, to: Point) -> Bool {
  goes_outside(Edge { from, to }, @edges())
}

// Whether two edges cross between their corners.
fn has_crossing(edges: [Edge]) -> Bool {
  for i, edge in edges {
    if edges[..i].any(other => edge.straddles(other) and other.straddles(edge)) { return true }
  }

  false
}

// Returns each different number of times that the edges go anticlockwise around a region. If none
// cross between corners, every region starts at a corner, just to the right of an edge that goes on
// upward from there.
fn windings(edges: [Edge]) -> List<Int> {
  var found = List<Int>()
  for corner in edges.map(edge => edge.from) {
    beside = edges.filter(edge => edge.upward().from.y <= corner.y < edge.upward().to.y)
    for left in beside.filter(edge => edge.contains(corner)) {
      to_its_right = beside.filter(edge => {
        edge.upward().side(if edge.contains(corner) { left.upward().to } else { corner }) > 0
      })

      found.push_unique(to_its_right.sum(edge => (edge.to.y - edge.from.y).sign()))
    }
  }

  found
}

// Returns a stretch from one corner to another that has the inside on neither side of it.
fn stray_stretch(edges: [Edge]) -> Edge? {
  // Such a stretch is gone over in both directions, which quickly rules out most edges.
  ways_back = Set.of(edges.filter_map(edge => edge.reversed().course()))
  stray = try edges.first_where(edge => {
    edge.course() is some(course) and ways_back.has(course) and goes_outside(edge, edges)
  })

  // No edges cross, so what's beside this one can only change at a corner.
  stops = edges.map(edge => edge.from).filter(corner => stray.contains(corner))
  edges_of(stops.sorted_by(stop => (stop.x, stop.y))).first_where(part => goes_outside(part, edges))
}
