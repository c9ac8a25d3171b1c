// Walks along a line, to see whether it leaves a shape. That finds gaps, and stray corners.
import ./edge { Edge }

// Whether some stretch of the line has the inside of the edges on neither side. It follows two
// paths, one on each side of the line and as close as can be. They start outside, far behind it,
// and go in or out at each edge that they cross.
pub fn goes_outside(line: Edge, edges: [Edge]) -> Bool {
  if line.from == line.to { return false }

  var meetings = edges.filter_map(edge => meeting_of(line, edge))
  meetings.sort_with((one, other) => one.at.is_before(other.at))

  var reached = Share { part: 0, whole: 1 }, is_left_inside = false, is_right_inside = false
  for meeting in meetings {
    if reached.is_before(meeting.at) and not (is_left_inside or is_right_inside) { return true }
    reached = meeting.at
    if meeting.crosses_left { is_left_inside = not is_left_inside }
    if meeting.crosses_right { is_right_inside = not is_right_inside }
  }

  not (is_left_inside or is_right_inside)
}

// The place that's `part / whole` of the way along a line.
data Share { part: Int, whole: Int } where 0 <= part < whole

fn Share.is_before(self, other: Share) -> Bool {
  i128(@part) * other.whole < i128(other.part) * @whole
}

// Where an edge meets a line, and which of the paths beside the line it crosses there.
data Meeting { at: Share, crosses_left: Bool, crosses_right: Bool }

// A meeting behind the line's start counts as at its start, and one from its end on doesn't count.
fn meeting_of(line: Edge, edge: Edge) -> Meeting? {
  (from_side, to_side) = (line.side(edge.from), line.side(edge.to))
  if from_side == to_side { return none }

  // The edge is turned to go from left to right, so the line approaches from the edge's right.
  rightward = if from_side > to_side { edge } else { edge.reversed() }
  (before, beyond) = (-rightward.across(line.from), rightward.across(line.to))
  if beyond <= 0 { return none }
  Meeting {
    at: Share { part: max(before, 0), whole: before + beyond },
    crosses_left: max(from_side, to_side) > 0,
    crosses_right: min(from_side, to_side) < 0,
  }
}
