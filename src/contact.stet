// Decides whether a probe touches the board.
//
// A height is that of the board's underside, in whole micrometres above where a flat and level
// board would be. The probes press from below, so a board that sags pushes them further in.

// The lowest and the highest that the board can be while a probe's spring still works.
pub data Stroke { low: Int, high: Int } where low <= high

pub table Contact | words: Str {
  touching        | "touching"
  bottomed_out    | "bottomed out"
  lost            | "lost"
}

pub fn classify(height: Int, stroke: Stroke) -> Contact {
  claim (result is :bottomed_out) == (height < stroke.low)
  claim (result is :touching) == (stroke.low <= height <= stroke.high)
  claim (result is :lost) == (height > stroke.high)

  if height < stroke.low { :bottomed_out } else if height > stroke.high { :lost } else { :touching }
}

// A spring with more stroke never fails where one with less would have worked.
pub proof fn longer_stroke_is_no_worse(height: Int, short: Stroke, long: Stroke) {
  require long.low <= short.low, short.high <= long.high

  claim if classify(height, short) is :touching { classify(height, long) is :touching }
}

test "both ends of the stroke count as touching" {
  stroke = Stroke { low: -200, high: 300 }
  expect classify(-201, stroke) == :bottomed_out
  expect classify(each(-200, 0, 300), stroke) == :touching
  expect classify(301, stroke) == :lost
}

test "a stroke with no length touches at one height" {
  stroke = Stroke { low: 7, high: 7 }
  expect [6, 7, 8].map(height => classify(height, stroke)) == [:bottomed_out, :touching, :lost]
}
