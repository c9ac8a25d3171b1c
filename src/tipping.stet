// Finds the boards that the supports tip: those with a height that warp and tilt don't explain.
import ./board { Board }
import ./fixture { Fixture }

// One probe's height on one board.
pub data Peak { board: Int, probe_name: Text, height: Int }

pub type Tipping {
  pub readonly limit: Int,  // A height that's further than this from zero tips its board.
  pub readonly tipped_boards: Int = 0,
  pub readonly furthest: Peak? = none,  // Of the heights that are beyond the limit.
}

pub fn Tipping.new(fixture: Fixture) -> Tipping {
  Tipping { limit: 3 * fixture.warp + fixture.tilt }
}

// A tie goes to the board that was added first, and then to its first probe.
pub fn Tipping.add(edit self, board: Board) {
  reading = board.readings.max_by(each => each.height.abs()) else return
  if reading.height.abs() <= @limit { return }

  @tipped_boards += 1
  if @furthest is some(peak) and peak.height.abs() >= reading.height.abs() { return }
  @furthest = Peak { board: board.number, probe_name: reading.probe.name, height: reading.height }
}
