// Finds the boards that the supports tip: those with a height that warp and tilt don't explain.
import ./board { Board }
import ./fixture { Fixture }

// One probe's height on one board.
pub data Peak { board: Int, probe_name: Text, height: Int }

pub type Tipping {
  pub readonly limit: Int,
  pub readonly tipped_boards: Int = 0,
  pub readonly furthest: Peak? = none,  // Of the heights that are beyond the limit.
}
  claim @tipped_boards >= 0 and (@tipped_boards > 0) == (@furthest is not none)

pub spec fn limit_for(fixture: Fixture) -> Int { 3 * fixture.warp + fixture.tilt }

pub spec fn is_tipped(board: Board, limit: Int) -> Bool {
  any reading in board.readings { reading.height > limit or reading.height < -limit }
}

spec fn Tipping.reaches(self, height: Int) -> Bool {
  @furthest is some(peak) and max(peak.height, -peak.height) >= max(height, -height)
}

// A height that's further than this from zero tips its board.
pub fn tipping_limit(fixture: Fixture) -> Int {
  claim result == limit_for(fixture)

  3 * fixture.warp + fixture.tilt
}

pub fn Tipping.new(fixture: Fixture) -> Tipping {
  claim result.limit == limit_for(fixture) and result.tipped_boards == 0

  Tipping { limit: tipping_limit(fixture) }
}

// A tie goes to the board that was added first, and then to its first probe.
pub fn Tipping.add(edit self, board: Board) {
  claim @limit == old @limit
  claim @tipped_boards == old @tipped_boards + Int(is_tipped(board, @limit))

  // The warning never understates how far a board is tipped.
  claim if old @furthest is some(peak) { @reaches(peak.height) }
  claim if is_tipped(board, @limit) {
    every reading in board.readings { @reaches(reading.height) }
  }

  reading = board.readings.max_by(each => each.height.abs()) else return
  if reading.height.abs() <= @limit { return }

  @tipped_boards += 1
  if @furthest is some(peak) and peak.height.abs() >= reading.height.abs() { return }
  @furthest = Peak { board: board.number, probe_name: reading.probe.name, height: reading.height }
}
