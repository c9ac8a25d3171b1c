// Totals over all the boards of a run.
import ./board { Board, Reading }
import ./fixture { Probe }

// What one probe found, over all the boards.
pub data Tally { probe: Probe, lowest: Int, highest: Int, bottomed_out: Int = 0, lost: Int = 0 }

pub fn Tally.failures(self) -> Int { @bottomed_out + @lost }

fn Tally.add(edit self, reading: Reading) {
  @lowest = min(@lowest, reading.height)
  @highest = max(@highest, reading.height)
  match reading.contact {
    :touching => {}
    :bottomed_out => @bottomed_out += 1
    :lost => @lost += 1
  }
}

pub type Summary {
  pub readonly boards: Int = 0,
  pub readonly failed_boards: Int = 0,
  pub readonly failures: Int = 0,
  pub readonly tallies: List<Tally> = [],  // In the order of the fixture's probes.
}

pub fn Summary.new() -> Summary {
  claim result.boards == 0 and result.failed_boards == 0 and result.failures == 0

  Summary {}
}

// All the boards must come from one fixture.
pub fn Summary.add(edit self, board: Board) {
  claim @boards == old @boards + 1
  claim @failures == old @failures + board.failures().size
  claim @failed_boards == old @failed_boards + (if board.failures().is_empty() { 0 } else { 1 })

  if @boards == 0 {
    @tallies = board.readings.map(reading => {
      Tally { probe: reading.probe, lowest: reading.height, highest: reading.height }
    })
  }

  for i, reading in board.readings { @tallies[i].add(reading) }
  failures = board.failures().size
  @boards += 1
  @failures += failures
  if failures > 0 { @failed_boards += 1 }
}
