// Totals over all the boards of a run.
import ./board { Board, Reading }
import ./fixture { Fixture, Probe }
import ./tipping { Tipping, is_tipped, limit_for }

// What one probe found, over all the boards.
pub data Tally { probe: Probe, lowest: Int, highest: Int, bottomed_out: Int = 0, lost: Int = 0 }

pub fn Tally.failures(self) -> Int { @bottomed_out + @lost }

fn Tally.add(edit self, reading: Reading) {
  claim @bottomed_out == old @bottomed_out + Int(reading.contact is :bottomed_out)
  claim @lost == old @lost + Int(reading.contact is :lost)

  @lowest = min(@lowest, reading.height)
  @highest = max(@highest, reading.height)
  match reading.contact {
    :touching => {}
    :bottomed_out => @bottomed_out += 1
    :lost => @lost += 1
  }
}

pub type Summary {
  pub readonly boards: Int = 0,
  pub readonly failed_boards: Int = 0,
  pub readonly failures: Int = 0,
  pub readonly tallies: List<Tally> = [],  // In the order of the fixture's probes.
  pub readonly tipping: Tipping,
}
  claim @boards >= 0 and (@boards > 0 or @tallies.is_empty())

  // The two counts that are printed beside the total add up to it.
  claim @failures == @tallies.sum(tally => tally.bottomed_out) + @tallies.sum(tally => tally.lost)

pub spec fn Summary.bottomed_out(self) -> Int { @tallies.sum(tally => tally.bottomed_out) }

pub spec fn Summary.lost(self) -> Int { @tallies.sum(tally => tally.lost) }

pub fn Summary.new(fixture: Fixture) -> Summary {
  claim result.boards == 0 and result.failed_boards == 0 and result.failures == 0
  claim result.bottomed_out() == 0 and result.lost() == 0
  claim result.tipping.limit == limit_for(fixture) and result.tipping.tipped_boards == 0

  Summary { tipping: Tipping(fixture) }
}

// All the boards must come from the fixture that the summary was made for.
pub fn Summary.add(edit self, board: Board) {
  claim @boards == old @boards + 1
  claim @failures == old @failures + board.failures().size
  claim @failed_boards == old @failed_boards + (if board.failures().is_empty() { 0 } else { 1 })
  claim @bottomed_out() == (old self).bottomed_out() + board.count(:bottomed_out)
  claim @lost() == (old self).lost() + board.count(:lost)
  claim @tipping.limit == old @tipping.limit
  claim @tipping.tipped_boards == old @tipping.tipped_boards + Int(is_tipped(board, @tipping.limit))

  if @boards == 0 {
    @tallies = board.readings.map(reading => {
      Tally { probe: reading.probe, lowest: reading.height, highest: reading.height }
    })
  }

  for i, reading in board.readings {
    invariant @tallies.sum(tally => tally.bottomed_out)
      == (old self).bottomed_out()
        + board.readings[..i].count(done => done.contact == :bottomed_out)
    invariant @tallies.sum(tally => tally.lost)
      == (old self).lost() + board.readings[..i].count(done => done.contact == :lost)

    @tallies[i].add(reading)
  }

  failures = board.failures().size
  @boards += 1
  @failures += failures
  if failures > 0 { @failed_boards += 1 }
  @tipping.add(board)
}
