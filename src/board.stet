// Synthetic boards, and what each probe finds on them.
import random
import ./contact { Contact, classify }
import ./fixture { Fixture, Probe }
import ./outline { Spot }
import ./tilt { Tilt, random_tilt }
import ./warp { Plate, Warp }

// One probe on one board.
pub type Reading {
  pub readonly probe: Probe,
  pub readonly height: Int,
  pub readonly contact: Contact,
}
  claim @contact == classify(@height, @probe.stroke)

pub fn Reading.new(probe: Probe, height: Int) -> Reading {
  Reading { probe, height, contact: classify(height, probe.stroke) }
}

// How far the height is beyond the stroke, in micrometres.
pub fn Reading.overrun(self) -> Int {
  claim (result > 0) == (@contact is not :touching)

  match @contact {
    :touching => 0
    :bottomed_out => @probe.stroke.low - @height
    :lost => @height - @probe.stroke.high
  }
}

pub type Board {
  pub readonly number: Int,
  pub readonly warp: Warp,
  pub readonly tilt: Tilt,
  pub readonly readings: List<Reading>,  // In the order of the fixture's probes.
}

pub fn Board.failures(self) -> List<Reading> {
  // The summary and the marks both come from this, so it's held to the heights themselves.
  claim result == @readings.filter(reading => {
    reading.height < reading.probe.stroke.low or reading.height > reading.probe.stroke.high
  })

  @readings.filter(reading => reading.contact is not :touching)
}

// All the boards that one seed gives for one fixture.
pub type Batch { pub readonly fixture: Fixture, pub readonly seed: u64, plate: Plate }
  claim @plate.supports == @fixture.supports

pub fn Batch.new(take fixture: Fixture, seed: u64) -> Batch {
  plate = Plate(fixture.outline, fixture.supports)
  Batch { fixture, seed, plate }
}

// Each board has its own random numbers, so it doesn't depend on how many others are made.
pub fn Batch.board(self, number: Int) -> Board {
  // Every probe is read once, at the board's height there.
  claim result.readings.size == @fixture.probes.size
  claim every i, probe in @fixture.probes {
    result.readings[i].probe == probe
      and result.readings[i].height
        == result.warp.at(probe.at) + result.tilt.at(@fixture.outline.bounds, probe.at)
  }

  claim every support in @fixture.supports { result.warp.at(support) == 0 }
  claim result.tilt.size() <= @fixture.tilt

  // However warped the board is, a probe at a support is never out by more than the tolerance.
  claim every reading in result.readings {
    if @fixture.supports.has(reading.probe.at) { reading.height.abs() <= @fixture.tilt }
  }

  var rng = random.stream(@seed, number)
  warp = @plate.random_warp(@fixture.warp, edit rng)
  tilt = random_tilt(@fixture.tilt, edit rng)
  readings = @fixture.probes.map(probe => {
    Reading(probe, warp.at(probe.at) + tilt.at(@fixture.outline.bounds, probe.at))
  })

  Board { number, warp, tilt, readings }
}

// The height anywhere, for drawing. It can differ from a reading by that reading's rounding.
pub fn Batch.unrounded_height(self, board: Board, spot: Spot) -> F64 {
  board.warp.unrounded(spot) + board.tilt.unrounded(@fixture.outline.bounds, spot)
}

// Returns the lowest and the highest height on a board, as found by a survey and by its probes.
pub fn Batch.height_range(self, board: Board) -> (Int, Int) {
  surveyed = @plate.survey.map(spot => {
    @unrounded_height(board, spot).round().to_int() else panic("heights are finite")
  })

  heights = surveyed + board.readings.map(reading => reading.height)
  (some(lowest), some(highest)) = (heights.min(), heights.max()) else panic("a survey has spots")
  (lowest, highest)
}
