// Synthetic boards, and what each probe finds on them.
import random
import ./bounds { Spot }
import ./contact { Contact, classify }
import ./fixture { Allowance, Fixture, Probe }
import ./free_shape { FreeShape, random_shape }
import ./point { Point }
import ./survey { Survey }
import ./tilt { Tilt, random_tilt }
import ./warp { Plate, Warp, order_changes_no_pins }

// One probe on one board.
pub type Reading {
  pub readonly probe: Probe,
  pub readonly height: Int,
  pub readonly contact: Contact,
}
  claim @contact == classify(@height, @probe.stroke)

pub fn Reading.new(probe: Probe, height: Int) -> Reading {
  Reading { probe, height, contact: classify(height, probe.stroke) }
}

// How far the height is beyond the stroke, in micrometres.
pub fn Reading.overrun(self) -> Int {
  claim (result > 0) == (@contact is not :touching)

  match @contact {
    :touching => 0
    :bottomed_out => @probe.stroke.low - @height
    :lost => @height - @probe.stroke.high
  }
}

pub type Board {
  pub readonly number: Int,
  pub readonly warp: Warp,
  pub readonly tilt: Tilt,
  pub readonly readings: List<Reading>,  // In the order of the fixture's probes.
}

pub fn Board.failures(self) -> List<Reading> {
  // The summary and the marks both come from this, so it's held to the heights themselves.
  claim result == @readings.filter(reading => {
    reading.height < reading.probe.stroke.low or reading.height > reading.probe.stroke.high
  })

  @readings.filter(reading => reading.contact is not :touching)
}

// How many of the board's probes are in this class.
pub fn Board.count(self, contact: Contact) -> Int {
  claim result
    == @readings.count(reading => classify(reading.height, reading.probe.stroke) == contact)

  @readings.count(reading => reading.contact == contact)
}

// All the boards that one seed gives for one fixture.
pub type Batch { pub readonly fixture: Fixture, pub readonly seed: u64, pub readonly plate: Plate }
  claim @plate.supports == @fixture.supports
  claim identical(@plate.survey, Survey(@fixture.outline))

  // So a fixture gives the same boards, whether its supports were read or added later.
  claim identical(@plate, Plate(@fixture.outline, @fixture.supports))

pub fn Batch.new(take fixture: Fixture, seed: u64) -> Batch {
  plate = Plate(fixture.outline, fixture.supports)
  Batch { fixture, seed, plate }
}

// The same boards, on more supports.
pub fn Batch.with_supports(self, added: [Point]) -> Batch {
  Batch(@fixture.with_supports(added), @seed)
}

// Returns all that's random about a board: its shape before it's pinned, and its tilt. Each board
// has its own random numbers, so it doesn't depend on how many others are made.
fn arrival(
  survey: Survey,
  warp: Allowance,
  tilt: Allowance,
  seed: u64,
  number: Int,
) -> (FreeShape, Tilt) {
  var rng = random.stream(seed, number)
  shape = random_shape(survey, warp, edit rng)
  (shape, random_tilt(tilt, edit rng))
}

pub fn Batch.board(self, number: Int) -> Board {
  // It's the board that this seed and number give for the fixture's outline, warp and tilt.
  spec expected = arrival(Survey(@fixture.outline), @fixture.warp, @fixture.tilt, @seed, number)
  claim result.number == number
  claim identical(result.warp.free, expected.0) and result.tilt == expected.1
  claim identical(result.warp, @plate.pin(result.warp.free))

  // Every probe is read once, at the board's height there.
  claim every probe in @fixture.probes { result.warp.at(probe.at) returns _ }
  claim result.readings.size == @fixture.probes.size
  claim every i, probe in @fixture.probes {
    result.readings[i].probe == probe
      and result.readings[i].height
        == result.warp.at(probe.at) + result.tilt.at(@fixture.outline.bounds, probe.at)
  }

  claim every support in @fixture.supports { result.warp.at(support) == 0 }
  claim result.tilt.size() <= @fixture.tilt

  // However warped the board is, a probe at a support is never out by more than the tolerance.
  claim every reading in result.readings {
    if @fixture.supports.has(reading.probe.at) { reading.height.abs() <= @fixture.tilt }
  }

  (shape, tilt) = arrival(@plate.survey, @fixture.warp, @fixture.tilt, @seed, number)
  warp = @plate.pin(shape)
  readings = @fixture.probes.map(probe => {
    Reading(probe, warp.at(probe.at) + tilt.at(@fixture.outline.bounds, probe.at))
  })

  Board { number, warp, tilt, readings }
}

// Two layouts with one seed are tried on the same boards, whatever their supports, probes and
// strokes are.
pub proof fn layouts_get_the_same_boards(one: Batch, other: Batch, number: Int) {
  require one.seed == other.seed, one.fixture.outline == other.fixture.outline
  require one.fixture.warp == other.fixture.warp, one.fixture.tilt == other.fixture.tilt

  claim if one.board(number) returns first and other.board(number) returns second {
    identical(first.warp.free, second.warp.free) and first.tilt == second.tilt
  }
}

// One layout has one answer, however its supports are listed.
pub proof fn order_changes_no_height(one: Fixture, other: Fixture, seed: u64, number: Int) {
  require one.outline == other.outline, one.warp == other.warp, one.tilt == other.tilt
  require one.probes == other.probes, is_permutation(one.supports, other.supports)

  claim if Batch(one, seed).board(number) returns first
      and Batch(other, seed).board(number) returns second {
    every i in 0..first.readings.size { first.readings[i].height == second.readings[i].height }
  }

  order_changes_no_pins(one.outline, one.supports, other.supports)
  prove if Batch(one, seed) returns first and Batch(other, seed) returns second {
    first.plate.holds_like(second.plate)
  }

  prove if Batch(one, seed).board(number) returns first
      and Batch(other, seed).board(number) returns second {
    identical(first.warp.free, second.warp.free) and first.tilt == second.tilt
  }

  prove if Batch(one, seed).board(number) returns first
      and Batch(other, seed).board(number) returns second {
    every point: Point {
      if first.warp.at(point) returns a and second.warp.at(point) returns b { a == b }
    }
  }
}

// The height anywhere, for drawing. It can differ from a reading by that reading's rounding.
pub fn Batch.unrounded_height(self, board: Board, spot: Spot) -> F64 {
  board.warp.unrounded(spot) + board.tilt.unrounded(@fixture.outline.bounds, spot)
}

// Returns the lowest and the highest height on a board, as found by a survey and by its probes.
pub fn Batch.height_range(self, board: Board) -> (Int, Int) {
  surveyed = @plate.survey.spots.map(spot => {
    @unrounded_height(board, spot).round().to_int() else panic("heights are finite")
  })

  heights = surveyed + board.readings.map(reading => reading.height)
  (some(lowest), some(highest)) = (heights.min(), heights.max()) else panic("a survey has spots")
  (lowest, highest)
}
