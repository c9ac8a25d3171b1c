// Scores a new support at each of many sites. The scores are exactly those of `score`, but work is
// shared: a board is made once for all the sites, and a layout is set up once for many boards.
import parallel
import ./board { Batch, Board }
import ./contact { Stroke }
import ./fixture { Fixture }
import ./free_shape { FreeShape }
import ./point { Point }
import ./score { Score, margin }
import ./tipping { tipping_limit }

// Only this many boards are held at once, so that memory doesn't grow with a run's length.
const boards_at_once = 128

const no_boards = Score { tipped_boards: 0, failed_boards: 0, failures: 0, margin: Int.max_value() }

// Returns the score of the first `count` boards for each site, with one more support there.
pub fn score_sites(batch: Batch, count: Int, sites: [Point]) -> List<Score> {
  fixture = batch.fixture
  points = fixture.probes.map(probe => probe.at)
  strokes = fixture.probes.map(probe => probe.stroke)
  limit = tipping_limit(fixture)

  var scores = List.filled(sites.size, no_boards)
  for done in 0..count by boards_at_once {
    boards = parallel.filled_by(min(boards_at_once, count - done), i => {
      LooseBoard(batch.board(done + i + 1), fixture, points)
    })

    scores.parallel_each((i, edit total) => {
      trial = batch.plate.with_support(sites[i])
      gauge = trial.gauge(points)
      for board in boards {
        warps = trial.pin(board.shape).at_each(gauge, board.free_heights)
        add_board(edit total, warps, board.tilts, strokes, limit)
      }
    })
  }

  scores
}

// All about a board that doesn't depend on its supports. The lists have an item for each probe.
data LooseBoard { shape: FreeShape, free_heights: List<F64>, tilts: List<Int> }

fn LooseBoard.new(board: Board, fixture: Fixture, points: [Point]) -> LooseBoard {
  LooseBoard {
    shape: board.warp.free,
    free_heights: board.warp.free_heights(points),
    tilts: points.map(point => board.tilt.at(fixture.outline.bounds, point)),
  }
}

// A height that's further than `limit` from zero tips the board.
fn add_board(edit total: Score, warps: [Int], tilts: [Int], strokes: [Stroke], limit: Int) {
  var failures = 0, least_margin = total.margin, furthest = 0
  for i, stroke in strokes {
    height = warps[i] + tilts[i]
    room = margin(height, stroke)
    failures += Int(room < 0)
    least_margin = min(least_margin, room)
    furthest = max(furthest, height.abs())
  }

  total.tipped_boards += Int(furthest > limit)
  total.failed_boards += Int(failures > 0)
  total.failures += failures
  total.margin = least_margin
}
