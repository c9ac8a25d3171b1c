import ./board { Batch }
import ./samples { Layout, corner_supports, near_line, probes_at }

fn first_boards(layout: Layout, seed: u64, count: Int) -> List<Board> {
  batch = Batch(layout.fixture(), seed)
  List.filled_by(count, i => batch.board(i + 1))
}

fn tipping_of(layout: Layout, boards: [Board]) -> Tipping {
  var tipping = Tipping(layout.fixture())
  for board in boards { tipping.add(board) }
  tipping
}

fn off_line_by(miss: F64) -> Layout { Layout { supports: near_line(miss), warp: 750, tilt: 100 } }

test "a height exactly at the limit doesn't tip a board, and one just beyond does" {
  (y, height, tipped) =
    each((30.86, 2350, 0), (30.85, 2351, 1), (73.16, -2350, 0), (73.17, -2351, 1))
  layout = Layout { ..off_line_by(2.0), probes: probes_at([(80, y)]) }
  boards = first_boards(layout, 1, 1)
  expect boards[0].readings[0].height == height
  expect tipping_of(layout, boards).tipped_boards == tipped
}

test "the count and the furthest height match a list of every height" (seed: u64) {
  // With a few micrometres of warp, heights often tie, and often fall on the limit.
  (warp, tilt) = each((1, 0), (2, 3), (750, 100))
  layout = Layout { ..off_line_by(5.0), warp, tilt }.with_probe_grid(2)
  boards = first_boards(layout, seed, 6)
  beyond = boards
    .flat_map(board => board.readings.map(reading => {
      Peak { board: board.number, probe_name: reading.probe.name, height: reading.height }
    }))
    .filter(peak => peak.height.abs() > warp + warp + warp + tilt)

  tipping = tipping_of(layout, boards)
  expect tipping.tipped_boards == Set.of(beyond.map(peak => peak.board)).size
  expect tipping.furthest == beyond.sorted_by(peak => -peak.height.abs()).first()
}

test "supports that are spread out, or count as in a line, tip no board" (seed: u64) {
  supports = each(corner_supports, copy corner_supports[..3], near_line(0.49), [])
  layout = Layout { supports, warp: each(0, 750), tilt: 100 }.with_probe_grid(2)
  expect tipping_of(layout, first_boards(layout, seed, 2)).tipped_boards == 0
}

test "a board with no probes isn't tipped" {
  layout = off_line_by(0.51)
  tipping = tipping_of(layout, first_boards(layout, 1, 3))
  expect tipping.tipped_boards == 0 and tipping.furthest is none
}
