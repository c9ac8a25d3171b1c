import ./fixture { parse }
import ./samples { Layout, fixture_json, near_line, points }
import ./score { score }

fn expect_plain_scores(batch: Batch, count: Int, sites: [Point]) {
  expect score_sites(batch, count, sites)
    == sites.map(site => score(batch.with_supports([site]), count))
}

// With so few places, supports often repeat, line up or fall on a probe.
type Place = Int where 0 <= it <= 4
type Places = List<(Place, Place)> where it.size <= 6

test "each site gets the score of its own layout" (supports: Places, sites: Places, seed: u64) {
  // With a few micrometres of warp, heights often fall on the limit for tipping. With a kilometre,
  // even a tiny share of a height shows in the margin.
  (warp, tilt) = each((2, 1), (750, 100), (1_000_000_000, 1000))
  layout = Layout { supports: supports.map(((x, y)) => (F64(40 * x), F64(25 * y))), warp, tilt }
  batch = Batch(layout.with_probe_grid(2).fixture(), seed)
  expect_plain_scores(batch, 2, points(sites.map(((x, y)) => (40 * x, 25 * y))))
}

test "a site is scored as its layout is, whether or not it takes the supports out of line" (
  seed: u64,
) {
  layout = Layout { supports: near_line(0.2), warp: each(1, 750), tilt: 1 }.with_probe_grid(2)
  sites = [0, 490, 510, 2000, 30_000].map(miss => Point { x: 40_000, y: 50_000 + miss })
  expect_plain_scores(Batch(layout.fixture(), seed), 2, sites)
}

test "every board is counted once, however many are held at a time" {
  count = boards_at_once + each(0, 1)
  expect_plain_scores(Batch(parse(fixture_json), 3), count, points([(20, 20), (90, 70)]))
}

test "a height at the limit doesn't tip a board, and one at a stroke's end doesn't fail" {
  strokes = List.filled(2, Stroke { low: -50, high: 50 })
  sign = each(1, -1)
  var total = no_boards
  add_board(edit total, [40 * sign, 0], [10 * sign, 0], strokes, 50)
  expect total == Score { ..no_boards, margin: 0 }
  add_board(edit total, [41 * sign, 0], [10 * sign, 0], strokes, 50)
  expect total == Score { tipped_boards: 1, failed_boards: 1, failures: 1, margin: -1 }
}
