import ./contact { Stroke }
import ./samples {
  Layout, NewSupports, box, corner_supports, near_line, points, position_of, probes_at,
}

// It has six sites, at x = 40, 80 and 120 and y = 40 and 80.
fn coarse(clearance: F64 = 5) -> Layout {
  Layout {
    supports: corner_supports,
    probes: probes_at([(30, 50), (75, 8), (85, 70), (130, 15)]),
    warp: 2500,
    tilt: 100,
    new_supports: NewSupports { grid_mm: 40, clearance_mm: clearance },
  }
}

fn advice_for(layout: Layout, seed: u64, count: Int, most: SupportCount) -> Advice {
  fixture = layout.fixture()
  advise(Batch(fixture, seed), count, Request(fixture, most))
}

test "a request needs new_supports, a probe and three supports" {
  (layout, field) = each(
    (Layout {}, "new_supports"),
    (Layout { ..coarse(), probes: [], supports: [] }, "probes"),
    (Layout { ..coarse(), supports: copy corner_supports[..2] }, "supports_mm"),
  )

  expect Request(layout.fixture(), 1) fails BadFixture { field: refused, .. } and refused == field
  expect Request(
    Layout { ..coarse(), supports: List.filled(3, corner_supports[0]) }.fixture(),
    1,
  ) succeeds
}

test "no support is added if no board fails, if there's no site, or if none helps" {
  (layout, site_count) = each(
    (Layout { ..coarse(), warp: 10 }, 6),
    (coarse(clearance: 60), 0),
    (Layout { ..coarse(), warp: 0, tilt: 5000 }, 6),
  )

  advice = advice_for(layout, 1, 2, 20)
  expect advice.site_count == site_count and advice.steps.is_empty()
}

test "a new support may be exactly the clearance from another, and the sites can run out" {
  (clearance, taken) = each((40.0, 2), (40.001, 1))

  // The only sites are at x = 40 and 80, halfway up.
  layout = Layout {
    outline: [(-1, -1), (121, -1), (121, 81), (-1, 81)],
    supports: box(120, 80),
    stroke: Stroke { low: -100, high: 100 },
    warp: 750,
    new_supports: NewSupports { grid_mm: 40, clearance_mm: clearance },
    probes: probes_at([(-1, 40), (121, 40), (30, 0), (90, 80)]),
  }

  advice = advice_for(layout, 1, 20, 20)
  expect (advice.site_count, advice.steps.size) == (2, taken)
  expect advice.steps.all(step => step.score.failed_boards > 0)
}

test "a tie goes to the lower x, and then to the lower y" {
  batch = Batch(Layout { ..coarse(), warp: 0 }.fixture(), 1)
  expect best_site(batch, 2, points([(80, 20), (40, 80), (40, 40), (40, 60)]))
    == points([(40, 40)])[0]
}

fn Layout.plus(self, site: Point) -> Layout {
  Layout { ..self, supports: @supports + [position_of(site)] }
}

fn counts(score: Score) -> List<Int> { [score.tipped_boards, score.failed_boards, score.failures] }

fn failed_in_second_half(layout: Layout, seed: u64, half: Int) -> Int {
  batch = Batch(layout.fixture(), seed)
  score(batch, 2 * half).failed_boards - score(batch, half).failed_boards
}

// A slow model of the rules. It writes a file for each layout, and finds its sites afresh.
fn plain_advice(given: Layout, seed: u64, count: Int, most: Int) -> Advice {
  rules = given.fixture().site_rules else panic("the layout has rules")
  var layout = given, steps = List<Step>()
  var scores: List<Score> = [score(Batch(given.fixture(), seed), count)]
  for _ in 0..most {
    sites = find_sites(layout.fixture(), rules)
    if sites.is_empty() or counts(scores[steps.size]) == [0, 0, 0] { break }
    step = sites
      .map(site => Step { site, score: score(Batch(layout.plus(site).fixture(), seed), count) })
      .sorted_by(each => counts(each.score) + [-each.score.margin, each.site.x, each.site.y])[0]
    layout = layout.plus(step.site)
    steps.push(step)
    scores.push(step.score)
  }

  best = scores.map(each => counts(each)).sorted()[0]
  kept = scores.find_where(each => counts(each) == best) else panic("the best is one of them")
  suggested = Layout { ..given, supports: copy layout.supports[..given.supports.size + kept] }
  fresh = FreshBoards {
    first: count + 1,
    last: count + count,
    failed_as_given: failed_in_second_half(given, seed, count),
    failed_as_advised: failed_in_second_half(suggested, seed, count),
  }

  Advice {
    rules,
    site_count: find_sites(given.fixture(), rules).size,
    as_given: scores[0],
    steps: copy steps[..kept],
    suggested: Batch(suggested.fixture(), seed),
    fresh: if kept == 0 { none } else { fresh },
  }
}

test "the advice is what trying each layout's own file gives" (seed: u64, shape: u8) {
  layout = match shape % 3 {
    0 => coarse()
    1 => Layout { ..coarse(), supports: near_line(3) }

    // Here each new support rules out the sites beside it.
    else => Layout {
      ..coarse(),
      new_supports: NewSupports { grid_mm: 32, clearance_mm: 33 },
      probes: probes_at([(150, 50), (5, 50)]),
      outline: box(160, 130),
    }
  }

  expect advice_for(layout, seed, 2, 3) == plain_advice(layout, seed, 2, 3)
}
