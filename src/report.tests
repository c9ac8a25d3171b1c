import ./board { Batch }
import ./fixture { parse }
import ./gaps { find_gaps }
import ./outline { Outline }
import ./point { Point }
import ./samples { Layout, fixture_json, near_line, position_of, probes_at, small_shapes }

test "the warning writes a large total as a board's first line does" {
  layout = Layout { supports: near_line(5), probes: probes_at([(40, 10)]), warp: 750, tilt: 100 }
  batch = Batch(layout.fixture(), 1)
  (level, tipped) = (batch.board(3), batch.board(4))
  var summary = Summary(batch.fixture)
  for i in 0..1000 {
    summary.add(if i < 50 { level } else { tipped })
  }

  expect warning(summary).contains(" tip 950 of 1,000 boards, ")
}

// On one of the small shapes, no gap is so short that this many steps could miss it.
const walk_steps = 128

// Walks along the line, on a board that's magnified so that each step is a whole micrometre.
fn walks_off(corners: [Point], from: Point, to: Point) -> Bool {
  board = Outline(corners.map(at => Point { x: at.x * walk_steps, y: at.y * walk_steps }))
  for step in 0..=walk_steps {
    x = from.x * (walk_steps - step) + to.x * step
    y = from.y * (walk_steps - step) + to.y * step
    if not board.contains(Point { x, y }) { return true }
  }

  false
}

fn is_cut_off(corners: [Point], supports: [Point], probe: Point) -> Bool {
  by_distance = supports.group_by(at => (at.x - probe.x).pow(2) + (at.y - probe.y).pow(2))
  least = by_distance.keys().min() else return false
  by_distance[least].all(support => walks_off(corners, probe, support))
}

// At the largest zoom, the board is as large as any can be.
fn zoomed_summary(corners: [Point], supports: [Point], probes: [Point], zoom: Int) -> Text {
  places = [corners, supports, probes].map(points => {
    points.map(at => position_of(Point { x: (at.x - 2) * zoom, y: (at.y - 2) * zoom }))
  })

  layout = Layout { outline: places[0], supports: places[1], probes: probes_at(places[2]) }
  fixture = layout.fixture()
  summary_lines(Summary(fixture), find_gaps(fixture))
}

fn expect_caution(corners: [Point], supports: [Point], probes: [Point]) {
  var expected = "\nBoards: 0 (0 with failures)\nFailures: 0 (0 bottomed out, 0 lost)\n"
  if probes.find_where(probe => is_cut_off(corners, supports, probe)) is some(first) {
    count = probes.count(probe => is_cut_off(corners, supports, probe))
    name = "TP{first + 1}"
    total = if probes.size == 1 { "1 probe" } else { "{probes.size} probes" }
    expected += """

      Caution: the nearest support is across a gap for {count} of {total}, starting with {name}.
      The bending ignores gaps, so real boards may fail more often.

      """
  }

  for zoom in [1, 500_000_000] {
    expect zoomed_summary(corners, supports, probes, zoom) == expected
    expect zoomed_summary(corners.reversed(), supports.reversed(), probes, zoom) == expected
  }
}

fn points_on(corners: [Point]) -> List<Point> {
  board = Outline(corners)
  board.bounds.grid_points(1).filter(point => board.contains(point))
}

// These lines cross slits, run along edges and slits, and pass through corners.
test "a probe brings the caution just when a walk to the only support goes off the board" {
  corners = each(small_shapes())
  expect_caution(corners, [each(points_on(corners))], [each(points_on(corners))])
}

type Picks = List<u8> where it.size <= 5

// With so few places, supports are often equally near, and sometimes there are none.
test "the caution counts the probes that are cut off from all of their nearest supports" (
  supports: Picks,
  probes: Picks,
) {
  corners = each(small_shapes())
  places = points_on(corners)
  expect_caution(
    corners,
    supports.map(pick => places[Int(pick) % places.size]),
    probes.map(pick => places[Int(pick) % places.size]),
  )
}

test "the caution writes a large total as a board's first line does" {
  probes = parse(fixture_json).probes
  expect caution(Gaps { across: List.filled(1200, probes[1]), probes: 1500 })
    .contains(" for 1200 of 1,500 probes, starting with TP2.\n")
}
