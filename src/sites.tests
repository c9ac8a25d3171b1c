import ./outline { Outline }
import ./point { max_length }
import ./samples { Layout, box, points, position_of, probes_at }

fn every_10_mm(clearance: Int, keep_outs: List<Outline> = []) -> SiteRules {
  SiteRules { grid: 10_000, clearance, keep_outs }
}

test "sites are on multiples of the grid, wherever the board is" {
  fixture = Layout { outline: [(-23, -14), (4, -14), (4, 7), (-23, 7)] }.fixture()
  expect find_sites(fixture, every_10_mm(3000))
    == points([(-20, -10), (-20, 0), (-10, -10), (-10, 0), (0, -10), (0, 0)])
}

test "a board that falls between the grid's lines has no sites" {
  layout = each(
    Layout { outline: [(1, 0), (9, 0), (9, 90), (1, 90)] },
    Layout { outline: [(0, 1), (90, 1), (90, 9), (0, 9)] },
  )

  expect find_sites(layout.fixture(), every_10_mm(1)).is_empty()
}

test "exactly the clearance from a probe or a support will do" {
  room = Layout { outline: box(20, 20) }
  layout =
    each(Layout { ..room, probes: probes_at([(13, 14)]) }, Layout { ..room, supports: [(6, 7)] })
  expect find_sites(layout.fixture(), every_10_mm(5000)) == points([(10, 10)])
  expect find_sites(layout.fixture(), every_10_mm(5001)).is_empty()
}

test "exactly the clearance from a keep-out's slanted edge, or from its corner, will do" {
  fixture = Layout { outline: box(20, 20) }.fixture()
  part = Outline(points(each([(17, 11), (9, 17), (30, 30)], [(13, 14), (16, 18), (16, 30)])))
  expect find_sites(fixture, every_10_mm(5000, [part])) == points([(10, 10)])
  expect find_sites(fixture, every_10_mm(5001, [part])).is_empty()
}

test "the distance to a slanted edge is exact, even on the largest board" {
  fixture = Layout {
    outline: [(-1e6, -1e6), (1e6, -1e6), (1e6, -125000), (-500000, 1e6), (-1e6, 1e6)],
  }.fixture()

  rules = SiteRules { grid: max_length, clearance: 500_000_000, keep_outs: [] }
  expect find_sites(fixture, rules) == points([(0, 0)])
  expect find_sites(fixture, SiteRules { ..rules, clearance: 500_000_001 }).is_empty()
}

test "a site keeps clear of a slit, which has the board on both sides" {
  fixture =
    Layout { outline: [(0, 0), (21, 0), (21, 15), (21, 0), (40, 0), (40, 20), (0, 20)] }.fixture()
  expect find_sites(fixture, every_10_mm(1000)) == points([(10, 10), (20, 10), (30, 10)])
  expect find_sites(fixture, every_10_mm(1001)) == points([(10, 10), (30, 10)])
}

test "a hole in a keep-out can have a site, and a hole in the board can't" {
  outside = points([(0, 0), (40, 0), (40, 40), (0, 40), (0, 0)])
  frame = Outline(outside + points([(15, 15), (15, 25), (25, 25), (25, 15), (15, 15)]))
  expect find_sites(Layout { outline: box(40, 40) }.fixture(), every_10_mm(1, [frame]))
    == points([(20, 20)])

  holed = Layout { outline: frame.corners.map(position_of) }.fixture()
  expect not find_sites(holed, every_10_mm(1)).has(points([(20, 20)])[0])
}

test "a keep-out that covers the board leaves no sites, however far off its edges are" {
  around = Outline(points([(-500, -500), (2000, -500), (-500, 2000)]))
  expect find_sites(Layout {}.fixture(), every_10_mm(1, [around])).is_empty()
}

// In micrometres, on a board so small that distances often come out at exactly the clearance.
type Place = Int where -2 <= it <= 14
type Gap = Int where 1 <= it <= 4
data Triangle { corners: [(Place, Place); 3] }

// The nearest point of an edge is a whole number of steps along it, if there are as many steps as
// its squared length. So this tries them all.
fn comes_within(from: Point, to: Point, point: Point, gap: Int) -> Bool {
  steps = max((to.x - from.x).pow(2) + (to.y - from.y).pow(2), 1)
  for step in 0..=steps {
    x = (from.x - point.x) * steps + (to.x - from.x) * step
    y = (from.y - point.y) * steps + (to.y - from.y) * step
    if x * x + y * y < (gap * steps).pow(2) { return true }
  }

  false
}

test "the sites are those that a walk along every edge allows" (
  triangle: Triangle,
  grid: Gap,
  clearance: Gap,
) {
  corners = triangle.corners.map(((x, y)) => Point { x, y })
  part = Outline(corners) catch _ { return }
  layout = Layout {
    outline: box(0.013, 0.012),
    supports: [(0.001, 0.002)],
    probes: probes_at([(0.012, 0.009)]),
  }

  [a, b, c] = corners else panic("a triangle has three")
  (support, probe) = (Point { x: 1, y: 2 }, Point { x: 12, y: 9 })
  obstacles = [(a, b), (b, c), (c, a), (support, support), (probe, probe)]
  var expected = List<Point>()
  for x in clearance..=13 - clearance {
    for y in clearance..=12 - clearance {
      point = Point { x, y }
      if x % grid != 0 or y % grid != 0 or part.contains(point) { continue }
      if obstacles.any(((from, to)) => comes_within(from, to, point, clearance)) { continue }
      expected.push(point)
    }
  }

  expect find_sites(layout.fixture(), SiteRules { grid, clearance, keep_outs: [part] }) == expected
}
