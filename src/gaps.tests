import ./outline { Outline }
import ./samples { Layout, position_of, probes_at, small_shapes }

// On one of the small shapes, no gap is so short that this many steps could miss it.
const walk_steps = 128

// Walks along the line, on a board that's magnified so that each step is a whole micrometre.
fn walks_off(corners: [Point], from: Point, to: Point) -> Bool {
  board = Outline(corners.map(at => Point { x: at.x * walk_steps, y: at.y * walk_steps }))
  for step in 0..=walk_steps {
    x = from.x * (walk_steps - step) + to.x * step
    y = from.y * (walk_steps - step) + to.y * step
    if not board.contains(Point { x, y }) { return true }
  }

  false
}

// A slow model of `is_cut_off`.
fn every_nearest_walk_goes_off(corners: [Point], supports: [Point], probe: Point) -> Bool {
  by_distance = supports.group_by(at => (at.x - probe.x).pow(2) + (at.y - probe.y).pow(2))
  least = by_distance.keys().min() else return false
  by_distance[least].all(support => walks_off(corners, probe, support))
}

// At the largest zoom, the board is as large as any can be.
fn zoomed(corners: [Point], supports: [Point], probes: [Point], zoom: Int) -> Fixture {
  places = [corners, supports, probes].map(points => {
    points.map(at => position_of(Point { x: (at.x - 2) * zoom, y: (at.y - 2) * zoom }))
  })

  Layout { outline: places[0], supports: places[1], probes: probes_at(places[2]) }.fixture()
}

fn expect_as_modelled(corners: [Point], supports: [Point], probes: [Point]) {
  var names = List<Text>()
  for i, probe in probes {
    if every_nearest_walk_goes_off(corners, supports, probe) { names.push("TP{i + 1}") }
  }

  for zoom in [1, 500_000_000] {
    forward = zoomed(corners, supports, probes, zoom)
    backward = zoomed(corners.reversed(), supports.reversed(), probes, zoom)
    for gaps in [find_gaps(forward), find_gaps(backward)] {
      expect gaps.across.map(probe => probe.name) == names
      expect gaps.probe_count == probes.size
    }
  }
}

fn points_on(corners: [Point]) -> List<Point> {
  board = Outline(corners)
  board.bounds.grid_points(1).filter(point => board.contains(point))
}

// These lines cross slits, run along edges and slits, and pass through corners.
test "a probe is across a gap just when a walk to the only support goes off the board" {
  corners = each(small_shapes())
  expect_as_modelled(corners, [each(points_on(corners))], [each(points_on(corners))])
}

type Picks = List<u8> where it.size <= 5

// With so few places, supports are often equally near, and sometimes there are none.
test "the probes across a gap are those that are cut off from all of their nearest supports" (
  supports: Picks,
  probes: Picks,
) {
  corners = each(small_shapes())
  places = points_on(corners)
  expect_as_modelled(
    corners,
    supports.map(pick => places[Int(pick) % places.size]),
    probes.map(pick => places[Int(pick) % places.size]),
  )
}
