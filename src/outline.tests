import math { tau }
import ./point { Coordinate, max_length }
import ./samples { l_shape, points, small_shapes }

test "an L has its edges and its inside, but not its notch" {
  x = each(-1, 0, 1, 79_999, 80_000, 80_001, 160_000, 160_001)
  y = each(-1, 0, 1, 49_999, 50_000, 50_001, 100_000, 100_001)
  expected = (0 <= x <= 160_000 and 0 <= y <= 50_000) or (0 <= x <= 80_000 and 0 <= y <= 100_000)
  expect l_shape().contains(Point { x, y }) == expected
  expect Outline(l_shape().corners.reversed()).contains(Point { x, y }) == expected
}

test "slanted edges are exact, even on the largest board" (x: Coordinate, y: Coordinate) {
  far = max_length
  diamond = Outline([
    Point { x: far, y: 0 },
    Point { x: 0, y: far },
    Point { x: -far, y: 0 },
    Point { x: 0, y: -far },
  ])

  expect diamond.contains(Point { x, y }) == (x.abs() + y.abs() <= far)
  expect diamond.contains(Point { x, y: far - x.abs() })
}

test "the bounds reach the outermost corners" {
  expect Outline(points([(1, 2), (-3, 4), (5, 9)])).bounds
    == Bounds { left: -3000, right: 5000, bottom: 2000, top: 9000 }
}

test "the first corner may be repeated at the end" {
  expect Outline(points([(0, 0), (9, 0), (0, 9), (0, 0)])).contains(Point { x: 1, y: 1 })
}

test "an outline needs an area, and corners that are in order" {
  expect Outline([]) fails :no_area
  expect Outline(points([(1, 1), (1, 1), (1, 1)])) fails :no_area
  expect Outline(points([(0, 0), (0, 0), (2, 2), (5, 5)])) fails :no_area
  expect Outline(points([(0, 0), (9, 0), (0, 9), (9, 9)])) fails :crossing
}

test "edges can't cross at a corner, or go around twice" {
  expect Outline(points([(0, 0), (10, 10), (10, 0), (5, 5), (0, 10)])) fails :crossing
  expect Outline(points([(0, 0), (5, 5), (10, 10), (10, 0), (5, 5), (0, 10)])) fails :crossing
  square = points([(0, 0), (10, 0), (10, 10), (0, 10)])
  expect Outline(square + square) fails :crossing
}

test "an outline that only goes back the way it came has no area" {
  expect Outline(points([(0, 0), (10, 0), (10, 10), (10, 0)])) fails :no_area
}

test "edges may touch, so a slit can lead to a hole" {
  outside = points([(0, 0), (9, 0), (9, 9), (0, 9), (0, 0)])
  board = Outline(outside + points([(3, 3), (3, 6), (6, 6), (6, 3), (3, 3)]))
  expect board.contains(Point { x: 1000, y: 5000 })
    and not board.contains(Point { x: 5000, y: 5000 })
}

// How many times the corners go anticlockwise around a place, by adding up the angles seen from it.
fn turns_around(corners: [Point], x: F64, y: F64) -> Int {
  var angle = 0.0
  for i, from in corners {
    to = corners[(i + 1) % corners.size]
    (ax, ay, bx, by) = (F64(from.x) - x, F64(from.y) - y, F64(to.x) - x, F64(to.y) - y)
    angle += (ax * by - ay * bx).atan2(ax * bx + ay * by)
  }

  (angle / tau).round().to_int() else panic("angles are finite")
}

// Whether there's an inside just to the left or the right, this share of the way along the edge.
fn Edge.borders(self, corners: [Point], share: F64) -> Bool {
  (run, rise) = (F64(@to.x - @from.x), F64(@to.y - @from.y))
  (x, y) = (F64(@from.x) + share * run, F64(@from.y) + share * rise)
  [1e-4, -1e-4].any(step => turns_around(corners, x - step * rise, y + step * run) != 0)
}

// On the grids below, every stretch between two corners has one of these, and no corner is at one.
const shares = [0.1, 0.4, 0.6, 0.9]

fn has_inside_all_along(corners: [Point]) -> Bool {
  edges_of(corners).all(edge => {
    edge.from == edge.to or shares.all(share => edge.borders(corners, share))
  })
}

// The refusal has to name two of the corners, with nothing beside the stretch between them.
fn expect_stray(corners: [Point]) {
  _ = Outline(corners) catch :stray(from, to) {
    stretch = Edge { from, to }
    expect from != to and corners.has(from) and corners.has(to)
    expect edges_of(corners).any(edge => edge.contains(from) and edge.contains(to))
    expect not shares.any(share => stretch.borders(corners, share))
    return
  }

  panic("the outline was accepted")
}

type Cell = Int where 0 <= it < 9
type Cells = List<Cell> where it.size <= 8

fn expect_as_modelled(cells: [Cell]) {
  corners = cells.map(cell => Point { x: cell % 3, y: cell / 3 })
  if has_crossing(edges_of(corners)) {
    expect Outline(corners) fails :crossing
    return
  }

  // No edge goes through any of these places, and each region has at least one of them.
  var turns = Set.of(List.filled_by(400, i => {
    turns_around(corners, 0.031 + F64(i % 20) / 10.0, 0.053 + F64(i / 20) / 10.0)
  }))

  _ = turns.swap_remove(0)
  match turns.keys() {
    [] => expect Outline(corners) fails :no_area
    [1] | [-1] if has_inside_all_along(corners) => expect Outline(corners) succeeds
    [1] | [-1] => expect_stray(corners)
    else => expect Outline(corners) fails :crossing
  }
}

// With so few places for corners, edges often touch or overlap.
test "an outline is accepted just when it goes once around some area, and nowhere else" (
  cells: Cells,
) {
  expect_as_modelled(cells)
}

// Generated corners seldom do this.
test "the model agrees about edges that cross at a corner" { expect_as_modelled([0, 8, 2, 4, 6]) }

// A detour may be a slit, or run along an edge, or leave the board, or do each for part of its way.
test "a detour out and back is accepted just when it has the inside beside it all the way" {
  corners = each(small_shapes())
  start = each(0..corners.size)
  tip = Point { x: each(0..=4), y: each(0..=4) }
  detour = corners[..start + 1] + [tip] + corners[start..]
  if has_crossing(edges_of(detour)) { return }

  if has_inside_all_along(detour) { expect Outline(detour) succeeds } else { expect_stray(detour) }
}

test "a sliver of any width is part of the board" {
  far = max_length
  tip = Point { x: far, y: far - 1 }
  sliver = Outline([Point { x: -far, y: -far }, tip, Point { x: far - 1, y: far - 2 }])
  expect sliver.contains(tip)
}
