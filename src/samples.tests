// Shapes and fixtures that several modules' tests share.
import json { Json }
import ./contact { Stroke }
import ./fixture { Fixture, parse }
import ./outline { Outline }
import ./point { Point }

// Makes points from whole millimetres.
pub fn points(millimetres: [(Int, Int)]) -> List<Point> {
  millimetres.map(((x, y)) => Point { x: x * 1000, y: y * 1000 })
}

pub fn rectangle() -> Outline { Outline(points([(0, 0), (160, 0), (160, 100), (0, 100)])) }

// The same rectangle, without its top right quarter.
pub fn l_shape() -> Outline {
  Outline(points([(0, 0), (160, 0), (160, 50), (80, 50), (80, 100), (0, 100)]))
}

// The corners of some awkward boards, which are 4 µm each way.
pub fn small_shapes() -> List<List<Point>> {
  slot: List<(Int, Int)> = [(0, 0), (4, 0), (4, 1), (1, 1), (1, 2), (4, 2), (4, 4), (0, 4)]
  slit_to_hole: List<(Int, Int)> = [
    (0, 0),
    (4, 0),
    (4, 4),
    (0, 4),
    (0, 0),
    (2, 2),
    (2, 3),
    (3, 3),
    (3, 2),
    (2, 2),
  ]
  slit_to_notch: List<(Int, Int)> = [
    (0, 0),
    (4, 0),
    (4, 1),
    (3, 2),
    (1, 2),
    (3, 2),
    (4, 3),
    (4, 4),
    (0, 4),
  ]
  corners_touch: List<(Int, Int)> = [(0, 0), (2, 0), (2, 2), (4, 2), (4, 4), (2, 4), (2, 2), (0, 2)]
  corner_on_edge: List<(Int, Int)> = [(0, 0), (4, 0), (4, 4), (2, 0), (0, 3)]
  [slot, slit_to_hole, slit_to_notch, corners_touch, corner_on_edge].map(
    corners => corners.map(((x, y)) => Point { x, y })
  )
}

pub const example_json: [u8] = embed "../examples/controller.json"

// A board that's held near its corners, with one probe on a support and two far from any. It's
// written out, so that tests can damage its text. Any other fixture is a `Layout`.
pub const fixture_json = `
  {
    "outline_mm": [[0, 0], [160, 0], [160, 100], [0, 100]],
    "supports_mm": [[5, 5], [155, 5], [155, 95], [5, 95]],
    "stroke_um": {"low": -200, "high": 300},
    "warp_um": 900,
    "tilt_um": 50,
    "probes": [
      {"name": "TP1", "at_mm": [5, 5]},
      {"name": "TP2", "at_mm": [80, 50.25]},
      {"name": "GND", "at_mm": [100, 90], "stroke_um": {"low": -100, "high": 100}}
    ]
  }
  `

// The same, with these members in its new_supports.
pub fn with_new_supports(members: Str) -> Text {
  fixture_json.replace(`"probes":`, "\"new_supports\": \{{members}}, \"probes\":")
}

// In millimetres.
pub type Position = (F64, F64)

// A fixture file, in the units that a user writes. A test names just the fields that matter to it.
pub data Layout {
  outline: List<Position> = box(160, 100),
  supports: List<Position> = [],
  stroke: Stroke = Stroke { low: -200, high: 300 },
  warp: Int = 1000,
  tilt: Int = 0,
  new_supports: NewSupports? = none,
  probes: List<TestProbe> = [],
}

pub data NewSupports { grid_mm: F64, clearance_mm: F64, keep_out_mm: List<List<Position>> = [] }
pub data TestProbe { name: Text, at_mm: Position, stroke_um: Stroke? = none }

Layout is Json {
  outline as "outline_mm",
  supports as "supports_mm",
  stroke as "stroke_um",
  warp as "warp_um",
  tilt as "tilt_um"
}

pub fn Layout.text(self) -> Text { json.encode(self) }

pub fn Layout.fixture(self) -> Fixture { parse(@text()) }

pub fn box(width: F64, height: F64) -> List<Position> {
  [(0, 0), (width, 0), (width, height), (0, height)]
}

// These are 5 mm in from the corners of the usual outline.
pub const corner_supports: List<Position> = [(5, 5), (155, 5), (155, 95), (5, 95)]

// The middle support is `miss` millimetres out of line.
pub fn near_line(miss: F64) -> List<Position> { [(5, 50), (80, 50.0 + miss), (155, 50)] }

pub fn position_of(point: Point) -> Position { (F64(point.x) / 1000.0, F64(point.y) / 1000.0) }

// Names the probes TP1, TP2 and so on.
pub fn probes_at(positions: [Position]) -> List<TestProbe> {
  List.filled_by(positions.size, i => TestProbe { name: "TP{i + 1}", at_mm: positions[i] })
}

pub fn with_own_stroke(name: Str, at_mm: Position, low: Int, high: Int) -> TestProbe {
  TestProbe { name, at_mm, stroke_um: Stroke { low, high } }
}

// The same layout, with probes in even rows and columns from edge to edge. It has to be a `box`.
pub fn Layout.with_probe_grid(self, steps: Int) -> Layout {
  (width, height) = @outline[2]
  side = steps + 1
  positions = List.filled_by(side * side, i => {
    (width * F64(i % side) / F64(steps), height * F64(i / side) / F64(steps))
  })

  Layout { ..self, probes: probes_at(positions) }
}
