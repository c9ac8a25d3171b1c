// Shapes and fixtures that several modules' tests share.
import ./fixture { Fixture, parse }
import ./outline { Outline, Point }

// Makes points from whole millimetres.
pub fn points(millimetres: [(Int, Int)]) -> List<Point> {
  millimetres.map(((x, y)) => Point { x: x * 1000, y: y * 1000 })
}

pub fn rectangle() -> Outline { Outline(points([(0, 0), (160, 0), (160, 100), (0, 100)])) }

// The same rectangle, without its top right quarter.
pub fn l_shape() -> Outline {
  Outline(points([(0, 0), (160, 0), (160, 50), (80, 50), (80, 100), (0, 100)]))
}

// The corners of some awkward boards, which are 4 µm each way.
pub fn small_shapes() -> List<List<Point>> {
  slot: List<(Int, Int)> = [(0, 0), (4, 0), (4, 1), (1, 1), (1, 2), (4, 2), (4, 4), (0, 4)]
  slit_to_hole: List<(Int, Int)> = [
    (0, 0),
    (4, 0),
    (4, 4),
    (0, 4),
    (0, 0),
    (2, 2),
    (2, 3),
    (3, 3),
    (3, 2),
    (2, 2),
  ]
  slit_to_notch: List<(Int, Int)> = [
    (0, 0),
    (4, 0),
    (4, 1),
    (3, 2),
    (1, 2),
    (3, 2),
    (4, 3),
    (4, 4),
    (0, 4),
  ]
  corners_touch: List<(Int, Int)> = [(0, 0), (2, 0), (2, 2), (4, 2), (4, 4), (2, 4), (2, 2), (0, 2)]
  corner_on_edge: List<(Int, Int)> = [(0, 0), (4, 0), (4, 4), (2, 0), (0, 3)]
  [slot, slit_to_hole, slit_to_notch, corners_touch, corner_on_edge].map(
    corners => corners.map(((x, y)) => Point { x, y })
  )
}

// A board that's held near its corners, with one probe on a support and two far from any.
pub const fixture_json = `
  {
    "outline_mm": [[0, 0], [160, 0], [160, 100], [0, 100]],
    "supports_mm": [[5, 5], [155, 5], [155, 95], [5, 95]],
    "stroke_um": {"low": -200, "high": 300},
    "warp_um": 900,
    "tilt_um": 50,
    "probes": [
      {"name": "TP1", "at_mm": [5, 5]},
      {"name": "TP2", "at_mm": [80, 50.25]},
      {"name": "GND", "at_mm": [100, 90], "stroke_um": {"low": -100, "high": 100}}
    ]
  }
  `

// The same, with these members in its new_supports.
pub fn with_new_supports(members: Str) -> Text {
  fixture_json.replace(`"probes":`, "\"new_supports\": \{{members}}, \"probes\":")
}

// A fixture for a rectangular board. Positions are in millimetres, and heights in micrometres.
pub data Layout {
  width: F64 = 160.0,
  height: F64 = 100.0,
  supports: List<(F64, F64)> = [],
  probes: List<(F64, F64)> = [],
  warp: Int = 1000,
  tilt: Int = 0,
  new_supports: Text = "null",
}

pub fn Layout.fixture(self) -> Fixture {
  supports = @supports.map(((x, y)) => "[{x}, {y}]")
  probes = @probes.map(((x, y)) => "\{\"name\": \"{x} {y}\", \"at_mm\": [{x}, {y}]}")
  parse("""
    \{
      "outline_mm": [[0, 0], [{@width}, 0], [{@width}, {@height}], [0, {@height}]],
      "supports_mm": [{supports.join(", ")}],
      "stroke_um": \{"low": -200, "high": 300},
      "warp_um": {@warp},
      "tilt_um": {@tilt},
      "new_supports": {@new_supports},
      "probes": [{probes.join(", ")}]
    }
    """)
}

// The same layout, with probes in even rows and columns from edge to edge.
pub fn Layout.with_probe_grid(self, steps: Int) -> Layout {
  side = steps + 1
  probes = List.filled_by(side * side, i => {
    (@width * F64(i % side) / F64(steps), @height * F64(i / side) / F64(steps))
  })

  Layout { ..self, probes }
}
