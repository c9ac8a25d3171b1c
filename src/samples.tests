// Shapes and fixtures that several modules' tests share.
import ./outline { Outline, Point }

// Makes points from whole millimetres.
pub fn points(millimetres: [(Int, Int)]) -> List<Point> {
  millimetres.map(((x, y)) => Point { x: x * 1000, y: y * 1000 })
}

pub fn rectangle() -> Outline { Outline(points([(0, 0), (160, 0), (160, 100), (0, 100)])) }

// The same rectangle, without its top right quarter.
pub fn l_shape() -> Outline {
  Outline(points([(0, 0), (160, 0), (160, 50), (80, 50), (80, 100), (0, 100)]))
}

// A board that's held near its corners, with one probe on a support and two far from any.
pub const fixture_json = `
  {
    "outline_mm": [[0, 0], [160, 0], [160, 100], [0, 100]],
    "supports_mm": [[5, 5], [155, 5], [155, 95], [5, 95]],
    "stroke_um": {"low": -200, "high": 300},
    "warp_um": 900,
    "tilt_um": 50,
    "probes": [
      {"name": "TP1", "at_mm": [5, 5]},
      {"name": "TP2", "at_mm": [80, 50.25]},
      {"name": "GND", "at_mm": [100, 90], "stroke_um": {"low": -100, "high": 100}}
    ]
  }
  `
