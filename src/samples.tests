// Shapes and fixtures that several modules' tests share.
import ./outline { Outline, Point }

// Makes points from whole millimetres.
pub fn points(millimetres: [(Int, Int)]) -> List<Point> {
  millimetres.map(((x, y)) => Point { x: x * 1000, y: y * 1000 })
}

pub fn rectangle() -> Outline { Outline(points([(0, 0), (160, 0), (160, 100), (0, 100)])) }

// The same rectangle, without its top right quarter.
pub fn l_shape() -> Outline {
  Outline(points([(0, 0), (160, 0), (160, 50), (80, 50), (80, 100), (0, 100)]))
}
