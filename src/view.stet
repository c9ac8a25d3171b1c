// Where things go on a picture's page.
import ./bounds { Bounds, Spot }
import ./point { Point }

// A position in the picture, where y goes down.
pub data Pixel { x: F64, y: F64 }

// As a path or a transform writes it.
pub fn Pixel.pair(self) -> Text { "{@x.round_to(1)},{@y.round_to(1)}" }

pub fn closed_path(pixels: [Pixel]) -> Text { "M{pixels.map(pixel => pixel.pair()).join(" ")}Z" }

pub const page_width = 1100.0
pub const page_height = 740.0

// The caption is above the board, the scale is to its right, and the key is below it.
pub const caption_y = 74.0
pub const scale_x = 940.0
pub const key_y = 712.0

pub data Frame { left: F64, right: F64, top: F64, bottom: F64 }

// What overhangs the board may go this far, and still be clear of those three.
pub const around_board = Frame {
  left: 16.0,
  right: scale_x - 16.0,
  top: caption_y + 16.0,
  bottom: key_y - 18.0,
}

// The board itself is as large as will fit in this part of that frame.
const area_middle = Pixel { x: 470.0, y: 395.0 }
const area_width = 860.0
const area_height = 560.0

pub type View { pub readonly bounds: Bounds, pixels_per_diagonal: F64 }

pub fn View.new(bounds: Bounds) -> View {
  corner = bounds.spot(Point { x: bounds.right, y: bounds.top })
  View { bounds, pixels_per_diagonal: min(area_width / corner.x, area_height / corner.y) / 2.0 }
}

pub fn View.pixel(self, point: Point) -> Pixel {
  spot = @bounds.spot(point)
  Pixel {
    x: area_middle.x + spot.x * @pixels_per_diagonal,
    y: area_middle.y - spot.y * @pixels_per_diagonal,
  }
}

pub fn View.spot(self, pixel: Pixel) -> Spot {
  Spot {
    x: (pixel.x - area_middle.x) / @pixels_per_diagonal,
    y: (area_middle.y - pixel.y) / @pixels_per_diagonal,
  }
}

test "a board fills the area without being stretched, and y is flipped" {
  wide = View(Bounds { left: 0, right: 8600, bottom: 0, top: 1000 })
  expect wide.pixel(Point { x: 0, y: 0 }).pair() == "40,445"
  expect wide.pixel(Point { x: 8600, y: 1000 }).pair() == "900,345"

  tall = View(Bounds { left: -500, right: 500, bottom: 0, top: 5600 })
  expect tall.pixel(Point { x: 500, y: 5600 }).pair() == "520,115"
}
