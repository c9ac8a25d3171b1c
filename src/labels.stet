// Finds room for the names of the failed probes.
import ./symbols { dot_radius, mark_radius }
import ./view { Pixel, scale_x }

pub data Mark { name: Text, at: Pixel }
pub data Label { name: Text, middle: Pixel }

// Sizes in pixels. The viewer chooses the font, so a character's width is an estimate.
const char_width = 8.0
const label_height = 14.0
const right_limit = scale_x - 10.0

// Labels each mark that has room beside it, giving the earlier ones first choice. `dots` are the
// probes that are touching.
pub fn place_labels(marks: [Mark], dots: [Pixel]) -> List<Label> {
  var taken =
    marks.map(mark => around(mark.at, mark_radius)) + dots.map(at => around(at, dot_radius))
  var labels = List<Label>()
  for mark in marks {
    area = areas_beside(mark).first_where(area => {
      area.is_on_page() and not taken.any(other => area.overlaps(other))
    }) else continue

    labels.push(Label { name: mark.name, middle: area.middle })
    taken.push(area)
  }

  labels
}

data Area { middle: Pixel, half_width: F64, half_height: F64 }

fn around(middle: Pixel, radius: F64) -> Area {
  Area { middle, half_width: radius, half_height: radius }
}

// To the right, to the left, above and below.
fn areas_beside(mark: Mark) -> List<Area> {
  half_width = F64(mark.name.char_count()) * char_width / 2.0
  half_height = label_height / 2.0
  across = mark_radius + half_width + 1.0
  down = mark_radius + half_height + 2.0
  [(across, 0.0), (-across, 0.0), (0.0, -down), (0.0, down)].map(((x, y)) => {
    Area { middle: Pixel { x: mark.at.x + x, y: mark.at.y + y }, half_width, half_height }
  })
}

fn Area.overlaps(self, other: Area) -> Bool {
  (@middle.x - other.middle.x).abs() < @half_width + other.half_width
    and (@middle.y - other.middle.y).abs() < @half_height + other.half_height
}

fn Area.is_on_page(self) -> Bool { @half_width <= @middle.x <= right_limit - @half_width }
