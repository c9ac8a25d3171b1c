// Draws a board's heights as filled contours, and the scale that explains them.
import markup
import ./bands { Band, Level }
import ./board { Batch, Board }
import ./contours { Grid, Vertex }
import ./point { Point }
import ./report
import ./view { Pixel, View, closed_path, scale_x }

const cell_size = 8.0  // In pixels.

// The map is a little larger than the board's bounds, and has to be clipped to its outline. Each
// band is painted over those below it.
pub fn contour_map(batch: Batch, board: Board, bands: [Band], view: View) -> List<Html> {
  top_left = view.pixel(Point { x: view.bounds.left, y: view.bounds.top })
  bottom_right = view.pixel(Point { x: view.bounds.right, y: view.bounds.bottom })
  columns = nodes_across(bottom_right.x - top_left.x)
  rows = nodes_across(bottom_right.y - top_left.y)
  grid = Grid(columns, rows, vertex => {
    batch.unrounded_height(board, view.spot(place(vertex, top_left)))
  })

  var shapes: List<Html> = ["<rect width='100%' height='100%' fill='{bands[0].color.text()}'/>\n"]
  for band in bands[1..] {
    path = grid.loops(band.from.threshold())
      .map(vertices => closed_path(vertices.map(vertex => place(vertex, top_left))))
      .join("")
    shapes.push("""
      <path class="{band.from.kind.class}" fill="{band.color.text()}" fill-rule="evenodd" d="{path}"/>

      """)
  }

  shapes
}

// Leaves a spare cell on each side, so that the lines along the grid's border are clipped away.
fn nodes_across(pixels: F64) -> Int {
  3 + ((pixels / cell_size).ceil().to_int() else panic("a board fits on the page"))
}

fn place(vertex: Vertex, top_left: Pixel) -> Pixel {
  Pixel {
    x: top_left.x + (vertex.column - 1.0) * cell_size,
    y: top_left.y + (vertex.row - 1.0) * cell_size,
  }
}

// In pixels. Every band gets the same room on the scale, so that the numbers never overlap.
const swatch_height = 28

pub fn scale(bands: [Band]) -> Html {
  var swatches = List<Html>()
  var ticks: List<Html> = [tick(bands[0].from, bands.size * swatch_height)]
  for i, band in bands {
    y = (bands.size - 1 - i) * swatch_height
    swatches.push("""
      <rect y="{y}" width="22" height="{swatch_height}" fill="{band.color.text()}"/>

      """)
    ticks.push(tick(band.to, y))
  }

  """
    <g transform="translate({scale_x},140)"><text class="note" y="-16">Height (µm)</text>
    {swatches}{ticks}</g>
    """
}

fn tick(level: Level, y: Int) -> Html {
  remark = if level.kind is :plain { "" } else { " stroke end" }
  """
    <path class="{level.kind.class}" d="M0,{y}H28"/><text x="33" y="{y + 5}">{report.signed(level.height)}{remark}</text>

    """
}
