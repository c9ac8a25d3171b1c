// Traces contour lines through a grid of heights, by marching squares.

// A position on the grid, which may be between its nodes.
pub data Vertex { column: F64, row: F64 }

pub type Grid { columns: Size, rows: Size, heights: List<F64> }

pub fn Grid.new(columns: Size, rows: Size, height: fn(Vertex) -> F64) -> Grid {
  heights = List.filled_by(columns * rows, i => {
    height(Node { column: i % columns, row: i / columns }.vertex())
  })

  Grid { columns, rows, heights }
}

// Returns closed loops around all that's at `level` or above, to be filled by the even-odd rule.
// Where that ground reaches the grid's border, the loop follows the border.
pub fn Grid.loops(self, level: F64) -> List<List<Vertex>> {
  var loops = List<List<Vertex>>(), traced = Set<Crossing>()
  for row in 0..@rows {
    for column in 0..@columns {
      // Every loop has high ground just to its right somewhere, so it can be started there.
      start = Crossing { high: Node { column, row }, low: Node { column: column - 1, row } }
      if @reaches(start.high, level) and not @reaches(start.low, level) and not traced.has(start) {
        loops.push(@trace_loop(start, level, edit traced))
      }
    }
  }

  loops
}

data Node { column: Int, row: Int }

fn Node.vertex(self) -> Vertex { Vertex { column: F64(@column), row: F64(@row) } }

// Two neighboring nodes that the contour passes between. The low one may be off the grid.
data Crossing { high: Node, low: Node }

fn Grid.height(self, node: Node) -> F64? {
  if not (0 <= node.column < @columns and 0 <= node.row < @rows) { return none }
  @heights[node.row * @columns + node.column]
}

fn Grid.reaches(self, node: Node, level: F64) -> Bool {
  @height(node) is some(height) and height >= level
}

fn Grid.trace_loop(self, start: Crossing, level: F64, edit traced: Set<Crossing>) -> List<Vertex> {
  var vertices = List<Vertex>(), crossing = start
  loop {
    traced.add(crossing)
    if @vertex_at(crossing, level) is some(vertex) { vertices.push(vertex) }
    crossing = @next_crossing(crossing, level)
    if crossing == start { return vertices }
  }
}

// Enters the square ahead, and returns the side by which the contour leaves it.
fn Grid.next_crossing(self, crossing: Crossing, level: F64) -> Crossing {
  Crossing { high, low } = crossing
  column_step = high.row - low.row
  row_step = low.column - high.column
  past_high = Node { column: high.column + column_step, row: high.row + row_step }
  past_low = Node { column: low.column + column_step, row: low.row + row_step }
  if not @reaches(past_high, level) { return Crossing { high, low: past_high } }
  if not @reaches(past_low, level) { return Crossing { high: past_high, low: past_low } }
  Crossing { high: past_low, low }
}

// Returns none along the grid's border, where the loop is straight from one corner to the next.
fn Grid.vertex_at(self, crossing: Crossing, level: F64) -> Vertex? {
  Crossing { high, low } = crossing
  high_height = @height(high) else panic("high ground is on the grid")
  low_height = @height(low) else return if @is_corner(high) { high.vertex() } else { none }
  share = (high_height - level) / (high_height - low_height)
  Vertex {
    column: F64(high.column) + share * F64(low.column - high.column),
    row: F64(high.row) + share * F64(low.row - high.row),
  }
}

fn Grid.is_corner(self, node: Node) -> Bool {
  (node.column == 0 or node.column == @columns - 1) and (node.row == 0 or node.row == @rows - 1)
}
