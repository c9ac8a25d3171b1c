// Draws one board as SVG, seen from above.
import markup
import ./bands { split_into_bands }
import ./board { Batch, Board, Reading }
import ./fixture { Fixture }
import ./labels { Mark, place_labels }
import ./outline { Outline }
import ./point { Point }
import ./relief
import ./report
import ./symbols { keep_out_symbol, new_support_symbol, support_symbol, symbol }
import ./view {
  Frame, Pixel, View, around_board, caption_y, closed_path, key_y, page_height, page_width,
}

const style: Html = embed "picture_style.svg"
const extras_style: Html = embed "extras_style.svg"

// Each of these is in a picture once for each mark, or for each mark of one class. A probe's name
// can't add one, since its < is escaped.
pub const any_mark = `<g class="mark"`
pub const bottomed_out_mark = `</title><path class="bottomed-out"`
pub const lost_mark = `</title><path class="lost"`

// What --add-supports adds to a picture. `new_supports` says which of the fixture's supports to
// draw as new.
pub data Extras { keep_outs: List<Outline>, new_supports: List<Point> }

// Returns the contents of a board's SVG file.
pub fn file_contents(batch: Batch, board: Board, extras: Extras? = none) -> Text {
  claim result == draw(batch, board, extras).xml()
  claim result.count(any_mark) == board.failures().size
  claim result.count(bottomed_out_mark) == board.count(:bottomed_out)
  claim result.count(lost_mark) == board.count(:lost)

  // The proof of `draw` doesn't rule out a stray mark in the rest of the picture, or cover `xml`.
  contents = draw(batch, board, extras).xml()
  if contents.count(any_mark) != board.failures().size
      or contents.count(bottomed_out_mark) != board.count(:bottomed_out)
      or contents.count(lost_mark) != board.count(:lost) {
    panic("a picture has one mark for each failure")
  }

  contents
}

fn draw(batch: Batch, board: Board, extras: Extras? = none) -> Html {
  // The marks are all there, whole and in order.
  claim result.text().bytes.contains(source_of(marks(board, View(batch.fixture.outline.bounds))))

  view = View(batch.fixture.outline.bounds)
  layers = layers_for(batch.fixture.supports, extras, view)
  surround(backdrop(batch, board, layers, view), marks(board, view), overlay(layers))
}

spec fn source_of(elements: [Html]) -> [u8] { elements.flat_map(element => element.text().bytes) }

fn surround(take start: Html, elements: [Html], end: Html) -> Html {
  claim result.text().bytes.contains(source_of(elements))

  middle = Html.join(elements)
  prove middle.text().bytes == source_of(elements)
  start.add(middle)
  start.add(end)
  start
}

// The parts of a picture that its extras change.
data Layers { supports: List<Html>, keep_outs: Html = "", more_keys: Html = "" }

fn layers_for(supports: [Point], extras: Extras?, view: View) -> Layers {
  shown = extras else return Layers { supports: supports.map(at => support_symbol(view.pixel(at))) }
  Layers {
    supports: supports.map(at => {
      pixel = view.pixel(at)
      if shown.new_supports.has(at) { new_support_symbol(pixel) } else { support_symbol(pixel) }
    }),
    keep_outs: keep_outs(shown.keep_outs, view),
    more_keys: extras_key(),
  }
}

// The start of the file, with all that's behind the marks. A name's size depends on the viewer's
// font, so the names go behind every probe, where they can't hide one or take the pointer from it.
fn backdrop(batch: Batch, board: Board, layers: Layers, view: View) -> Html {
  fixture = batch.fixture
  edge = closed_path(fixture.outline.corners.map(corner => view.pixel(corner)))
  (lowest, highest) = batch.height_range(board)
  bands = split_into_bands(lowest, highest, fixture.stroke)
  touching = board.readings.filter(reading => reading.contact is :touching)
  dots = touching.map(reading => probe("probe", reading, view))

  """
    <svg xmlns="http://www.w3.org/2000/svg" viewBox="0 0 {page_width} {page_height}" width="{page_width}" height="{page_height}">
    <title>{report.headline(board)}</title>
    {style}
    <rect width="100%" height="100%" fill="#fff"/>
    <text class="headline" x="40" y="48">{report.headline(board)}</text>
    <text class="note" x="40" y="{caption_y}">{conditions(board, fixture, batch.seed)}</text>
    <clipPath id="board"><path d="{edge}" clip-rule="evenodd"/></clipPath>
    <g clip-path="url(#board)">{relief.contour_map(batch, board, bands, view)}</g>
    {relief.scale(bands)}
    {layers.keep_outs}<path class="edge" d="{edge}"/>
    {layers.supports}
    {names(board.failures(), touching, view)}
    {dots}

    """
}

// The end of the file, with all that's in front of the marks.
fn overlay(layers: Layers) -> Html {
  """

    {key(layers.more_keys)}
    </svg>

    """
}

fn conditions(board: Board, fixture: Fixture, seed: u64) -> Text {
  bounds = fixture.outline.bounds
  [
    "{F64(bounds.width()) / 1000.0} × {F64(bounds.height()) / 1000.0} mm, from above",
    "warp {fixture.warp} µm before pinning",
    "tilt {board.tilt.size()} µm",
    "stroke {report.stroke_ends(fixture.stroke)} µm",
    "seed {seed}",
  ].join(" · ")
}

fn marks(board: Board, view: View) -> List<Html> {
  // Each failure has one mark, and nothing else has any.
  claim result.size == board.failures().size
  claim every i, failure in board.failures() { result[i] == probe("mark", failure, view) }

  board.failures().map(reading => probe("mark", reading, view))
}

// Where the probes are crowded, the worst failures are named first.
fn names(failures: [Reading], touching: [Reading], view: View) -> List<Html> {
  worst_first = failures
    .sorted_by(reading => -reading.overrun())
    .map(reading => Mark { name: reading.probe.name, at: view.pixel(reading.probe.at) })
  dots = touching.map(reading => view.pixel(reading.probe.at))
  var texts = List<Html>()
  for label in place_labels(worst_first, dots) {
    texts.push("""
      <text class="name" transform="translate({label.middle.pair()})" y="4">{label.name}</text>

      """)
  }

  texts
}

// A viewer shows the title when the pointer is over the probe.
fn probe(role: Str, reading: Reading, view: View) -> Html {
  """
    <g class="{role}" transform="translate({view.pixel(reading.probe.at).pair()})"><title>{report.describe(reading)}</title>{symbol(reading.contact)}</g>

    """
}

// A keep-out may overhang the board by any amount, so they're cut off short of the page's text.
fn keep_outs(parts: [Outline], view: View) -> Html {
  Frame { left, right, top, bottom } = around_board
  shapes = parts.map(part => keep_out_symbol(part.corners.map(corner => view.pixel(corner))))
  """
    {extras_style}
    <clipPath id="around-board"><rect x="{left}" y="{top}" width="{right - left}" height="{bottom - top}"/></clipPath>
    <g clip-path="url(#around-board)">
    {shapes}</g>

    """
}

fn key(more: Html = "") -> Html {
  """
    <g class="key" transform="translate(48,{key_y})">
    <g>{symbol(:bottomed_out)}<text x="16" y="5">bottomed out</text></g>
    <g transform="translate(140,0)">{symbol(:lost)}<text x="16" y="5">lost</text></g>
    <g transform="translate(216,0)">{symbol(:touching)}<text x="12" y="5">touching</text></g>
    {support_symbol(Pixel { x: 326.0, y: 0.0 })}<text x="342" y="5">support</text>
    {more}</g>
    """
}

fn extras_key() -> Html {
  swatch =
    [(560.0, -8.0), (584.0, -8.0), (584.0, 8.0), (560.0, 8.0)].map(((x, y)) => Pixel { x, y })
  """
    {new_support_symbol(Pixel { x: 432.0, y: 0.0 })}<text x="448" y="5">new support</text>
    {keep_out_symbol(swatch)}<text x="592" y="5">keep-out</text>

    """
}
