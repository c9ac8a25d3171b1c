import ./board { Batch }
import ./fixture { parse }
import ./samples { Layout, box, example_json, fixture_json, points, with_own_stroke }

test "a probe is drawn at its place, with the symbol for its contact" {
  fixture = parse(fixture_json)
  view = View(fixture.outline.bounds)
  low = probe("mark", Reading(fixture.probes[0], -201), view).xml()
  expect low.contains("translate(66.9,636.9)") and low.contains(`class="bottomed-out"`)
  expect probe("mark", Reading(fixture.probes[0], 301), view).xml().contains(`class="lost"`)
}

test "a probe's name can't add markup" {
  fixture = parse(fixture_json.replace("TP1", "<b>&"))
  batch = Batch(fixture, 1)
  svg = draw(batch, batch.board(1)).xml()
  expect svg.contains("&lt;b&gt;&amp; touching") and not svg.contains("<b>")
}

test "only the failures are named" {
  source = fixture_json
    .replace(`"low": -100, "high": 100`, `"low": 5000, "high": 6000`)
    .replace(`"low": -200, "high": 300`, `"low": -5000, "high": 5000`)
  batch = Batch(parse(source), 1)
  svg = draw(batch, batch.board(1)).xml()
  expect svg.count(`class="name"`) == 1 and svg.contains(">GND</text>")
}

// On the page, the sample board is 5.375 pixels to the millimetre, with its corner at 40,663.75.
fn sample_picture() -> Text {
  batch = Batch(parse(fixture_json), 7)
  draw(batch, batch.board(3)).xml()
}

// Returns where each element of this class is, leaving out the key.
fn places(svg: Str, class: Str) -> List<Text> {
  svg.cut_text(`<g class="key"`).0.lines().filter_map(line => {
    rest = try line.cut_text("class=\"{class}\" transform=\"translate(").1
    "{rest.cut(')').0}"
  })
}

test "the outline, each support and each probe are drawn at their places" {
  svg = sample_picture()
  edge = "M40,663.8 900,663.8 900,126.3 40,126.3Z"
  expect svg.contains("<path class=\"edge\" d=\"{edge}\"/>")
  expect svg.contains("<clipPath id=\"board\"><path d=\"{edge}\"")
  expect places(svg, "support") == ["66.9,636.9", "873.1,636.9", "873.1,153.1", "66.9,153.1"]
  expect places(svg, "probe") == ["66.9,636.9", "470,393.7"]
  expect places(svg, "mark") == ["577.5,180"]
}

test "the contours are behind the supports, and those are behind the names and the probes" {
  svg = sample_picture()
  starts = ["contour", "edge", "support", "name", "probe", "mark"].map(class => {
    svg.find_bytes("class=\"{class}\"") else panic("nothing is drawn as {class}")
  })

  expect starts.is_sorted()
}

test "a picture says which board it is, and how to make it again" {
  svg = sample_picture()
  expect svg.contains(">Board 3: 1 of 3 probes failed</text>")
  expect svg.contains(
    ">160 × 100 mm, from above · warp 900 µm before pinning · tilt 47 µm · stroke -200 to +300 µm · seed 7<"
  )
}

test "the scale runs from the board's lowest height to its highest" {
  batch = Batch(parse(fixture_json), 1)
  board = batch.board(each(1..5))
  (lowest, highest) = batch.height_range(board)
  ticks = draw(batch, board).xml().lines().filter(line => line.contains(`H28"/>`))
  expect ticks[0].contains(">{report.signed(lowest)}<")
  expect ticks[ticks.size - 1].contains(">{report.signed(highest)}<")
}

// Returns the text between the first `start` and the next `end`.
fn between(text: Str, start: Str, end: Str) -> Text {
  rest = text.cut_text(start).1 else panic("there's no {start}")
  "{rest.cut_text(end).0}"
}

test "the scale has the map's colors from the bottom up, each under its band's top height" {
  svg = sample_picture()
  map_colors = between(svg, "<g clip-path", "</g>")
    .lines()
    .map(line => { between(line.replace("'", `"`), ` fill="`, `"`) })

  scale = between(svg, "Height (µm)", "</g>").lines()
  swatches = scale.filter(line => line.starts_with("<rect"))
  tops = swatches.map(line => between(line, ` y="`, `"`).to_int() else panic("y is whole"))
  ticks = scale.filter(line => line.contains("H28"))
  expect swatches.map(line => between(line, ` fill="`, `"`)) == map_colors
  expect tops.reversed().is_sorted()
  expect ticks[1..].map(line => between(line, "M0,", "H")) == tops.map(top => "{top}")
}

test "the key names each symbol" {
  (class, words) =
    each(("bottomed-out", "bottomed out"), ("lost", "lost"), ("touching", "touching"))
  entry = between(key().xml(), "class=\"{class}\"", "</g>")
  expect entry.ends_with(">{words}</text>")
}

test "each class of mark has the color of its own end of the stroke" {
  (class, end) = each(("bottomed-out", "low"), ("lost", "high"))
  svg = sample_picture()
  expect between(svg, "\n.{class} \{ fill: ", " }")
    == between(svg, ".stroke-{end} \{ stroke: ", ";")
}

test "where only four names fit, the mildest failure goes without" {
  probes = [("C", 30, 99), ("E", 10, 99), ("A", -99, -50), ("D", -99, -20), ("B", 40, 99)].map(
    ((name, low, high)) => with_own_stroke(name, (25, 25), low, high)
  )
  batch = Batch(Layout { outline: box(50, 50), warp: 0, probes }.fixture(), 1)
  svg = draw(batch, batch.board(1)).xml()
  expect ["A", "B", "C", "D", "E"].filter(name => not svg.contains(">{name}</text>")) == ["E"]
}

test "a probe's name can't pass for a mark" {
  name = each(any_mark, bottomed_out_mark, lost_mark).replace(`"`, `\"`)
  batch = Batch(parse(fixture_json.replace(each("TP1", "GND"), name)), 7)
  contents = file_contents(batch, batch.board(3))
  expect [any_mark, bottomed_out_mark, lost_mark].map(mark => contents.count(mark)) == [1, 0, 1]
}

// The sample picture, with a keep-out over the probe that fails, and these new supports.
fn advised_picture(added: [(Int, Int)]) -> Text {
  batch = Batch(parse(fixture_json), 7).with_supports(points(added))
  part = Outline(points([(80, 80), (120, 80), (120, 200)]))
  file_contents(batch, batch.board(3), Extras { keep_outs: [part], new_supports: points(added) })
}

test "new supports have their own symbol, and keep-outs are drawn at their places" {
  svg = advised_picture([(8, 10), (8, 20)])
  expect places(svg, "support") == places(sample_picture(), "support")
  expect places(svg, "new-support") == ["83,610", "83,556.3"]
  expect svg.contains(`<path class="keep-out" d="M470,233.8 685,233.8 685,-411.3Z"/>`)
}

test "keep-outs and new supports are in front of the contours, and behind the marks" {
  svg = advised_picture([(8, 10)])
  starts = ["contour", "keep-out", "new-support", "probe", "mark"].map(class => {
    svg.find_bytes("class=\"{class}\"") else panic("nothing is drawn as {class}")
  })

  expect starts.is_sorted()
}

test "the key has new supports and keep-outs just when there's advice, even to add none" {
  (class, words) = each(("new-support", "new support"), ("keep-out", "keep-out"))
  entries = between(advised_picture([]), `<g class="key"`, "</svg>")
  expect between(entries, "class=\"{class}\"", "</text>").ends_with(">{words}")
  expect not sample_picture().contains(class)
}

fn pixel_of(place: Str) -> Pixel {
  [x, y] = place.split(',').filter_map(number => number.to_float()) else panic("a place is a pair")
  Pixel { x, y }
}

// Returns the names that reach this near to a place, if each letter is 8 pixels wide and 14 high.
fn names_near(svg: Str, place: Str, radius: F64) -> List<Text> {
  at = pixel_of(place)
  svg.lines().filter(line => line.contains(`class="name"`)).filter_map(line => {
    name = between(line, ">", "<")
    middle = pixel_of(between(line, "translate(", ")"))
    is_near = (middle.x - at.x).abs() < 4.0 * F64(name.char_count()) + radius
      and (middle.y - at.y).abs() < 7.0 + radius
    if is_near { name } else { none }
  })
}

test "on the example's board 16, J1.2 is named clear of the dot for J1.1" {
  batch = Batch(parse(example_json), 1)
  svg = draw(batch, batch.board(16)).xml()
  expect svg.contains(`translate(201.3,626.1)"><title>J1.1 touching at -333 µm</title><circle`)
  expect svg.contains(">J1.2</text>")
  expect names_near(svg, "201.3,626.1", 3.0).is_empty()
}

// In millimetres. A name is a few long, so it often wants another probe's place.
type Offset = Int where 0 <= it <= 10
data Neighbor { x: Offset, y: Offset, is_failed: Bool }
type Crowd = List<Neighbor> where it.size <= 12

// The board is flat, so the strokes decide which probes fail.
fn crowded_picture(crowd: Crowd, letters: Str) -> Text {
  probes = List.filled_by(crowd.size, i => {
    at = (F64(80 + crowd[i].x), F64(50 + crowd[i].y))
    with_own_stroke("{letters}{i}", at, low: Int(crowd[i].is_failed), high: 9)
  })

  batch = Batch(Layout { warp: 0, probes }.fixture(), 1)
  draw(batch, batch.board(1)).xml()
}

test "every name is placed clear of every probe" (crowd: Crowd) {
  svg = crowded_picture(crowd, each("", "TP", "A_LONG_NAME"))
  for place in places(svg, "probe") { expect names_near(svg, place, 3.0).is_empty() }

  // A mark is 9 pixels each way, but its place is rounded.
  for place in places(svg, "mark") { expect names_near(svg, place, 8.8).is_empty() }
}

// The viewer chooses the font, so a name can be any size. What's drawn later is in front, and gets
// the pointer.
test "every probe is in front of every name" (crowd: Crowd) {
  svg = crowded_picture(crowd, "WWWWWWWW")
  last_name = svg.lines().find_last_where(line => line.contains(`class="name"`)) else return
  in_front = svg.lines()[last_name + 1..].join("\n")
  expect places(in_front, "probe").size + places(in_front, "mark").size == crowd.size
}
