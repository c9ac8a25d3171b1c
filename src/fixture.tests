import ./samples { fixture_json, points, rectangle }

fn parse_changed(before: Str, after: Str) -> Fixture { parse(fixture_json.replace(before, after)) }

// Returns the complaint about the sample file, once it has had one change.
fn complaint(before: Str, after: Str) -> Text {
  _ = parse_changed(before, after) catch e { return "{e.field}: {e.reason}" }
  "none"
}

test "every field is read, in micrometres" {
  fixture = parse(fixture_json)
  usual = Stroke { low: -200, high: 300 }
  expect fixture.outline.corners == rectangle().corners
  expect fixture.supports == points([(5, 5), (155, 5), (155, 95), (5, 95)])
  expect (fixture.stroke, fixture.warp, fixture.tilt) == (usual, 900, 50)
  expect fixture.probes == [
    Probe { name: "TP1", at: Point { x: 5000, y: 5000 }, stroke: usual },
    Probe { name: "TP2", at: Point { x: 80_000, y: 50_250 }, stroke: usual },
    Probe {
      name: "GND",
      at: Point { x: 100_000, y: 90_000 },
      stroke: Stroke { low: -100, high: 100 },
    },
  ]
}

test "a position is rounded to the nearest micrometre" {
  expect parse_changed("[80, 50.25]", "[1.0004, 2.5396]").probes[1].at == Point { x: 1000, y: 2540 }
}

test "a mistake is refused, with the field that it's in" {
  expect complaint("[80, 50.25]", "[80, 100.001]") == "probes[1].at_mm: is off the board"
  expect complaint("[155, 5]", "[161, 5]") == "supports_mm[1]: is off the board"
  expect complaint("[160, 0]", "[1e300, 0]")
    == "outline_mm[1]: must be within 1,000,000 mm of the origin"
  expect complaint("[0, 0], [160, 0]", "[160, 0], [0, 0]")
    .starts_with("outline_mm: has edges that cross")
  expect complaint("-200", "301") == "stroke_um: low is above high"
  expect complaint("-100", "101") == "probes[2].stroke_um: low is above high"
  expect complaint("GND", "TP1") == "probes[2].name: another probe is named TP1"
  expect complaint("GND", each("", " ", `a\nb`))
    == "probes[2].name: must be one line of printable text"
  expect complaint("900", each("-1", "1000000001")) == "warp_um: must be 0 to 1000000000"
}

// Unicode's White_Space, apart from the tabs and line breaks, which no name may hold.
const spaces = " \u{a0}\u{1680}\u{2000}\u{2001}\u{2002}\u{2003}\u{2004}\u{2005}\u{2006}\u{2007}"
  + "\u{2008}\u{2009}\u{200a}\u{202f}\u{205f}\u{3000}"

test "names that differ only by padding are one name" {
  space = each(spaces.char_list())
  padded = each("TP1{space}", "{space}TP1", " {space}TP1{space}{space}")
  expect complaint("GND", padded) == "probes[2].name: another probe is named TP1"
  expect complaint("TP1", padded.replace("TP1", "GND"))
    == "probes[2].name: another probe is named {padded.replace("TP1", "GND")}"
  expect parse(fixture_json.replace("TP1", padded).replace("TP2", "TP1  ")) fails BadFixture {
    field: "probes[1].name",
    ..,
  }
}

test "any other difference makes two names, and a name is kept as it's written" {
  // Unicode doesn't call the zero-width U+200B and U+FEFF white space.
  name = each("tp1", "TP 1", "TP\u{a0}1", "TP1\u{200b}", "\u{feff}TP1", " GND\u{a0}")
  expect parse_changed("GND", name).probes[2].name == name
}

test "a tab or a line break is refused, even as padding" {
  expect complaint("GND", each(`GND\t`, `\nGND`, "GND\u{85}", "GND\u{2028}"))
    == "probes[2].name: must be one line of printable text"
}

test "a fraction of a micrometre, or a misspelled field, isn't passed over" {
  expect parse_changed("-200", "-200.5") fails BadFixture { field: "stroke_um.low", .. }
  expect parse_changed(`"stroke_um": {"low": -100`, `"stroke": {"low": -100`) fails BadFixture {
    field: "probes[2].stroke",
    ..,
  }
}

test "a damaged file is read or refused, and never panics" (position: u16, new_byte: u8?) {
  var source = copy fixture_json.bytes
  index = Int(position) % source.size
  if new_byte is some(byte) { source[index] = byte } else { source.truncate(index) }
  _ = parse(source) catch e {
    expect not e.reason.is_empty()
    return
  }
}
