import ./samples { fixture_json, points, rectangle, with_new_supports }

fn parse_changed(before: Str, after: Str) -> Fixture { parse(fixture_json.replace(before, after)) }

// Returns the complaint about the sample file, once it has had one change.
fn complaint(before: Str, after: Str) -> Text {
  _ = parse_changed(before, after) catch e { return "{e.field}: {e.reason}" }
  "none"
}

test "every field is read, in micrometres" {
  fixture = parse(fixture_json)
  usual = Stroke { low: -200, high: 300 }
  expect fixture.outline.corners == rectangle().corners
  expect fixture.supports == points([(5, 5), (155, 5), (155, 95), (5, 95)])
  expect (fixture.stroke, fixture.warp, fixture.tilt) == (usual, 900, 50)
  expect fixture.probes == [
    Probe { name: "TP1", at: Point { x: 5000, y: 5000 }, stroke: usual },
    Probe { name: "TP2", at: Point { x: 80_000, y: 50_250 }, stroke: usual },
    Probe {
      name: "GND",
      at: Point { x: 100_000, y: 90_000 },
      stroke: Stroke { low: -100, high: 100 },
      has_own_stroke: true,
    },
  ]
}

test "a position is rounded to the nearest micrometre" {
  expect parse_changed("[80, 50.25]", "[1.0004, 2.5396]").probes[1].at == Point { x: 1000, y: 2540 }
}

test "a mistake is refused, with the field that it's in" {
  expect complaint("[80, 50.25]", "[80, 100.001]") == "probes[1].at_mm: is off the board"
  expect complaint("[155, 5]", "[161, 5]") == "supports_mm[1]: is off the board"
  expect complaint("[160, 0]", "[1e300, 0]")
    == "outline_mm[1]: must be within 1,000,000 mm of the origin"
  expect complaint("[0, 0], [160, 0]", "[160, 0], [0, 0]")
    .starts_with("outline_mm: has edges that cross")
  expect complaint("-200", "301") == "stroke_um: low is above high"
  expect complaint("-100", "101") == "probes[2].stroke_um: low is above high"
  expect complaint("GND", "TP1") == "probes[2].name: another probe is named TP1"
  expect complaint("GND", each("", " ", `a\nb`))
    == "probes[2].name: must be one line of printable text"
  expect complaint("900", each("-1", "1000000001")) == "warp_um: must be 0 to 1000000000"
}

// Unicode's White_Space, apart from the tabs and line breaks, which no name may hold.
const spaces = " \u{a0}\u{1680}\u{2000}\u{2001}\u{2002}\u{2003}\u{2004}\u{2005}\u{2006}\u{2007}"
  + "\u{2008}\u{2009}\u{200a}\u{202f}\u{205f}\u{3000}"

test "names that differ only by padding are one name" {
  space = each(spaces.char_list())
  padded = each("TP1{space}", "{space}TP1", " {space}TP1{space}{space}")
  expect complaint("GND", padded) == "probes[2].name: another probe is named TP1"
  expect complaint("TP1", padded.replace("TP1", "GND"))
    == "probes[2].name: another probe is named {padded.replace("TP1", "GND")}"
  expect parse(fixture_json.replace("TP1", padded).replace("TP2", "TP1  ")) fails BadFixture {
    field: "probes[1].name",
    ..,
  }
}

test "any other difference makes two names, and a name is kept as it's written" {
  // Unicode doesn't call the zero-width U+200B and U+FEFF white space.
  name = each("tp1", "TP 1", "TP\u{a0}1", "TP1\u{200b}", "\u{feff}TP1", " GND\u{a0}")
  expect parse_changed("GND", name).probes[2].name == name
}

test "a tab or a line break is refused, even as padding" {
  expect complaint("GND", each(`GND\t`, `\nGND`, "GND\u{85}", "GND\u{2028}"))
    == "probes[2].name: must be one line of printable text"
}

test "a fraction of a micrometre, or a misspelled field, isn't passed over" {
  expect parse_changed("-200", "-200.5") fails BadFixture { field: "stroke_um.low", .. }
  expect parse_changed(`"stroke_um": {"low": -100`, `"stroke": {"low": -100`) fails BadFixture {
    field: "probes[2].stroke",
    ..,
  }
}

test "the rules for new supports are optional, and rounded like positions" {
  expect parse(fixture_json).site_rules is none
  expect parse_changed(`"probes":`, `"new_supports": null, "probes":`).site_rules is none
  expect parse(with_new_supports(`"grid_mm": 2.5396, "clearance_mm": 0.0005`)).site_rules
    == SiteRules { grid: 2540, clearance: 1, keep_outs: [] }
}

// These overlap, overhang the edge, and cover a probe and a support.
const with_keep_outs = `
  "grid_mm": 10, "clearance_mm": 6,
  "keep_out_mm": [[[-9, -9], [40, 0], [0, 40]], [[0, 0], [20, 0], [20, 20]]]
  `

test "a keep-out may lie anywhere" {
  expect parse(with_new_supports(with_keep_outs)).site_rules?.keep_outs
    == [Outline(points([(-9, -9), (40, 0), (0, 40)])), Outline(points([(0, 0), (20, 0), (20, 20)]))]
}

fn rules_complaint(before: Str, after: Str) -> Text {
  _ = parse(with_new_supports(with_keep_outs.replace(before, after))) catch e {
    return "{e.field}: {e.reason}"
  }

  "none"
}

test "a mistake in new_supports is refused, with the field that it's in" {
  length = each("0", "0.0004", "-5", "1000000.001", "1e300")
  expect rules_complaint("10", length) == "new_supports.grid_mm: must be 0.001 to 1,000,000 mm"
  expect rules_complaint("6", length) == "new_supports.clearance_mm: must be 0.001 to 1,000,000 mm"
  expect rules_complaint(`"clearance_mm": 6,`, "").starts_with("new_supports.clearance_mm: ")
  expect rules_complaint("keep_out_mm", "keep_out").starts_with("new_supports.keep_out: ")
}

test "a keep-out has to follow the outline's rules" {
  expect rules_complaint("[20, 20]", "[30, 0]")
    .starts_with("new_supports.keep_out_mm[1]: needs an area")
  expect rules_complaint("[20, 20]", "[0, 20], [20, 20]")
    == "new_supports.keep_out_mm[1]: has edges that cross; list the corners in order around the keep-out"
  expect rules_complaint("[0, 40]", "[0, 2e6]")
    == "new_supports.keep_out_mm[0][2]: must be within 1,000,000 mm of the origin"
}

test "a grid may have 100,000 points around the board, and no more" {
  fine = with_new_supports(`"grid_mm": 1, "clearance_mm": 1`)
  expect parse(fine.replace("[160, 100]", "[399.999, 249]")) succeeds
  expect parse(fine.replace("[160, 100]", "[400, 249]")) fails BadFixture {
    field: "new_supports.grid_mm",
    reason: "has over 100,000 points in the rectangle around the board",
  }

  finest = with_new_supports(`"grid_mm": 0.001, "clearance_mm": 1`)
  expect parse(
    finest.replace("[160, 100]", "[1e6, 1e6]").replace("[0, 0]", "[-1e6, -1e6]")
  ) fails BadFixture { field: "new_supports.grid_mm", .. }
}

test "a damaged file is read or refused, and never panics" (position: u16, new_byte: u8?) {
  var source = concat([each(fixture_json, with_new_supports(with_keep_outs))])
  index = Int(position) % source.size
  if new_byte is some(byte) { source[index] = byte } else { source.truncate(index) }
  _ = parse(source) catch e {
    expect not e.reason.is_empty()
    return
  }
}
