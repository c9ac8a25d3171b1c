// A test fixture and the board that it holds, read from the user's JSON file.
import json { Json }
import unicode
import ./bounds { Bounds }
import ./contact { Stroke }
import ./outline { Outline }
import ./point { Coordinate, Length, Point, max_length }

// In micrometres.
pub type Allowance = Int where 0 <= it <= max_length

// A probe's own stroke may equal the fixture's, but wouldn't follow an edit to it.
pub data Probe { name: Text, at: Point, stroke: Stroke, has_own_stroke: Bool = false }

// Where a new support may go. A keep-out marks a part on the board.
pub data SiteRules { grid: Length, clearance: Length, keep_outs: List<Outline> }

const max_grid_size = 100_000

pub type Fixture {
  pub readonly outline: Outline,
  pub readonly supports: List<Point>,
  pub readonly probes: List<Probe>,
  pub readonly stroke: Stroke,  // The stroke of each probe that doesn't have its own.
  pub readonly warp: Allowance,
  pub readonly tilt: Allowance,
  pub readonly site_rules: SiteRules?,
}
  claim every probe in @probes { @outline.bounds.contains(probe.at) }

// The fixture that you'd get by appending these to the file's supports.
pub fn Fixture.with_supports(self, added: [Point]) -> Fixture {
  Fixture { ..self, supports: @supports + added }
}

// `field` is a path in the file, such as probes[2].name, and is empty for the whole file.
pub data BadFixture { field: Text, reason: Text }

data FixtureFile is Json {
  outline_mm: List<PositionEntry>,
  supports_mm: List<PositionEntry>,
  probes: List<ProbeEntry>,
  stroke_um: StrokeEntry,
  warp_um: Allowance,
  tilt_um: Allowance,
  new_supports: NewSupportsEntry?,
}

type PositionEntry = (F64, F64)  // In millimetres.
data ProbeEntry { name: Text, at_mm: PositionEntry, stroke_um: StrokeEntry? }
data StrokeEntry { low: Coordinate, high: Coordinate }

data NewSupportsEntry {
  grid_mm: F64,
  clearance_mm: F64,
  keep_out_mm: List<List<PositionEntry>> = [],
}

pub fn parse(source: [u8]) -> Fixture {
  file = json.decode_strict<FixtureFile>(source) catch e {
    fail BadFixture { field: e.path, reason: "{e.reason}" }
  }

  outline = read_outline(file.outline_mm, "outline_mm", "the board")
  stroke = read_stroke(file.stroke_um, "stroke_um")
  var supports = List<Point>()
  for i, position in file.supports_mm {
    supports.push(read_point_on(outline, position, "supports_mm[{i}]"))
  }

  probes = read_probes(file.probes, outline, stroke)
  site_rules = file.new_supports.map(entry => read_site_rules(entry, outline.bounds))
  Fixture { outline, supports, probes, stroke, warp: file.warp_um, tilt: file.tilt_um, site_rules }
}

fn read_outline(positions: [PositionEntry], field: Str, shape: Str) -> Outline {
  var corners = List<Point>()
  for i, position in positions { corners.push(read_point(position, "{field}[{i}]")) }
  Outline(corners) catch e { fail BadFixture { field, reason: e.message(shape) } }
}

fn read_site_rules(entry: NewSupportsEntry, bounds: Bounds) -> SiteRules {
  grid = read_length(entry.grid_mm, "new_supports.grid_mm")
  if bounds.grid_size(grid) > max_grid_size {
    reason = "has over {max_grid_size.with_commas()} points in the rectangle around the board"
    fail BadFixture { field: "new_supports.grid_mm", reason }
  }

  clearance = read_length(entry.clearance_mm, "new_supports.clearance_mm")
  var keep_outs = List<Outline>()
  for i, positions in entry.keep_out_mm {
    keep_outs.push(read_outline(positions, "new_supports.keep_out_mm[{i}]", "the keep-out"))
  }

  SiteRules { grid, clearance, keep_outs }
}

fn read_probes(entries: [ProbeEntry], outline: Outline, usual_stroke: Stroke) -> List<Probe> {
  claim if succeeds {
    every probe in result { outline.bounds.contains(probe.at) }
  }

  var probes = List<Probe>()
  var names = Map<Text, Text>()  // Each name as it's written, under the name without its padding.
  for i, entry in entries {
    name = entry.name
    if name.is_blank() or name.char_list().any(char => char.is_unsafe_to_print()) {
      fail BadFixture { field: "probes[{i}].name", reason: "must be one line of printable text" }
    }

    unpadded = unicode.trim(name)
    if names.get(unpadded) is some(twin) {
      fail BadFixture { field: "probes[{i}].name", reason: "another probe is named {twin}" }
    }

    names[unpadded] = name
    at = read_point_on(outline, entry.at_mm, "probes[{i}].at_mm")
    stroke = match entry.stroke_um {
      some(own) => read_stroke(own, "probes[{i}].stroke_um")
      none => usual_stroke
    }

    probes.push(Probe { name, at, stroke, has_own_stroke: entry.stroke_um is not none })
  }

  probes
}

fn read_stroke(entry: StrokeEntry, field: Str) -> Stroke {
  if entry.low > entry.high { fail BadFixture { field, reason: "low is above high" } }
  Stroke { low: entry.low, high: entry.high }
}

fn read_point_on(outline: Outline, position: PositionEntry, field: Str) -> Point {
  claim if succeeds { outline.bounds.contains(result) }

  point = read_point(position, field)
  if not outline.contains(point) { fail BadFixture { field, reason: "is off the board" } }
  point
}

fn read_point(position: PositionEntry, field: Str) -> Point {
  Point { x: read_coordinate(position.0, field), y: read_coordinate(position.1, field) }
}

fn read_coordinate(millimetres: F64, field: Str) -> Coordinate {
  micrometres(millimetres)
    else fail BadFixture { field, reason: "must be within 1,000,000 mm of the origin" }
}

fn read_length(millimetres: F64, field: Str) -> Length {
  if micrometres(millimetres) is some(length) and length > 0 { return length }
  fail BadFixture { field, reason: "must be 0.001 to 1,000,000 mm" }
}

// CAD programs export more decimal places than matter, so this rounds.
fn micrometres(millimetres: F64) -> Coordinate? {
  (millimetres * 1000.0).round().to_int(-max_length, max_length)
}
