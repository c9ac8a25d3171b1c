// Saves a fixture as a file that's ready to run.
import io
import json
import ./contact { Stroke }
import ./fixture { Fixture, Probe, SiteRules, parse }
import ./gallery { Gallery }
import ./point { millimetres, position }

pub type BadFile = taken(path: Path) | reserved(path: Path)

pub BadFile is Shown {
  fn text(self) -> Text {
    match self {
      :taken(path) => "{path} already exists, and is never replaced; choose another --save"
      :reserved(path) => "{path} is a picture's name; choose another --save"
    }
  }
}

// The file appears whole or not at all. One that's already there is the user's, even if a run saved
// it, since they may have edited or adopted it.
pub fn save(fixture: Fixture, path: Path, gallery: Gallery) {
  // No file is removed or replaced, and the only one that's made is this fixture's.
  claim never uses files except [files.read, io.save_new]
  claim before io.save_new(saved, bytes, _) { saved == path and reads_as(bytes, fixture) }
  claim if succeeds {
    io.save_new returned _
      or any io.read(from, _) returned found { from == path and reads_as(found, fixture) }
  }

  if gallery.reserves(path) { fail BadFile.reserved(path) }
  contents = file_contents(fixture)
  io.save_new(path, contents) catch io.Error { reason: :exists, .. } {
    // A command that's run again has nothing to replace.
    if not holds(path, contents) { fail BadFile.taken(path) }
  }
}

// It reads nothing but a plain file of the right size, since a pipe could keep it waiting.
fn holds(path: Path, contents: [u8]) -> Bool {
  claim if succeeds and result {
    any io.read(from, _) returned found { from == path and found == contents }
  }

  stat = io.stat(path) else return false
  stat.kind is :file and stat.size == contents.size and io.read(path) == contents
}

// Whether a run on this file would have exactly this fixture.
pub fn reads_as(source: [u8], fixture: Fixture) -> Bool {
  found = parse(source) catch _ { return false }
  found == fixture
}

fn file_contents(fixture: Fixture) -> Text {
  claim reads_as(result, fixture)

  // One wrong digit would give a layout that was never checked.
  contents = fixture_text(fixture)
  if not reads_as(contents, fixture) { panic("a saved fixture reads back as it was") }
  contents
}

fn fixture_text(fixture: Fixture) -> Text {
  var fields: List<Text> = [
    field("outline_mm", list(fixture.outline.corners.map(position))),
    field("supports_mm", list(fixture.supports.map(position))),
    field("stroke_um", stroke_text(fixture.stroke)),
    field("warp_um", "{fixture.warp}"),
    field("tilt_um", "{fixture.tilt}"),
  ]

  if fixture.site_rules is some(rules) { fields.push(field("new_supports", rules_text(rules))) }
  fields.push(field("probes", list(fixture.probes.map(probe_text))))
  "\{{indented(fields)}}\n"
}

fn rules_text(rules: SiteRules) -> Text {
  keep_outs = rules.keep_outs.map(part => "[{part.corners.map(position).join(", ")}]")
  fields = [
    field("grid_mm", millimetres(rules.grid)),
    field("clearance_mm", millimetres(rules.clearance)),
    field("keep_out_mm", list(keep_outs)),
  ]

  "\{{indented(fields)}}"
}

fn probe_text(probe: Probe) -> Text {
  var fields: List<Text> = [
    field("name", json.quote(probe.name)),
    field("at_mm", position(probe.at)),
  ]
  if probe.has_own_stroke { fields.push(field("stroke_um", stroke_text(probe.stroke))) }
  "\{{fields.join(", ")}}"
}

fn stroke_text(stroke: Stroke) -> Text { "\{\"low\": {stroke.low}, \"high\": {stroke.high}}" }

fn field(name: Str, value: Str) -> Text { "{json.quote(name)}: {value}" }

fn list(items: [Text]) -> Text { "[{indented(items)}]" }

// What goes between two brackets, with each item starting a line.
fn indented(items: [Text]) -> Text {
  if items.is_empty() { return "" }
  "\n{items.join(",\n")}".replace("\n", "\n  ") + "\n"
}
