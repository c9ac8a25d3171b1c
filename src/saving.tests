import ./point { Coordinate, Length, Point }
import ./samples { Layout, NewSupports, fixture_json, points, with_new_supports }

test "a file has every field, the new supports last, and a line for each probe" {
  rules = `"grid_mm": 2.5396, "clearance_mm": 6, "keep_out_mm": [[[-9, -0.5], [40, 0], [0, 40]]]`
  fixture = parse(with_new_supports(rules)).with_supports(points([(90, 20), (30, 60)]))
  expect file_contents(fixture) == """
    \{
      "outline_mm": [
        [0, 0],
        [160, 0],
        [160, 100],
        [0, 100]
      ],
      "supports_mm": [
        [5, 5],
        [155, 5],
        [155, 95],
        [5, 95],
        [90, 20],
        [30, 60]
      ],
      "stroke_um": \{"low": -200, "high": 300},
      "warp_um": 900,
      "tilt_um": 50,
      "new_supports": \{
        "grid_mm": 2.54,
        "clearance_mm": 6,
        "keep_out_mm": [
          [[-9, -0.5], [40, 0], [0, 40]]
        ]
      },
      "probes": [
        \{"name": "TP1", "at_mm": [5, 5]},
        \{"name": "TP2", "at_mm": [80, 50.25]},
        \{"name": "GND", "at_mm": [100, 90], "stroke_um": \{"low": -100, "high": 100}}
      ]
    }

    """
}

test "a probe's own stroke outlasts an edit to the fixture's, though they were equal" {
  usual = `"low": -200, "high": 300`
  saved = file_contents(parse(fixture_json.replace(`"low": -100, "high": 100`, usual)))
  edited = parse(saved.replace("{usual}},\n", "\"low\": -7, \"high\": 8},\n"))
  expect edited.probes.map(probe => probe.stroke.high) == [8, 8, 300]
}

test "a name is saved as it's written" {
  name = each(`J1 "A"\2`, " 5 V ±2 % ", "Ω1\u{a0}", "\u{feff}😀", `\n`, `"}, {"`)
  fixture = parse(fixture_json.replace(`"GND"`, json.quote(name)))
  expect parse(file_contents(fixture)).probes[2].name == name
}

test "empty lists, and no rules for new supports, read back" {
  new_supports: NewSupports? = each(none, NewSupports { grid_mm: 9, clearance_mm: 1 })
  fixture = Layout { new_supports }.fixture()
  expect parse(file_contents(fixture)) == fixture
}

test "any position and length reads back" (x: Coordinate, y: Coordinate, clearance: Length) {
  // These have digits beyond the micrometre, and don't go through the code that's being tested.
  at = "[{F64(x) / 1000.0 + 0.0004}, {F64(y) / 1000.0 - 0.0004}]"
  source = with_new_supports("\"grid_mm\": 1e5, \"clearance_mm\": {F64(clearance) / 1000.0}")
    .replace(
      "[0, 0], [160, 0], [160, 100], [0, 100]",
      "[-1e6, -1e6], [1e6, -1e6], [1e6, 1e6], [-1e6, 1e6]",
    )
    .replace("[80, 50.25]", at)
  fixture = parse(source).with_supports([Point { x: y, y: x }])
  expect parse(file_contents(fixture)) == fixture
}

test "a file with one wrong digit, or a stroke that it didn't have, doesn't pass for the fixture" {
  (before, after) = each(
    ("50.25", "50.251"),
    ("900", "901"),
    ("[5, 5]}", `[5, 5], "stroke_um": {"low": -200, "high": 300}}`),
    ("probes", "probe"),
  )

  expect reads_as(fixture_json, parse(fixture_json))
  expect not reads_as(fixture_json.replace(before, after), parse(fixture_json))
}
