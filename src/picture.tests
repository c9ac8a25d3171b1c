import ./board { Batch }
import ./fixture { parse }
import ./samples { fixture_json }

test "a probe is drawn at its place, with the symbol for its contact" {
  fixture = parse(fixture_json)
  view = View(fixture.outline.bounds)
  low = probe("mark", Reading(fixture.probes[0], -201), view).xml()
  expect low.contains("translate(66.9,636.9)") and low.contains(`class="bottomed-out"`)
  expect probe("mark", Reading(fixture.probes[0], 301), view).xml().contains(`class="lost"`)
}

test "a probe's name can't add markup" {
  fixture = parse(fixture_json.replace("TP1", "<b>&"))
  batch = Batch(fixture, 1)
  svg = draw(batch, batch.board(1)).xml()
  expect svg.contains("&lt;b&gt;&amp; touching") and not svg.contains("<b>")
}

test "only the failures are named" {
  source = fixture_json
    .replace(`"low": -100, "high": 100`, `"low": 5000, "high": 6000`)
    .replace(`"low": -200, "high": 300`, `"low": -5000, "high": 5000`)
  batch = Batch(parse(source), 1)
  svg = draw(batch, batch.board(1)).xml()
  expect svg.count(`class="name"`) == 1 and svg.contains(">GND</text>")
}
