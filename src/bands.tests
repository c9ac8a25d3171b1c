import ./contact { classify }

const stroke = Stroke { low: -200, high: 325 }

fn edges(bands: [Band]) -> List<F64> {
  [bands[0].from.threshold()] + bands.map(band => band.to.threshold())
}

test "contours are at round heights and at the stroke's ends" {
  expect edges(split_into_bands(-310, 520, stroke))
    == [-310.0, -300.0, -200.5, -100.0, 0.0, 100.0, 200.0, 300.0, 325.5, 400.0, 500.0, 520.0]
}

test "a flat board is one band" { expect edges(split_into_bands(0, 0, stroke)) == [0.0, 0.0] }

test "no band has both working and failing heights" (a: i8, b: i8, low: i8, length: u8) {
  tested_stroke = Stroke { low, high: Int(low) + length }
  bands = split_into_bands(min(a, b), max(a, b), tested_stroke)
  expect bands.size <= max_steps + 3
  for band in bands {
    first = band.from.threshold().ceil().to_int() else panic("finite")
    last = band.to.threshold().floor().to_int() else panic("finite")
    expect first <= last
    expect classify(first, tested_stroke) == classify(last, tested_stroke)
  }
}

test "too low is red, and too high is blue" {
  bands = split_into_bands(-201, 326, stroke)
  low = bands[0].color
  high = bands[bands.size - 1].color
  expect low.red() > max(low.green(), low.blue()) + 40
  expect high.blue() > max(high.red(), high.green()) + 40
}
