fn label_places(positions: [(F64, F64)], dots: [Pixel] = []) -> List<Text> {
  marks = positions.map(((x, y)) => Mark { name: "TP10", at: Pixel { x, y } })
  place_labels(marks, dots).map(label => label.middle.pair())
}

test "a label goes to the right, unless a mark or the scale is there" {
  expect label_places([(100.0, 200.0)]) == ["126,200"]
  expect label_places([(100.0, 200.0), (120.0, 200.0)]) == ["74,200", "146,200"]
  expect label_places([(900.0, 200.0)]) == ["874,200"]
}

test "a label goes to another side if a touching probe is in its way, and only then" {
  expect label_places([(100.0, 200.0)], [Pixel { x: 145.0, y: 210.0 }]) == ["74,200"]
  expect label_places([(100.0, 200.0)], [Pixel { x: 146.0, y: 200.0 }]) == ["126,200"]
}

test "a label with no room is left out" {
  expect label_places(List.filled(5, (100.0, 200.0))) == ["126,200", "74,200", "100,182", "100,218"]
}
