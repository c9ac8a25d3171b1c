fn label_places(positions: [(F64, F64)]) -> List<Text> {
  marks = positions.map(((x, y)) => Mark { name: "TP10", at: Pixel { x, y } })
  place_labels(marks).map(label => label.middle.pair())
}

test "a label goes to the right, unless a mark or the scale is there" {
  expect label_places([(100.0, 200.0)]) == ["126,200"]
  expect label_places([(100.0, 200.0), (120.0, 200.0)]) == ["74,200", "146,200"]
  expect label_places([(900.0, 200.0)]) == ["874,200"]
}

test "a label with no room is left out" {
  expect label_places(List.filled(5, (100.0, 200.0))) == ["126,200", "74,200", "100,182", "100,218"]
}
