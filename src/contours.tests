import extra/tui { Frame }

fn lines_of(value_at: fn(Int, Int) -> Int?) -> List<Text> {
  var sketch = Sketch.new(12, 3), frame = Frame.new((12, 3))
  draw(edit sketch, 5000, Pen { color: :black, rank: 1 }, value_at, (_, _) => true)
  sketch.show(edit frame)
  frame.text().lines().map(line => Text(line.trim_end()))
}

test "a contour is drawn where its level is passed, and labeled" {
  expect lines_of((x, _) => 104_000 + 100 * x) == ["    ⢸", "   105", "    ⠸"]
}

test "flat ground and unsurveyed ground have no contours" {
  expect lines_of((x, _) => if x < 9 { 105_000 } else { none }).all(line => line.is_empty())
}

test "a label doesn't hang over the edge of the map" {
  lines = lines_of((x, _) => if x < 11 { 104_000 + 100 * x } else { none })
  expect lines[1] == "    ⢸"
}
