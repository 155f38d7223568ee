import extra/tui { Frame }
import ./plan { Plan }
import ./sites { flat_site, square_pad }

fn app_with_pad(height: Int) -> App {
  App.new("Flat", flat_site(), Plan { pads: [square_pad(30, 60, 20, height)] })
}

fn drawn(app: App) -> Text {
  var sketch = Sketch.new(50, 16), frame = Frame.new((50, 16))
  _ = draw(edit sketch, app)
  sketch.show(edit frame)
  frame.text()
}

test "the section goes through the selected pad, and can be turned and moved" {
  var app = app_with_pad(5)
  expect app.section_ends() == (Point { x: 0, y: 60_000 }, Point { x: 100_000, y: 60_000 })
  app.apply(:move_section(:down))
  expect app.section_ends().0.y == 59_000
  app.apply(:turn_section)
  expect app.section_ends() == (Point { x: 30_000, y: 0 }, Point { x: 30_000, y: 100_000 })
}

test "a station has the ground before and after" {
  expect station_at(app_with_pad(5), Point { x: 44_000, y: 60_000 })
    == Station { ground: 0, finished: 3000 }
}

test "fill is solid and cut is hatched" {
  expect drawn(app_with_pad(5)).contains("⣿⣿⣿⣿") and not drawn(app_with_pad(5)).contains("⡇⡇⡇⡇")
  expect drawn(app_with_pad(-5)).contains("⡇⡇⡇⡇") and not drawn(app_with_pad(-5)).contains("⣿")
}

test "a line that misses the survey says so" {
  var app = app_with_pad(5), sketch = Sketch.new(50, 16)
  for _ in 0..45 { app.apply(:move_section(:up)) }
  expect draw(edit sketch, app)[0].text.contains("off the survey")
}
