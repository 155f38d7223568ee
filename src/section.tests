import extra/tui { Frame }
import ./measure { Depth }
import ./pad { Pad }
import ./plan { Plan }
import ./sites { flat_site, square_pad }

fn app_with_pad(height: Int) -> App {
  App.new("Flat", flat_site(), Plan { pads: [square_pad(30, 60, 20, height)] })
}

fn paved_app(height: Int, topsoil: Depth, paving: Depth) -> App {
  pad = Pad { ..square_pad(30, 60, 20, height), paving }
  App.new("Flat", flat_site(), Plan { pads: [pad], topsoil })
}

fn drawn(app: App) -> Text { frame_of(app).text() }

fn frame_of(app: App) -> Frame {
  var sketch = Sketch.new(50, 16), frame = Frame.new((50, 16))
  _ = draw(edit sketch, app)
  sketch.show(edit frame)
  frame
}

test "the section goes through the selected pad, and can be turned and moved" {
  var app = app_with_pad(5)
  expect app.section_ends() == (Point { x: 0, y: 60_000 }, Point { x: 100_000, y: 60_000 })
  app.apply(:move_section(:down))
  expect app.section_ends().0.y == 59_000
  app.apply(:turn_section)
  expect app.section_ends() == (Point { x: 30_000, y: 0 }, Point { x: 30_000, y: 100_000 })
}

test "a station has the ground before and after" {
  expect station_at(app_with_pad(5), Point { x: 44_000, y: 60_000 })
    == Station { ground: 0, stripped: 0, subgrade: 3000, finished: 3000, is_paved: false }
}

test "fill is solid and cut is hatched" {
  expect drawn(app_with_pad(5)).contains("⣿⣿⣿⣿") and not drawn(app_with_pad(5)).contains("⡇⡇⡇⡇")
  expect drawn(app_with_pad(-5)).contains("⡇⡇⡇⡇") and not drawn(app_with_pad(-5)).contains("⣿")
}

test "a line that misses the survey says so" {
  var app = app_with_pad(5), sketch = Sketch.new(50, 16)
  for _ in 0..45 { app.apply(:move_section(:up)) }
  expect draw(edit sketch, app)[0].text.contains("off the survey")
}

test "topsoil is stripped from a pad and its slope, and put back on the slope" {
  (x, expected) = each(
    (30, Station { ground: 0, stripped: -500, subgrade: 4000, finished: 5000, is_paved: true }),
    (44, Station { ground: 0, stripped: -500, subgrade: 2500, finished: 3000, is_paved: false }),
    (70, Station { ground: 0, stripped: 0, subgrade: 0, finished: 0, is_paved: false }),
  )
  expect station_at(paved_app(5, 500, 1000), Point { x: x * unit, y: 60_000 }) == expected
}

test "a pad at grade is cut for thick paving, and filled for thin" {
  (thick, thin) = (drawn(paved_app(0, 500, 1000)), drawn(paved_app(0, 500, 100)))
  expect thick.contains("⡇⡇⡇⡇") and not thick.contains("⣿")
  expect thin.contains("⣿⣿⣿⣿") and not thin.contains("⡇⡇⡇⡇")
}

test "paving is marked across its pad, however thin it is" {
  (height, topsoil) = (each(-20, 0, 20), each<Depth>(0, 1, 500))
  runs = frame_of(paved_app(height, topsoil, each(1, 500, 10_000))).runs().flat_map(row => row)
  expect runs.filter(run => run.text.contains("═")) is [top]
    and top.text == "═".repeat(10)
    and top.style.background == palette.paving
  expect not drawn(paved_app(height, topsoil, 0)).contains("═")
}
