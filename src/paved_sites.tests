// Topsoil and paving, as the contractor sees them. The volumes are those of geometry, except that
// the cells make the banks of a lot at 105 a tenth of a yard larger.
import ./app { App }
import ./measure { Depth, unit }
import ./pad { Pad }
import ./palette
import ./plan { Plan }
import ./plan_file
import ./screens { frame_after, press }
import ./sites { field, lot, lot_with_apron, lot_with_island, parking, slab, square_pad, stripped }
import ./survey_file

test "a lot at grade is dug down for its paving, and its topsoil is spare in every view" {
  var app = stripped([parking(100)])
  for key in ["1", "2", "3", "4"] {
    expect press(edit app, key)
      .contains("Cut 555.6 cy Fill 0.0 cy Haul out 555.6 cy Spare topsoil 555.6 cy")
  }
}

test "b balances the earth under the paving, and leaves the topsoil spare" {
  var app = stripped([parking(100)])
  screen = press(edit app, "b")
  expect (app.plan.pads[0].height - 100_494).abs() <= 2
  expect screen.contains("BALANCED") and screen.contains("Spare topsoil 555.6 cy")
}

test "paving that's thinner than the topsoil needs fill" {
  var app = stripped([parking(100, 250)])
  expect press(edit app, "").contains("Cut 0.0 cy Fill 277.8 cy")
}

test "topsoil doesn't shrink, and none is spare without paving" {
  var paved = stripped([parking(105)]), unpaved = stripped([lot(105)])
  expect press(edit paved, "k".repeat(20))
    .contains("Fill 5,667.6 cy Haul in 7,084.4 cy Spare topsoil 555.6 cy")
  screen = press(edit unpaved, "")
  expect screen.contains("Fill 6,223.1 cy") and not screen.contains("Spare")
}

test "each pad of a nest is filled up to its own paving" {
  var app = stripped(lot_with_island())
  expect press(edit app, "")
    .contains("Cut 0.0 cy Fill 5,836.2 cy Haul in 5,836.2 cy Spare topsoil 548.1 cy")
}

test "an overlap has the lower pad's height and the thicker paving" {
  var app = stripped(lot_with_apron())
  screen = press(edit app, "")
  expect screen.contains("Cut 694.4 cy Fill 5.6 cy") and screen.contains("Slopes clash")
}

test "b balances a paved hillside with either the lot or the building" {
  var app = stripped([parking(100), slab(100)], field(percent: 10))
  expect press(edit app, "k".repeat(15))
    .contains("Cut 4,023.7 cy Fill 3,629.3 cy Haul in 246.1 cy Spare topsoil 555.6 cy")
  (height, margin) = if app.plan.pads[0] == parking(100) { (99_823, 2) } else { (99_520, 10) }
  expect press(edit app, "b").contains("BALANCED")
  expect (app.plan.pads[0].height - height).abs() <= margin
}

test "an old plan opens with the same totals, and the depths that it's given are saved" {
  file = `{"units":"feet","plan":{"pads":[{"x":200000,"y":175000,"width":200000,"length":150000,"height":105000,"tilt_east":0,"tilt_north":0,"side_slope":200}],"shrinkage":0},"survey":"field.csv"}`
  var app = App.new("Field", field(), plan_file.decode(file, :feet))
  expect press(edit app, "TV").contains("Fill 6,223.1 cy") and app.is_saved()
  expect press(edit app, "t".repeat(10) + "v".repeat(20)).contains("Fill 5,667.6 cy")

  saved = plan_file.encode(app.plan, :feet, "field.csv")
  app = App.new("Field", field(), plan_file.decode(saved, :feet))
  expect app.plan == Plan { pads: [parking(105)], shrinkage: 0, topsoil: 500 }
  expect press(edit app, "v").contains("Paving 1.05 ft")
  expect press(edit app, "q").contains("Save the plan before quitting?")
  _ = press(edit app, "\x1b")
  expect press(edit app, "u").contains("Paving 1 ft")
}

test "on a survey in meters, topsoil and paving are in meters" {
  var app = stripped([parking(100)], field(:meters))
  screen = press(edit app, "")
  expect screen.contains("Cut 15,000.0 m³") and screen.contains("Spare topsoil 15,000.0 m³")
}

test "the depth map goes down to the subgrade" {
  (paving, sign, legend) =
    each<(Depth, Int, Str)>((1000, -1, "cut 0.5 fill 0.5"), (200, 1, "cut 0.3 fill 0.3"))
  var app = stripped([parking(100, paving)])
  expect press(edit app, "2").contains(legend)
  expect frame_after(edit app)
    .runs()[12]
    .any(run => run.style.background == palette.depth_color(sign, 1))
}

test "a small paved pad on a wide survey is rough, and the lot on its own survey isn't" {
  wide = survey_file.parse("0 0 100\n4000 0 100\n0 3500 100\n4000 3500 100").survey
  pad = Pad { ..square_pad(2000, 1750, 25, 100), side_slope: 10_000, paving: unit }
  var coarse = App.new("Wide", wide, Plan { pads: [pad], shrinkage: 0 })
  var fine = stripped([parking(100)])
  expect press(edit coarse, "").contains("ROUGH")
  expect not press(edit fine, "").contains("ROUGH")
}
