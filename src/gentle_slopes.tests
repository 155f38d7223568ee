// An inner pad whose slopes are flatter than those of the pads around it.
import ./measure { unit }
import ./nested_pads { building, expect_totals, expect_volumes, lot, planned }
import ./app { App }
import ./pad { Pad }
import ./plan_file
import ./survey { Survey }

// A building with slopes of 20:1. Its height is in thousandths of a foot.
fn drained(height: Int, x: Int = 200) -> Pad { Pad { ..building(0, x), height, side_slope: 2000 } }

test "a building's gentle slope doesn't come out again beyond a filled lot" {
  expect_volumes([lot(105), drained(105_500)], 0.0, 6339.9, false)
  expect_volumes([lot(105), drained(105_000)], 0.0, 6223.1, false)
  expect_volumes([lot(105)], 0.0, 6223.1, false)
}

test "nor does it run off the survey" {
  expect_volumes([lot(108), drained(108_500)], 0.0, 10_744.3, false)
}

test "nor does it come out beyond a cut lot" {
  expect_volumes([lot(95), drained(95_500)], 6106.3, 0.0, false)
  expect_volumes([lot(95), drained(94_500)], 6339.9, 0.0, false)
}

test "a gentle slope that reaches the lot's edge needs a wall there" {
  expect_volumes([lot(105), drained(105_500, x: 255)], 0.0, 6338.3, true)
}

test "the building keeps the side slope that it was given" {
  app = planned([lot(105), drained(105_500, x: 255)])
  opened = plan_file.decode(plan_file.encode(app.plan, :feet, "flat.csv"), :feet)
  expect opened.pads.has(drained(105_500, x: 255))
}

// The ground rises evenly from 80 feet at the west edge to 120 at the east.
fn on_hillside() -> App {
  flat = planned([lot(100), drained(100_500)])
  ground =
    Survey.of(:feet, flat.survey.grid, point => 80 * unit + point.x / 10) else panic("it has cells")
  App.new("Hill", ground, flat.plan)
}

test "on a hillside the totals are complete" { expect_totals(on_hillside(), 3767.0, 3883.8, false) }

test "on a hillside, b balances the site with either the lot or the building" {
  (chosen, expected, tolerance) = each((lot(100), 99_910, 2), (drained(100_500), 100_000, 10))
  var app = on_hillside()
  if app.selected_pad() != chosen { app.apply(:select(:up)) }
  app.apply(:balance)
  expect app.selected_pad() is some(pad)
    and (pad.height - expected).abs() <= tolerance
    and pad.side_slope == chosen.side_slope
  expect app.notice.starts_with("The site balances") and app.totals.is_balanced(0)
}

test "a slope that's steeper than the lot's goes on over its bank" {
  expect_volumes([Pad { ..lot(105), side_slope: 400 }, building(108, x: 258)], 0.0, 7570.3, false)
}

test "a pad that only partly overlaps the lot keeps its gentle slope" {
  expect_volumes([lot(103), Pad { ..building(105, x: 290), side_slope: 600 }], 0.0, 4288.8, true)
}
