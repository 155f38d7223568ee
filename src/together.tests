// A lot that carries the pads inside it, as the contractor sees it.
import ./app { App }
import ./editing { Direction, Field }
import ./measure { unit }
import ./pad { Pad }
import ./plan { Plan }
import ./screens { down, left, press, right, up }
import ./sites { field, nest, parking, rough_pad, rough_site, slab, square_pad, stripped }
import ./survey { Survey }

fn select(edit app: App, pad: Pad) {
  expect app.plan.pads.has(pad)
  while app.selected_pad() != pad { app.apply(:select(:up)) }
}

// Opens the pads in either order, with the first of them selected and Together on.
fn together(pads: [Pad], take survey: Survey = field()) -> App {
  var app = stripped(pads, survey)
  select(edit app, pads[0])
  _ = press(edit app, "g")
  app
}

fn expect_pads(app: App, pads: [Pad]) {
  expect app.plan.pads == pads or app.plan.pads == pads.reversed()
}

fn east(pad: Pad, feet: Int) -> Pad { Pad { ..pad, x: feet * unit } }

test "the building rises with its lot until Together is off, and one u takes both back" {
  var app = together([parking(105), slab(105)])
  expect press(edit app, "").contains("Fill 5,828.8 cy")
  expect press(edit app, "f+").contains("Fill 7,239.2 cy")
  expect_pads(app, [parking(106), slab(106)])
  expect press(edit app, "u").contains("Together on")
  expect_pads(app, [parking(105), slab(105)])
  expect press(edit app, "g+").contains("Fill 7,005.7 cy")
  expect_pads(app, [parking(106), slab(105)])
}

test "the totals and the quantities follow a lot and its building up a hillside" {
  var app = together([parking(100), slab(100)], field(percent: 10))
  expect press(edit app, "k".repeat(15) + right.repeat(4))
    .contains("Cut 5,824.9 cy Fill 2,227.0 cy Haul out 3,205.0 cy")
  expect_pads(app, [east(parking(100), 220), east(slab(100), 220)])
  expect press(edit app, "4").contains("4,800 367.3 56.2")
}

test "a pad that's carried isn't rounded to the step" {
  var app = together([
    Pad { ..parking(0), x: 202_000, height: 105_030 },
    Pad { ..slab(0), x: 211_000, height: 105_550 },
  ])
  _ = press(edit app, "{right}+")
  expect_pads(app, [
    Pad { ..parking(0), x: 205_000, height: 105_100 },
    Pad { ..slab(0), x: 214_000, height: 105_620 },
  ])
}

test "a lot carries a whole nest, and a terrace leaves its lot behind" {
  pads: List<Pad> = [
    parking(105),
    Pad { ..square_pad(200, 175, 140, 0), length: 100 * unit, height: 105_200 },
    slab(105),
  ]

  var app = together(pads)
  _ = press(edit app, up)
  slid = pads.map(pad => Pad { ..pad, y: 180 * unit })
  expect_pads(app, slid)
  select(edit app, slid[1])
  _ = press(edit app, "-")
  expect_pads(app, [
    slid[0],
    Pad { ..slid[1], height: 105_100 },
    Pad { ..slid[2], height: 105_400 },
  ])
}

test "a pad at the lot's edge is carried, but not one that overlaps it or is the same rectangle" {
  (twin, island) = (parking(105, 0), square_pad(110, 125, 20, 105))
  apron = Pad { ..square_pad(300, 175, 100, 105), length: 50 * unit }
  var app = together([parking(105), slab(105), twin, apron, island])
  _ = press(edit app, right)
  expect_pads(app, [east(parking(105), 205), east(slab(105), 205), twin, apron, east(island, 115)])
}

test "a lot that slides over a pad carries it from the next key on" {
  shed = square_pad(295, 175, 20, 105)
  var app = together([parking(105), shed])
  _ = press(edit app, right)
  expect_pads(app, [east(parking(105), 205), shed])
  _ = press(edit app, left)
  expect_pads(app, [parking(105), east(shed, 290)])
}

test "size, tilt, side slope, paving and x apply to the lot alone" {
  var app = together([parking(105), slab(105)])
  _ = press(edit app, "wlensv")
  resized = Pad { ..parking(105, 1050), width: 205 * unit, length: 155 * unit }
  expect_pads(app, [Pad { ..resized, tilt_east: 5, tilt_north: 5, side_slope: 225 }, slab(105)])
  _ = press(edit app, "x")
  expect_pads(app, [slab(105)])
}

test "if a step would take a carried pad past a limit, none moves" {
  far = 1_000_000_000
  (key, lot, building) = each<(Str, Pad, Pad)>(
    ("+", parking(99_999), Pad { ..slab(0), height: 100_000 * unit }),
    ("-", parking(-99_999), Pad { ..slab(0), height: -100_000 * unit }),
    (right, east(parking(105), far - 10), east(slab(105), far)),
    (down, square_pad(0, 10 - far, 100, 105), square_pad(0, -far, 20, 105)),
  )
  var app = together([lot, building])
  expect press(edit app, key).contains("That can't go a whole step further.")
  expect_pads(app, [lot, building])
  expect press(edit app, "u").contains("nothing to undo")
}

test "b balances the site with the building carried, and one u takes both back" {
  var app = together([parking(105), slab(105)], field(percent: 10))
  expect press(edit app, "b").contains("BALANCED")
  lot = app.selected_pad() else panic("the lot is selected")
  expect app.notice == "The site balances with this pad at {app.survey.units.text(lot.height)}."
  expect_pads(app, [
    Pad { ..parking(0), height: lot.height },
    Pad { ..slab(0), height: lot.height + 500 },
  ])
  _ = press(edit app, "u")
  expect_pads(app, [parking(105), slab(105)])

  expect press(edit app, "gb").contains("BALANCED")
  expect app.plan.pads.has(slab(105))
}

test "b moves nothing if a pad that's carried would always run off, or one that isn't does" {
  (pad, reason) = each<(Pad, Str)>(
    (slab(400), "This pad or one that it carries runs off the survey at every height."),
    (square_pad(395, 175, 20, 100), "Another pad runs off the survey."),
  )
  var app = together([parking(105), pad])
  _ = press(edit app, "b")
  expect app.notice == "No workable height balances the site. {reason}" and app.is_saved()
}

test "g alone leaves the plan saved, with nothing to undo" {
  var app = together([parking(105), slab(105)])
  expect app.is_saved()
  screen = press(edit app, "u")
  expect screen.contains("nothing to undo") and screen.contains("Together on")
}

test "any key carries just the pads within the selected one's edges, in any order" (
  seeds: [u16; 6],
  order: [u8; 7],
  keys: List<(u8, Field, Direction)>,
) {
  lot = Pad { ..rough_pad(seeds[0]), width: 9001, length: 8000 }
  pads = nest(lot, seeds[1..5]) + [rough_pad(seeds[5]), Pad { ..lot, paving: 1 }]
  shuffled = List.filled_by(pads.size, at => at).sorted_by(at => order[at]).map(at => pads[at])
  var app = App.new("Rough", rough_site(0), Plan { pads: shuffled })
  app.apply(:toggle_together)
  for (choice, setting, direction) in keys {
    select(edit app, app.plan.pads[choice % pads.size])
    before = app.plan
    app.apply(:adjust(setting, direction))
    (from, to) = (before.pads[app.selected], app.plan.pads[app.selected])
    expected = before.pads.map(pad => if is_within(pad, from) {
      Pad {
        ..pad,
        x: to.x + (pad.x - from.x),
        y: to.y + (pad.y - from.y),
        height: to.height + (pad.height - from.height),
      }
    } else {
      pad
    })

    expect app.plan == Plan { ..before, pads: expected }.with_pad(app.selected, to)
  }
}

fn is_within(pad: Pad, lot: Pad) -> Bool {
  margins = [
    pad.southwest().x - lot.southwest().x,
    pad.southwest().y - lot.southwest().y,
    lot.northeast().x - pad.northeast().x,
    lot.northeast().y - pad.northeast().y,
  ]

  margins.all(margin => margin >= 0) and margins.any(margin => margin > 0)
}
