import ./grid { Grid }
import ./measure { Units, unit }
import ./pad { Pad }
import ./plan { Plan }
import ./screens { down, frame_after, page_down, page_up, render }
import ./sites {
  expect_totals, expect_volumes, field, lot, lot_with_apron, lot_with_island, parking, planned,
  slab, square_pad, stripped,
}
import ./survey_file

// The lines that are left of the sidebar, with one space between each two words.
fn left_of(frame: tui.Frame) -> List<Text> {
  frame.text()
    .lines()
    .map(line => line.char_list().first_items(49).map(letter => "{letter}").join(""))
    .map(line => line.words().list().join(" "))
    .filter(line => not line.is_empty())
}

// Shows the table, and presses the keys there.
fn table_after(take app: App, keys: Str = "") -> List<Text> {
  table_in(frame_after(edit app, "4{keys}"))
}

// The table from its units down.
fn table_in(frame: tui.Frame) -> List<Text> {
  lines = left_of(frame)
  top = lines.find("Area Cut Fill Paving") else panic("the table has a heading")
  copy lines[top + 1..lines.size - 1]
}

test "a lot at grade has one row and the total" {
  expect table_after(stripped([parking(100)])) == [
    "sq ft cy cy cy",
    "1 ft of paving 30,000 555.6 0.0 1,111.1",
    "Total 30,000 555.6 0.0 1,111.1",
    "Topsoil stripped 555.6 cy",
    "Topsoil put back 0.0 cy",
    "Topsoil spare 555.6 cy",
    "Measured on 1 ft cells",
  ]
  expect table_after(stripped([parking(100)], field(:meters)))[..2]
    == ["m² m³ m³ m³", "1 m of paving 30,000 15,000.0 0.0 30,000.0"]
}

test "side slopes get their topsoil back, and shrinkage changes no figure" {
  expect table_after(stripped([parking(105)]), "k".repeat(each(0, 20)))[1..] == [
    "1 ft of paving 30,000 0.0 5,000.0 1,111.1",
    "Side slopes 7,316 0.0 667.6",
    "Total 37,316 0.0 5,667.6 1,111.1",
    "Topsoil stripped 691.0 cy",
    "Topsoil put back 135.5 cy",
    "Topsoil spare 555.6 cy",
    "Measured on 1 ft cells",
  ]
  expect table_after(stripped([lot(105)])).last_items(3)
    == ["Topsoil put back 691.0 cy", "Topsoil spare 0.0 cy", "Measured on 1 ft cells"]
}

test "a lot, a building and an island each have a row" {
  expect table_after(stripped(lot_with_island()))[1..] == [
    "0.75 ft of paving 4,800 0.0 933.3 133.3",
    "1 ft of paving 24,800 0.0 4,161.2 918.5",
    "Unpaved pads 400 0.0 74.1",
    "Side slopes 7,316 0.0 667.6",
    "Total 37,316 0.0 5,836.2 1,051.9",
    "Topsoil stripped 691.0 cy",
    "Topsoil put back 142.9 cy",
    "Topsoil spare 548.1 cy",
    "Measured on 1 ft cells",
  ]
}

test "an overlap is in the row of the thicker paving" {
  expect table_after(stripped(lot_with_apron()))[1..3]
    == ["1 ft of paving 27,500 509.3 0.0 1,018.5", "2 ft of paving 5,000 185.2 0.0 370.4"]
}

test "the banks of an unpaved pond keep the paving of the lot around it" {
  pond = Pad { ..square_pad(200, 175, 40, 99), side_slope: 400 }
  rows = table_after(stripped([parking(105), pond]))
  expect rows[1..3] == ["1 ft of paving 28,400 28.8 4,201.4 1,051.9", "Unpaved pads 1,600 59.3 0.0"]
  expect rows.has("Topsoil spare 525.9 cy")
}

test "ground where a fill slope and a cut slope offset each other exactly isn't graded" {
  (east, area, topsoil, volume) =
    each((254, "5,932", "480.2", 1703.7), (255, "6,160", "484.4", 1710.7))
  app = stripped([square_pad(145, 175, 100, 104), square_pad(east, 175, 100, 96)])
  expect_totals(app, volume, volume, true)
  rows = table_after(app)
  expect rows[2].starts_with("Side slopes {area} ") and rows.has("Topsoil stripped {topsoil} cy")
}

// A pad that's level with a field, and has half a foot of paving. Its sizes are in feet.
fn paved(width: Int, length: Int, x: Int = 200) -> Pad {
  Pad { ..square_pad(x, 175, width, 100), length: length * unit, paving: 500 }
}

test "a pad whose edges run through the cells' centers has its own area" {
  shift = each(0, 500)
  pad = Pad { ..paved(75, 55), x: 200_000 + shift, y: 175_000 + shift }
  expect table_after(planned([pad]))[1] == "0.5 ft of paving 4,125 76.4 0.0 76.4"
  expect table_after(planned([paved(5, 200)]))[1] == "0.5 ft of paving 1,000 18.5 0.0 18.5"
}

test "a pad whose edges run through the centers of 2 ft cells has its own area" {
  wide = survey_file.parse("0 0 100\n1200 0 100\n0 1050 100\n1200 1050 100").survey
  plan = Plan { pads: [Pad { ..paved(50, 30, x: 600), y: 500 * unit }] }
  expect table_after(App.new("Wide", wide, plan))[1] == "0.5 ft of paving 1,500 27.8 0.0 27.8"
}

test "two pads that abut each have their own area" {
  pads = [paved(75, 55, x: 160), Pad { ..paved(75, 55, x: 235), paving: unit }]
  expect table_after(planned(pads))[1..4] == [
    "0.5 ft of paving 4,125 76.4 0.0 76.4",
    "1 ft of paving 4,125 152.8 0.0 152.8",
    "Total 8,250 229.2 0.0 229.2",
  ]
}

test "a building of an odd size and the lot around it each have their own area" {
  building = Pad { ..slab(105), width: 75 * unit, length: 55 * unit }
  app = stripped([parking(105), building])
  expect_totals(app, 0.0, 5808.1, false)
  rows = table_after(app)
  expect rows[1] == "0.75 ft of paving 4,125 0.0 802.1 114.6"
  expect rows[2].starts_with("1 ft of paving 25,875 ")
}

test "a trench across a pad has the same cut half a foot further east" {
  trench = Pad { ..square_pad(0, 175, 3, 96), x: each(200_000, 200_500), length: 202 * unit }
  expect_volumes([square_pad(200, 175, 200, 100), trench], 105.6, 0.0, true)
}

test "the table follows the keys that edit the plan" {
  (keys, expected) = each(
    ("v", "1.05 ft of paving 30,000 611.1 0.0 1,166.7"),
    ("\tvu", "1 ft of paving 30,000 555.6 0.0 1,111.1"),
    // It's partly off the survey.
    ("f{down.repeat(6)}", "1 ft of paving 27,000 500.0 0.0 1,000.0"),
    ("x", "Total 0 0.0 0.0"),
  )
  expect table_after(stripped([parking(100)]), keys)[1] == expected
}

test "b leaves the table where it was scrolled" {
  pads = List.filled_by(24, at => Pad {
    ..square_pad(20 + 15 * at, 175, 10, 100),
    paving: 50 * (at + 1),
  })

  var app = App.new("Field", field(), Plan { pads, shrinkage: 0 })
  var session = ui.Session.new((80, 24))
  for keys in ["4", page_down] { _ = render(edit session, edit app, keys) }
  expect table_in(render(edit session, edit app))[1].starts_with("0.7 ft of paving")
  expect table_in(render(edit session, edit app, "b"))[1].starts_with("0.7 ft of paving")
  expect app.notice.starts_with("The site balances")
}

test "the size of the cells is below the quantities" {
  (units, width, length, expected) = each(
    ("feet", 400, 350, "Measured on 1 ft cells"),
    ("feet", 1200, 1050, "Measured on 2 ft cells"),
    ("meters", 400, 350, "Measured on 1 m cells"),
    ("feet", 40, 35, "Measured on 0.1 ft cells"),
  )
  shots = "units {units}\n0 0 100\n{width} 0 100\n0 {length} 100\n{width} {length} 100"
  expect table_after(stripped([parking(105)], survey_file.parse(shots).survey)).last() == expected
}

type DepthCount = Int where 1 <= it <= 40

test "at 80 by 24, every figure of any table can be paged to and reads whole" (
  count: DepthCount,
  units: Units,
) {
  set_time_limit(120s)
  (cell, height) = each((unit, unit), (100 * unit, 10 * unit), (25_000 * unit, 100_000 * unit))
  grid = Grid { west: 0, south: 0, spacing: cell, columns: 40, rows: 40 }
  pads = List.filled_by(count, at => Pad {
    x: at * cell + cell / 2,
    y: 20 * cell,
    width: cell,
    length: 4 * cell,
    height: if at % 2 == 0 { height } else { -height },
    side_slope: 25,
    paving: 9999 - at,
  })

  survey = Survey.of(units, grid, _ => 0) else panic("it has cells")
  var app = App.new("Strips", survey, Plan { pads, topsoil: 500 })
  var session = ui.Session.new((80, 24))
  var pages: List<List<Text>> = [left_of(render(edit session, edit app, "4"))]
  loop {
    page = left_of(render(edit session, edit app, page_down))
    if pages.has(page) { break }
    pages.push(page)
  }

  seen = pages.map(page => page.join(" ")).join(" ")
  found = Quantities.of(app.earthwork.value, app.layers.value)
  expect found.rows.count(row => row.finish is :paved(_)) == count
  expect seen.contains("PgDn") == (pages.size > 1)
  for row in found.rows { expect seen.contains(name_of(row.finish, survey)) }
  for amounts in found.rows.map(row => row.amounts) + [found.total] {
    for figure in Entry.of("", amounts, survey).figures { expect seen.contains(" {figure} ") }
  }

  expect seen.contains("Topsoil spare {volume_text(app.totals.spare_topsoil, survey)}")
  expect seen.contains("Measured on {cell / unit} {units.length} cells")
  expect left_of(render(edit session, edit app, page_up.repeat(pages.size))) == pages[0]
}
