import math { pi }
import random
import ./app { Picture }
import ./grid { Grid }
import ./measure { Depth, Units }
import ./pad { Pad }
import ./palette
import ./plan { Plan }
import ./screens { down, frame_after, press, render, right }
import ./sites { flat_site, rough_site, square_pad }
import ./survey { Survey, sample_lot }
import ./survey_file

fn frame_of(take survey: Survey, pads: [Pad], keys: Str) -> tui.Frame {
  var app = App.new("Test lot", survey, Plan { pads })
  frame_after(edit app, keys)
}

// The words on the screen of a flat site that starts with no pads.
fn words_after(keys: Str) -> Text {
  var app = App.new("Test lot", flat_site())
  press(edit app, keys)
}

test "the sample lot fills the screen with color and contours" {
  frame = frame_of(sample_lot(), [], "")
  expect frame.text().contains("Test lot")
  expect frame.text().contains("110")
  expect frame.runs()[12].count(run => run.style.background is :rgb(_, _, _)) > 20
}

test "the volumes follow the pad" {
  // 20 by 15 by 2 feet, with wedges and a cone 6 feet wide, is 40.6 cubic yards.
  expect words_after("af++").contains("Cut 0.0 cy Fill 40.6 cy Haul in 47.7 cy")
  expect words_after("af--").contains("Cut 40.6 cy Fill 0.0 cy Haul out 40.6 cy")
  expect words_after("af++kkkkk").contains("Haul in 50.7 cy")
}

test "each key changes its setting" {
  (keys, expected) = each(
    (right, "East 50 ft"),
    (down, "North 48 ft"),
    ("wwW", "Width 21 ft"),
    ("LLl", "Length 14 ft"),
    ("+=", "Height 0.2 ft"),
    ("eeE", "Tilt east 0.5%"),
    ("NNn", "Tilt north -0.5%"),
    ("SSs", "Side slope 2.75:1"),
    ("vvvV", "Paving 0.1 ft"),
    ("va", "Paving 0 ft"),
    ("xfttT", "Topsoil 0.25 ft"),
    ("K", "Shrinkage 14%"),
    ("aa\t", "Pad 1 of 3"),
    ("aa\x1b[Z", "Pad 2 of 3"),
    ("x", "Press a to add a pad"),
  )
  expect words_after("a{keys}").contains(expected)
}

test "a slope that runs off the survey is flagged beside the totals and on the map" {
  expect not words_after("af++{right.repeat(7)}").contains("INCOMPLETE")
  screen = words_after("af++{right.repeat(8)}")
  expect screen.contains("INCOMPLETE")
    and screen.contains("Pad 1 runs off")
    and screen.contains("!")
}

test "slopes that clash are flagged" { expect words_after("af++++a----").contains("Slopes clash") }

test "b sets the height that balances the site" {
  screen = words_after("aw++++ab")
  expect screen.contains("BALANCED") and screen.contains("The site balances with this pad at -0.")
}

test "the badge goes by the plan's shrinkage" {
  (there, back) = each(("kkkkk", "KKKKK"), ("KKKKK", "kkkkk"))
  expect words_after("aw++++a{there}b").contains("BALANCED")
  expect not words_after("aw++++a{there}b{back}").contains("BALANCED")
  expect not words_after("aw++++ab{there}").contains("BALANCED")
}

test "there's no badge without a pad, and a pad that's off the survey isn't balanced" {
  expect not words_after("").contains("BALANCED") and words_after("a").contains("BALANCED")
  screen = words_after("a{right.repeat(45)}")
  expect screen.contains("Haul out 0.0 cy INCOMPLETE") and not screen.contains("BALANCED")
}

test "the warning names the pads that run off, and goes when they're back" {
  expect words_after("aa{right.repeat(90)}").contains("Pad 2 runs off")
  expect words_after("a{right.repeat(45)}aa{right.repeat(90)}").contains("Pads 1, 3 run off")
  screen = words_after("af++{right.repeat(8)}u")
  expect not screen.contains("INCOMPLETE") and not screen.contains("off the")
}

// The warning of this color, as it reads beside the picture.
fn warning_in(frame: tui.Frame, color: tui.Color) -> Text {
  var words = List<Text>()
  for row in frame.runs()[2..] {
    for index, run in row {
      if index > 0 and run.style.color == color {
        words.append(run.text.words().map(word => Text(word)))
      }
    }
  }

  words.join(" ")
}

fn reads_whole(warning: Str, gist: Str) -> Bool {
  warning.contains(gist) and warning.ends_with(".") and not warning.contains("…")
}

test "beside the section, three warnings read whole" {
  lot = survey_file.parse("0 0 0\n400 0 0\n0 300 0\n400 300 0\n5280 5280 0").survey
  pads = [square_pad(100, 100, 50, 3), square_pad(120, 100, 50, -3), square_pad(0, 0, 20, 1)]
  frame = frame_of(lot, pads, "3")
  expect reads_whole(warning_in(frame, :yellow), "too coarse")
  expect reads_whole(warning_in(frame, :red), "Pad 3 runs off")
  expect reads_whole(warning_in(frame, :magenta), "wall")
}

type StrayPads = Int where 0 <= it <= 30
type NoticeWords = Int where 0 <= it <= 80

test "at 80 by 24, any warnings read whole in any view, and so do any notice and Together" (
  strays: StrayPads,
  needs_wall: Bool,
  notice_words: NoticeWords,
  picture: Picture,
  is_together: Bool,
) {
  cell = each(1000, 10_000, 2_000_000)
  grid = Grid { west: -15 * cell, south: -15 * cell, spacing: cell, columns: 30, rows: 30 }
  mound = Pad { ..square_pad(0, 0, 1, 1), width: 10 * cell, length: 10 * cell }
  pads = [mound, Pad { ..mound, x: cell, height: if needs_wall { -1000 } else { 1000 } }]
    + List.filled(strays, Pad { ..square_pad(0, 0, 1, 0), x: 20 * cell })
  var app =
    App.new("Flat", Survey.of(:feet, grid, _ => 0) else panic("it has cells"), Plan { pads })
  app.apply(:show(picture))
  if is_together { app.apply(:toggle_together) }
  app.notice = "word ".repeat(notice_words)
  frame = frame_after(edit app)

  expect reads_whole(warning_in(frame, :red), "off the survey") == (strays > 0)
  expect reads_whole(warning_in(frame, :magenta), "wall") == needs_wall
  expect reads_whole(warning_in(frame, :yellow), "too coarse") == frame.text().contains("ROUGH")
  expect frame.text().count("word") == notice_words
  expect frame.text().contains(if is_together { "g Together on" } else { "g Together off" })
}

test "incomplete totals are flagged even on a small screen" {
  pad = Pad { ..square_pad(50, 50, 60, 0), height: 100_000_000 }
  var app = App.new("Flat", flat_site(), Plan { pads: [pad] })
  size = (each(20, 40, 60, 80), each(10, 24))
  expect frame_after(edit app, "", size).text().contains("INCOMPLETE")
}

test "a balance isn't given without a warning where a distant shot has made the cells coarse" {
  lot = survey_file.parse("0 0 0\n400 0 0\n0 300 0\n400 300 0\n5280 5280 0").survey
  pads = [square_pad(100, 100, 50, 0), Pad { ..square_pad(250, 200, 40, 2), width: 60_000 }]
  var app = App.new("Lot", lot, Plan { pads, shrinkage: 0 })
  screen = frame_after(edit app, "b").text()

  // By geometry, the first pad has to be 1.94 feet deep.
  expect (app.plan.pads[0].height + 1940).abs() < 100 or screen.contains("ROUGH")
  expect screen.contains("Cells of 10 ft")
}

// A level pad on flat ground at 0 is a block, four wedges and a cone.
fn cubic_yards(pad: Pad) -> F64 {
  (width, length) = (F64(pad.width) / 1000.0, F64(pad.length) / 1000.0)
  depth = F64(pad.height.abs()) / 1000.0
  reach = depth * F64(pad.side_slope) / 100.0
  depth * (width * length + (width + length) * reach + pi * reach * reach / 3.0) / 27.0
}

test "on cells of any size, a volume is within 5% or a yard of geometry, or is marked as rough" (
  seed: u32,
) {
  set_time_limit(120s)
  var rng = random.new(seed)
  cell = [200, 1000, 2000, 5000, 10_000, 50_000, 2_000_000][rng.below(7)]
  grid = Grid { west: -30 * cell, south: -30 * cell, spacing: cell, columns: 60, rows: 60 }
  ground = Survey.of(:feet, grid, _ => 0) else panic("it has cells")
  for _ in 0..10 {
    // Sizes go in half cells, since the worst edges are on a cell's center or halfway between two.
    (across, reach) = ([2, 12, 60][rng.below(3)], 1 + rng.below([1, 3, 10][rng.below(3)] * cell))
    side_slope = 25 + rng.below([1, 400, 9976][rng.below(3)])
    pad = Pad {
      x: rng.below(4) * cell / 4,
      y: rng.below(4) * cell / 4,
      width: max(rng.below(across) * cell / 2, 1000),
      length: max(rng.below(across) * cell / 2, 1000),
      height: [-1, 1][rng.below(2)] * (1 + reach * 100 / side_slope),
      side_slope,
    }

    var app = App.new("Flat", ground, Plan { pads: [pad] })
    words = frame_after(edit app, "", (120, 5)).text().lines()[1].words().map(word => Text(word))
    shown = words[if pad.height < 0 { 1 } else { 4 }].replace(",", "").to_float()
      else panic("a volume follows its name")
    if words.has("ROUGH") {
      // A warning that's always on would be no use.
      expect min(pad.width, pad.length) < 20 * cell or reach < 2 * cell
    } else {
      expect (shown - cubic_yards(pad)).abs() <= max(shown / 20.0, 1.0) + 0.05
    }
  }
}

test "b says so if no height will do, and leaves the pad where it is" {
  screen = words_after("af+++++aWWWLLb")
  expect screen.contains("No workable height balances the site. The closest")
  expect screen.contains("to haul in")
    and screen.contains("Height 0 ft")
    and not screen.contains("BALANCED")
}

// The background of each character above the legend.
fn backgrounds(frame: tui.Frame) -> List<tui.Color> {
  frame.runs()[..frame.rows - 3]
    .flat_map(row => row.flat_map(run => List.filled(run.text.char_count(), run.style.background)))
}

test "the depth map shows cut in red and fill in blue, with the volumes still in view" {
  (red, blue) = (palette.depth_color(-1, 1), palette.depth_color(1, 1))
  filled = backgrounds(frame_of(flat_site(), [], "af++2"))
  dug = backgrounds(frame_of(flat_site(), [], "af--2"))
  expect filled.has(blue) and not filled.has(red) and dug.has(red) and not dug.has(blue)
  expect words_after("af++2").contains("Fill 40.6 cy")
    and words_after("af++2").contains("cut 2.0 fill 2.0")
}

test "the section says where it is, with the volumes still in view" {
  expect words_after("af++3").contains("Fill 40.6 cy")
    and words_after("af++3").contains("at north 49")
  expect words_after("af++r]][").contains("at east 54")
}

test "zooming enlarges the selected pad, in the maps and the section" {
  whole = backgrounds(frame_of(flat_site(), [], "a")).count(color => color == palette.pad)
  near = backgrounds(frame_of(flat_site(), [], "a{right.repeat(30)}zz"))
    .count(color => color == palette.pad)
  expect 0 < 12 * whole <= near
  expect words_after("a3z").contains("W 24") and words_after("a3zzzz").contains("W 0")
}

test "both maps have a north arrow, and a scale bar that measures a pad truly at any zoom" {
  (zoom, width) = each(("", 80), ("z", 40), ("zz", 20), ("zzz", 10))
  (units, picture) = (each(Units.all), each("1", "2"))
  ground = Survey.of(units, flat_site().grid, _ => 0) else panic("it has cells")
  screen = frame_of(ground, [square_pad(50, 50, width, 0)], "{picture}{zoom}").text()
  rows = screen.lines()
  under_map = rows[20].char_list().first_items(50).map(letter => "{letter}").join("")
  ["↑", "N", number, name, bar] = under_map.words().list() else panic("no scale in {screen}")
  length = number.to_int() else panic("the length is round")

  // The pad's sides are the only dots in the row that has its tag.
  middle = (rows.first_where(row => row.contains("P1")) else panic("the pad has a tag")).char_list()
  west = middle.find_where(letter => letter is '⠁'..='⣿') else panic("the pad has sides")
  east = middle.find_last_where(letter => letter is '⠁'..='⣿') else panic("the pad has sides")
  expect name == units.length
  expect (F64(bar.char_count() - 1) - F64((east - west) * length) / F64(width)).abs() < 1.0
}

test "the section's legend names the paving if there is any" {
  expect words_after("av3").contains("══ paving") and not words_after("at3").contains("═")
}

test "the section has no scale bar" { expect not words_after("a3").contains("├") }

test "a long name leaves room for the four views, and for the mark for unsaved changes" {
  var app = App.new("north-ridge-phase-two.csv", flat_site())
  expect frame_after(edit app, "a").text().lines()[0]
    == "north-ridge-ph… (not saved)  1 Contours  2 Cut and fill  3 Section  4 Quantities"
}

test "q asks first only if there are changes to lose" {
  (keys, has_quit) =
    each(("q", true), ("apq", true), ("aq", false), ("aqy", true), ("aqd", true), ("aq\x1b", false))
  var app = App.new("Flat", flat_site()), session = ui.Session.new((80, 24))
  _ = render(edit session, edit app, keys)
  expect session.has_quit() == has_quit
    and app.is_confirming_quit == (keys == "aq" or keys == "aqd")
}

test "any keys can be pressed on a screen of any size" (
  seed: u8,
  columns: u8,
  rows: u8,
  choices: List<u8>,
) {
  var app = App.new("Rough", rough_site(seed)), session = ui.Session.new((columns % 100, rows % 30))
  _ = render(edit session, edit app)
  for choice in choices.first_items(20) {
    events = session.active_events()
    session.send_event(events[choice % events.size])
    _ = render(edit session, edit app)
  }
}

test "any plan that a file can hold can be drawn and balanced" (
  seed: u8,
  pad: Pad,
  other: Pad,
  topsoil: Depth,
  is_near: Bool,
) {
  moved = if is_near { Pad { ..pad, x: 8000, y: 8000 } } else { pad }
  var app = App.new("Rough", rough_site(seed), Plan { pads: [moved, other], topsoil })
  var session = ui.Session.new((60, 12))
  for keys in ["1", "2", "4", "3", "z", "1", "\tx", "b"] {
    expect render(edit session, edit app, keys).text().contains("Haul")
  }
}
