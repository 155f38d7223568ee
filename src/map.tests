import random
import extra/tui { Frame }
import ./app { Picture }
import ./plan { Plan }
import ./sites { building, drained, flat_site, inner_pad, lot, planned, site, square_pad }

// A number on the map, with any letters that are joined to it.
data Label { column: Int, row: Int, text: Text, style: Style }

fn blank_sketch() -> Sketch { Sketch.new(50, 18) }

fn labels_on(app: App, picture: Picture) -> List<Label> {
  var sketch = blank_sketch(), labels = List<Label>()
  var frame = Frame.new((sketch.columns, sketch.rows))
  _ = if picture is :depths {
    draw_depths(edit sketch, app)
  } else {
    draw_elevations(edit sketch, app)
  }

  sketch.show(edit frame)
  for row, runs in frame.runs() {
    var column = 0, is_joined = false
    for run in runs {
      for letter in run.text.chars {
        is_written = letter is 'P' | '0'..='9' | '.' | '-'
        if is_written {
          if not is_joined {
            labels.push(Label { column, row, text: "", style: run.style })
          }

          labels[labels.size - 1].text.push_char(letter)
        }

        (column, is_joined) = (column + 1, is_written)
      }
    }
  }

  labels
}

// Whether the middle of any of its characters is on the pad.
fn Label.is_on(self, pad: Pad, app: App) -> Bool {
  window = Window.of(app, blank_sketch())
  any column in @column..@column + @text.size {
    pad.covers(window.point(column * dots_across + 1, @row * dots_down + 2))
  }
}

test "pads with one center each have a tag, on their own surface" {
  pads = [square_pad(50, 50, 80, 1), square_pad(50, 50, 45, 3), square_pad(50, 50, 12, 2)]
  app = App.new("Flat", flat_site(), Plan { pads })
  labels = labels_on(app, each(:contours, :depths))
  for index, pad in pads {
    expect labels.first_where(label => label.text == "P{index + 1}") is some(tag)
      and tag.is_on(pad, app)
      and not pads[index + 1..].any(inner => tag.is_on(inner, app))
  }
}

test "the label of a contour on a level pad's slope isn't written on the pad" {
  pad = square_pad(50, each(45..55), 60, 3)
  app = App.new("Flat", flat_site(), Plan { pads: [pad] })
  expect labels_on(app, :contours).filter(label => label.is_on(pad, app)).size == 1
}

// Up to four pads on a hillside, which may be apart, overlapping, nested or the same, at any zoom.
fn drawn_app(seed: u32) -> App {
  var rng = random.new(seed), pads = List<Pad>()
  for _ in 0..=rng.below(4) {
    alone = Pad {
      ..square_pad(rng.below(100), rng.below(100), 1 + rng.below(60), rng.below(12)),
      tilt_east: [0, 0, 150][rng.below(3)],
    }

    pads.push(match (pads.last(), rng.below(4)) {
      (some(last), 0) => last
      (some(last), 1) => inner_pad(last, u16(rng.below(65_536)))
      else => alone
    })
  }

  var app = App.new("Hill", site(100, (column, row) => 80 * column + 40 * row), Plan { pads })
  for _ in 0..rng.below(4) { app.apply(:select(:up)) }
  for _ in 0..rng.below(5) { app.apply(:next_zoom) }
  app
}

fn brightness(color: Color) -> Int {
  :rgb(red, green, blue) = color else panic("the terminal chooses this color")
  (3 * Int(red) + 6 * Int(green) + Int(blue)) / 10
}

test "on both maps, each pad in view has one tag that stands out, on it or beside it" (seed: u32) {
  set_time_limit(120s)
  app = drawn_app(seed)
  (labels, sketch) = (labels_on(app, each(:contours, :depths)), blank_sketch())
  window = Window.of(app, sketch)
  for index, pad in app.plan.pads {
    (column, row) = window.character(pad.center())
    if not (0 <= column < sketch.columns and 0 <= row < sketch.rows) { continue }
    expect labels.filter(label => label.text == "P{index + 1}") is [tag]
      and (brightness(tag.style.color) - brightness(tag.style.background)).abs() > 180
      and (tag.is_on(pad, app) or ((tag.column - column).abs() <= 6 and (tag.row - row).abs() <= 3))
  }
}

test "no contour is labeled on a level pad, except on a tilted pad inside it" (seed: u32) {
  set_time_limit(120s)
  app = drawn_app(seed)
  for label in labels_on(app, :contours) {
    if label.text.starts_with("P") { continue }
    under = app.plan.pads.filter(pad => label.is_on(pad, app))
    tilted = under.filter(pad => (pad.tilt_east, pad.tilt_north) != (0, 0))
    expect under.all(pad => tilted.any(other => other == pad or other.is_inside(pad)))
  }
}

test "a tilted pad's contours are labeled, even on a level lot, and so are a level pad's depths" {
  level = square_pad(50, 50, 80, 6)
  (picture, pads) = each(
    (Picture.contours, [level, Pad { ..square_pad(50, 50, 70, 6), tilt_east: 100 }]),
    (Picture.depths, [level, square_pad(50, 50, 70, 6)]),
  )
  app = App.new("Hill", site(100, (column, _) => 120 * column), Plan { pads: copy pads[..] })
  expect labels_on(app, picture)
    .any(label => label.is_on(pads[1], app) and not label.text.starts_with("P"))
}

// The style of each character of the contour map, by row and then column.
fn styles_on(app: App) -> List<List<Style>> {
  var sketch = blank_sketch()
  var frame = Frame.new((sketch.columns, sketch.rows))
  _ = draw_elevations(edit sketch, app)
  sketch.show(edit frame)
  frame.runs().map(row => row.flat_map(run => List.filled(run.text.char_count(), run.style)))
}

fn is_easy_to_tell(a: Color, b: Color) -> Bool {
  (:rgb(red, green, blue), :rgb(other_red, other_green, other_blue)) =
    (a, b) else panic("the terminal chooses this color")
  (Int(red) - other_red).abs() + (Int(green) - other_green).abs() + (Int(blue) - other_blue).abs()
    >= 120
}

test "at 80 by 24 a lot, a building on it and the building's slope each have a color" {
  app = planned([lot(105), each(drained(105_500), building(106))])
  (styles, window) = (styles_on(app), Window.of(app, blank_sketch()))
  [on_lot, on_slope, on_building] = [120, 155, 175].map(x => {
    (column, row) = window.character(Point { x: x * unit, y: 160 * unit })
    styles[row][column].background
  }) else panic("there are three")

  expect is_easy_to_tell(on_lot, on_building)
  expect is_easy_to_tell(on_lot, on_slope) and is_easy_to_tell(on_slope, on_building)
}

// The style of the first character from the middle of the map, in this direction, whose own middle
// is off the pad, and of the one before it.
fn across_edge(pad: Pad, east: Int, south: Int, app: App, styles: [List<Style>]) -> (Style, Style) {
  window = Window.of(app, blank_sketch())
  var column = blank_sketch().columns / 2, row = blank_sketch().rows / 2
  while pad.covers(window.middle_of(column, row)) { (column, row) = (column + east, row + south) }
  (styles[row - south][column - east], styles[row][column])
}

test "each inner pad stands out from the one around it, and so does its slope, however narrow" (
  seed: u32,
) {
  set_time_limit(120s)
  var rng = random.new(seed), pads: List<Pad> = [square_pad(50, 50, 92, 0)]
  for _ in 0..=rng.below(3) {
    outer = pads[pads.size - 1]
    side_slope = [25, 200, 2000][rng.below(3)]
    pads.push(Pad {
      ..outer,
      x: outer.x + rng.below(1000) - 500,
      y: outer.y + rng.below(1000) - 500,
      width: outer.width - 26 * unit,
      length: outer.length - 26 * unit,
      height: outer.height + (rng.below(7) - 3) * 100_000 / side_slope,  // It runs up to 3 feet.
      side_slope,
    })
  }

  var shuffled = copy pads
  rng.shuffle(edit shuffled)
  app = App.new("Flat", flat_site(), Plan { pads: shuffled })
  styles = styles_on(app)
  for at in 1..pads.size {
    (outer, inner) = (pads[at - 1], pads[at])
    around = across_edge(outer, 1, 0, app, styles).0.background
    for (east, south) in [(1, 0), (0, 1), (-1, 0), (0, -1)] {
      (on, beside) = across_edge(inner, east, south, app, styles)
      expect is_easy_to_tell(on.background, around)
      expect is_easy_to_tell(on.background, beside.background)
      is_tag = beside.background == palette.tag or beside.background == palette.selected_tag
      expect is_easy_to_tell(beside.background, around) == (inner.height != outer.height or is_tag)
    }

    // The outline shows on either color.
    window = Window.of(app, blank_sketch())
    (column, row) = window.character(inner.southwest())
    corner = styles[row][column]
    expect (brightness(corner.color) - brightness(corner.background)).abs() >= 85
  }
}

// The colors that the first pad's tag hides on the contour map.
fn colors_under_tag(app: App) -> List<Color> {
  window = Window.of(app, blank_sketch())
  colors = PadColors.of(app.plan.pads, window.scale * dots_across, window.scale * dots_down)
  tag = labels_on(app, :contours).first_where(label => label.text == "P1")
    else panic("it has a tag")
  expect tag.is_on(app.plan.pads[0], app)
  [0, 1].map(offset => colors.at(window.middle_of(tag.column + offset, tag.row)))
}

test "a lot's tag is on its own gray, and a terrace's on its own blue" {
  house = Pad {
    ..square_pad(each(44, 50), each(47, 50), 16, each(1, -1)),
    side_slope: each(25, 1200),
  }

  (first, around) = (square_pad(50, 50, 70, 0), square_pad(50, 50, 90, 0))
  (pads, color) = each<(List<Pad>, Color)>(
    ([first, house], palette.pad),
    ([first, house, around], palette.inner_pads[0]),
  )
  expect colors_under_tag(App.new("Flat", flat_site(), Plan { pads })) == [color, color]
}

test "a lot that's all under its building's slope still has a tag" {
  pads = [square_pad(50, 50, 70, 0), Pad { ..square_pad(50, 50, 16, 1), side_slope: 10_000 }]
  expect colors_under_tag(App.new("Flat", flat_site(), Plan { pads })).has(palette.inner_slope)
}
