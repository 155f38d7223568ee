// Draws the site from above, with north at the top.
import extra/tui { Color, Run, Style }
import ./app { App }
import ./contours
import ./measure { Point, round_step, unit }
import ./pad { Pad }
import ./pad_colors { PadColors }
import ./palette
import ./sketch { Pen, Sketch, dots_across, dots_down }

const contour_pen = Pen { color: :rgb(44, 34, 20), rank: 1 }
const pad_pen = Pen { color: :rgb(60, 60, 72), rank: 3 }
const inner_pad_pen = Pen { color: :rgb(0, 0, 0), rank: 3 }
const white_highlight = Pen { color: :rgb(255, 255, 255), rank: 4 }
const green_highlight = Pen { color: :rgb(0, 110, 30), rank: 4 }
const alarm_pen = Pen { color: :rgb(255, 255, 255), rank: 5 }
const tag_pen = Pen { color: :rgb(255, 255, 255), rank: 5 }
const selected_tag_pen = Pen { color: :rgb(0, 0, 0), rank: 5 }

// How many characters from its pad a tag may be, if there's no room on it.
const tag_reach = 3

// The part of the site that a sketch shows. `scale` is the length of a dot.
data Window { west: Int, north: Int, scale: Int }

fn Window.of(app: App, sketch: Sketch) -> Window {
  (grid, middle) = (app.survey.grid, app.view_center())
  scale = max(
    grid.width().ceil_div(max(sketch.width() * app.zoom.factor, 1)),
    grid.length().ceil_div(max(sketch.height() * app.zoom.factor, 1)),
  )
  Window {
    west: middle.x - scale * sketch.width() / 2,
    north: middle.y + scale * sketch.height() / 2,
    scale,
  }
}

fn Window.point(self, x: Int, y: Int) -> Point {
  Point { x: @west + x * @scale + @scale / 2, y: @north - y * @scale - @scale / 2 }
}

fn Window.middle_of(self, column: Int, row: Int) -> Point {
  @point(column * dots_across + 1, row * dots_down + 2)
}

fn Window.dot(self, point: Point) -> (Int, Int) {
  ((point.x - @west).floor_div(@scale), (@north - point.y).floor_div(@scale))
}

fn Window.character(self, point: Point) -> (Int, Int) {
  (x, y) = @dot(point)
  (x.floor_div(dots_across), y.floor_div(dots_down))
}

// A rectangle of characters, edges included.
data Patch { left: Int, top: Int, right: Int, bottom: Int }

fn Patch.has(self, column: Int, row: Int) -> Bool {
  @left <= column <= @right and @top <= row <= @bottom
}

// The characters that show any of the pad.
fn Window.patch(self, pad: Pad) -> Patch {
  ((left, bottom), (right, top)) = (@character(pad.southwest()), @character(pad.northeast()))
  Patch { left, top, right, bottom }
}

// The height between contours. It leaves a row or two for each, if they're spread over `rows`.
fn contour_interval(range: Int, rows: Size) -> Int {
  round_step(max(range * 3 / max(2 * rows, 1), unit / 10))
}

// Draws the finished ground, and returns its legend.
pub fn draw_elevations(edit sketch: Sketch, app: App) -> List<Run> {
  window = Window.of(app, sketch)
  (lowest, highest) = (app.survey.lowest, app.survey.highest)
  pad_colors = PadColors.of(app.plan.pads, window.scale * dots_across, window.scale * dots_down)
  paint(edit sketch, app, window, (cell, middle) => {
    elevation = try app.finished(cell)
    demand = app.earthwork.demands[cell]
    if demand.pad is not none { return pad_colors.at(middle) }
    palette.elevation_color(elevation, lowest, highest, is_graded: demand.is_graded())
  })

  draw_plan(edit sketch, app, window, white_highlight, inner_pad_pen, pad => pad_colors.of_lot(pad))
  (bottom, top) = app.elevation_range()
  interval = contour_interval(top - bottom, sketch.rows * app.zoom.factor.isqrt())
  contours.draw(
    edit sketch,
    interval,
    contour_pen,
    (x, y) => app.survey.grid.blend(window.point(x, y), cell => app.finished(cell)),
    may_label: (column, row) => not is_on_level_pad(app.plan.pads, window, column, row),
  )

  [Run { text: "{rounded(lowest)} " }]
    + color_bar(lowest, highest, value => palette.elevation_color(value, lowest, highest))
    + [Run { text: " {rounded(highest)}, lines every {app.survey.units.text(interval)}" }]
}

// A contour's label there would read as the pad's height. A tilted pad inside it has contours of
// its own.
fn is_on_level_pad(pads: [Pad], window: Window, column: Int, row: Int) -> Bool {
  pads.any(
    pad => pad.is_level() and window.patch(pad).has(column, row) and not pads.any(inner => {
      inner.is_inside(pad) and inner.encloses(window.middle_of(column, row))
    })
  )
}

// Draws how deep the cut and fill are, and returns its legend.
pub fn draw_depths(edit sketch: Sketch, app: App) -> List<Run> {
  window = Window.of(app, sketch)
  var deepest = 0
  for cell in 0..app.survey.ground.size {
    if app.earth_moved(cell) is some(depth) { deepest = max(deepest, depth.abs()) }
  }

  paint(edit sketch, app, window, (cell, _) => {
    if app.survey.ground[cell] is none { return none }
    app.earth_moved(cell).map(depth => palette.depth_color(depth, deepest)) else palette.untouched
  })

  draw_plan(edit sketch, app, window, green_highlight, pad_pen, _ => none)
  interval = contour_interval(deepest, sketch.rows * app.zoom.factor.isqrt() / 3)
  contours.draw(
    edit sketch,
    interval,
    contour_pen,
    (x, y) => app.survey.grid.blend(window.point(x, y), cell => app.earth_moved(cell)),
    may_label: (_, _) => true,
  )

  [Run { text: "cut {rounded(deepest)} " }]
    + color_bar(-deepest, deepest, value => palette.depth_color(value, deepest))
    + [Run { text: " fill {rounded(deepest)}, lines every {app.survey.units.text(interval)}" }]
}

// A north arrow, and a bar of a round length that's from a fifth to half of the map's width. The
// bar's ends are in the middles of their characters.
pub fn arrow_and_scale(sketch: Sketch, app: App) -> List<Run> {
  per_column = Window.of(app, sketch).scale * dots_across
  length = round_step(per_column * max(sketch.columns / 5, 1))
  columns = (length + per_column / 2) / per_column
  [
    Run { text: "↑ N", style: Style { bold: true } },
    Run { text: "   {app.survey.units.text(length)} ├{"─".repeat(columns - 1)}┤" },
  ]
}

fn rounded(length: Int) -> Text { (F64(length) / F64(unit)).to_fixed(1) }

fn color_bar(from: Int, to: Int, color_of: fn(Int) -> Color) -> List<Run> {
  List.filled_by(11, step => Run {
    text: " ",
    style: Style { background: color_of(from + (to - from) * step / 10) },
  })
}

// Colors each character by the cell at its middle.
fn paint(edit sketch: Sketch, app: App, window: Window, color_of: fn(Size, Point) -> Color?) {
  for row in 0..sketch.rows {
    for column in 0..sketch.columns {
      middle = window.middle_of(column, row)
      cell = app.survey.grid.cell_holding(middle) else continue
      color = color_of(cell, middle) else continue
      sketch.paint(column, row, if app.earthwork.needs_wall[cell] { palette.wall } else { color })
    }
  }
}

// Outlines and tags the pads, and marks where their slopes run off the survey.
fn draw_plan(
  edit sketch: Sketch,
  app: App,
  window: Window,
  selected_pen: Pen,
  inner_pen: Pen,
  lot_color: fn(Pad) -> Color?,
) {
  for index, pad in app.plan.pads {
    pen = if app.plan.pads.any(outer => pad.is_inside(outer)) { inner_pen } else { pad_pen }
    outline(edit sketch, window, pad, if index == app.selected { selected_pen } else { pen })
  }

  for cell in app.earthwork.cells_running_off {
    (column, row) = window.character(app.survey.grid.center(cell))
    sketch.paint(column, row, palette.alarm)
    sketch.write(column, row, "!", alarm_pen)
  }

  // The selected pad goes first, in case there isn't room for every tag.
  if app.selected_pad() is not none {
    draw_tag(
      edit sketch,
      app,
      window,
      app.selected,
      selected_tag_pen,
      palette.selected_tag,
      lot_color,
    )
  }

  for index in 0..app.plan.pads.size {
    if index != app.selected {
      draw_tag(edit sketch, app, window, index, tag_pen, palette.tag, lot_color)
    }
  }
}

fn draw_tag(
  edit sketch: Sketch,
  app: App,
  window: Window,
  index: Size,
  pen: Pen,
  paper: Color,
  lot_color: fn(Pad) -> Color?,
) {
  (pads, text) = (app.plan.pads, "P{index + 1}")
  (start, row) =
    place_for_tag(sketch, window, pads[index], pads, text.size, lot_color(pads[index])) else return
  for column in start..start + text.size { sketch.paint(column, row, paper) }
  sketch.write(start, row, text, pen)
}

// The free place that's nearest the pad's center. If it can be, it's on the pad, and off any other
// that's inside it or overlaps it. A lot's is on its own color too, or it would seem to name a
// slope.
fn place_for_tag(
  sketch: Sketch,
  window: Window,
  pad: Pad,
  pads: [Pad],
  size: Size,
  lot_color: Color?,
) -> (Int, Int)? {
  own = window.patch(pad)
  if own.right < 0 or own.left >= sketch.columns or own.bottom < 0 or own.top >= sketch.rows {
    return none
  }

  var free = List<(Int, Int)>()
  for row in max(own.top - tag_reach, 0)..=min(own.bottom + tag_reach, sketch.rows - 1) {
    for start in max(own.left - tag_reach - size + 1, 0)..=min(
      own.right + tag_reach,
      sketch.columns - size,
    ) {
      // It may hide an outline, but it keeps clear of other tags and of alarms.
      is_free = every column in start - 1..=start + size { not sketch.has_letter(column, row) }
      if is_free { free.push((start, row)) }
    }
  }

  others = pads
    .filter(other => other != pad and not pad.is_inside(other))
    .map(other => window.patch(other))
  (x, y) = window.dot(pad.center())
  free.min_by(((start, row)) => {
    end = start + size - 1
    (across, down) =
      (start * dots_across + size * dots_across / 2 - x, row * dots_down + dots_down / 2 - y)
    (
      not (own.has(start, row) or own.has(end, row)),
      others.any(other => other.has(start, row) or other.has(end, row)),
      lot_color is some(color)
        and any column in start..=end { not sketch.has_paper(column, row, color) },
      across * across + down * down,
    )
  })
}

fn outline(edit sketch: Sketch, window: Window, pad: Pad, pen: Pen) {
  (left, bottom) = window.dot(pad.southwest())
  (right, top) = window.dot(pad.northeast())
  for x in max(left, 0)..=min(right, sketch.width()) {
    sketch.dot(x, top, pen)
    sketch.dot(x, bottom, pen)
  }

  for y in max(top, 0)..=min(bottom, sketch.height()) {
    sketch.dot(left, y, pen)
    sketch.dot(right, y, pen)
  }
}
