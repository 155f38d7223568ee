// Draws the site from above, with north at the top.
import extra/tui { Color, Run, Style }
import ./app { App }
import ./contours
import ./measure { Point, round_step, unit }
import ./pad { Pad }
import ./palette
import ./sketch { Pen, Sketch, dots_across, dots_down }

const contour_pen = Pen { color: :rgb(44, 34, 20), rank: 1 }
const pad_pen = Pen { color: :rgb(60, 60, 72), rank: 3 }
const white_highlight = Pen { color: :rgb(255, 255, 255), rank: 4 }
const green_highlight = Pen { color: :rgb(0, 110, 30), rank: 4 }
const alarm_pen = Pen { color: :rgb(255, 255, 255), rank: 5 }

// The part of the site that a sketch shows. `scale` is the length of a dot.
data Window { west: Int, north: Int, scale: Int }

fn Window.of(app: App, sketch: Sketch) -> Window {
  (grid, middle) = (app.survey.grid, app.view_center())
  scale = max(
    grid.width().ceil_div(max(sketch.width() * app.zoom.factor, 1)),
    grid.length().ceil_div(max(sketch.height() * app.zoom.factor, 1)),
  )
  Window {
    west: middle.x - scale * sketch.width() / 2,
    north: middle.y + scale * sketch.height() / 2,
    scale,
  }
}

fn Window.point(self, x: Int, y: Int) -> Point {
  Point { x: @west + x * @scale + @scale / 2, y: @north - y * @scale - @scale / 2 }
}

fn Window.dot(self, point: Point) -> (Int, Int) {
  ((point.x - @west).floor_div(@scale), (@north - point.y).floor_div(@scale))
}

fn Window.character(self, point: Point) -> (Int, Int) {
  (x, y) = @dot(point)
  (x.floor_div(dots_across), y.floor_div(dots_down))
}

// The height between contours. It leaves a row or two for each, if they're spread over `rows`.
fn contour_interval(range: Int, rows: Size) -> Int {
  round_step(max(range * 3 / max(2 * rows, 1), unit / 10))
}

// Draws the finished ground, and returns its legend.
pub fn draw_elevations(edit sketch: Sketch, app: App) -> List<Run> {
  window = Window.of(app, sketch)
  (lowest, highest) = (app.survey.lowest, app.survey.highest)
  paint(edit sketch, app, window, cell => {
    elevation = try app.finished(cell)
    demand = app.earthwork.demands[cell]
    if demand.pad is not none { return palette.pad }
    palette.elevation_color(elevation, lowest, highest, is_graded: demand.is_graded())
  })

  draw_plan(edit sketch, app, window, white_highlight)
  (bottom, top) = app.elevation_range()
  interval = contour_interval(top - bottom, sketch.rows * app.zoom.factor.isqrt())
  contours.draw(edit sketch, interval, contour_pen, (x, y) => {
    app.survey.grid.blend(window.point(x, y), cell => app.finished(cell))
  })

  [Run { text: "{rounded(lowest)} " }]
    + color_bar(lowest, highest, value => palette.elevation_color(value, lowest, highest))
    + [Run { text: " {rounded(highest)}, lines every {app.survey.units.text(interval)}" }]
}

// Draws how deep the cut and fill are, and returns its legend.
pub fn draw_depths(edit sketch: Sketch, app: App) -> List<Run> {
  window = Window.of(app, sketch)
  demands = app.earthwork.demands
  var deepest = 0
  for demand in demands { deepest = max(deepest, demand.change().abs()) }
  paint(edit sketch, app, window, cell => {
    if app.survey.ground[cell] is none { return none }
    if demands[cell].is_graded() {
      palette.depth_color(demands[cell].change(), deepest)
    } else {
      palette.untouched
    }
  })

  draw_plan(edit sketch, app, window, green_highlight)
  interval = contour_interval(deepest, sketch.rows * app.zoom.factor.isqrt() / 3)
  contours.draw(edit sketch, interval, contour_pen, (x, y) => {
    app.survey.grid.blend(window.point(x, y), cell => if demands[cell].is_graded() {
      demands[cell].change()
    } else {
      none
    })
  })

  [Run { text: "cut {rounded(deepest)} " }]
    + color_bar(-deepest, deepest, value => palette.depth_color(value, deepest))
    + [Run { text: " fill {rounded(deepest)}, lines every {app.survey.units.text(interval)}" }]
}

fn rounded(length: Int) -> Text { (F64(length) / F64(unit)).to_fixed(1) }

fn color_bar(from: Int, to: Int, color_of: fn(Int) -> Color) -> List<Run> {
  List.filled_by(11, step => Run {
    text: " ",
    style: Style { background: color_of(from + (to - from) * step / 10) },
  })
}

// Colors each character by the cell at its middle.
fn paint(edit sketch: Sketch, app: App, window: Window, color_of: fn(Size) -> Color?) {
  for row in 0..sketch.rows {
    for column in 0..sketch.columns {
      point = window.point(column * dots_across + 1, row * dots_down + 2)
      cell = app.survey.grid.cell_holding(point) else continue
      color = color_of(cell) else continue
      sketch.paint(
        column,
        row,
        if app.earthwork.demands[cell].is_clash() { palette.clash } else { color },
      )
    }
  }
}

// Outlines the pads, and marks where their slopes run off the survey.
fn draw_plan(edit sketch: Sketch, app: App, window: Window, selected_pen: Pen) {
  for index, pad in app.plan.pads {
    pen = if index == app.selected { selected_pen } else { pad_pen }
    outline(edit sketch, window, pad, pen)
    (column, row) = window.character(pad.center())
    sketch.write(column, row, "{index + 1}", pen)
  }

  for cell in app.earthwork.cells_running_off {
    (column, row) = window.character(app.survey.grid.center(cell))
    sketch.paint(column, row, palette.alarm)
    sketch.write(column, row, "!", alarm_pen)
  }
}

fn outline(edit sketch: Sketch, window: Window, pad: Pad, pen: Pen) {
  (left, bottom) = window.dot(pad.southwest())
  (right, top) = window.dot(pad.northeast())
  for x in max(left, 0)..=min(right, sketch.width()) {
    sketch.dot(x, top, pen)
    sketch.dot(x, bottom, pen)
  }

  for y in max(top, 0)..=min(bottom, sketch.height()) {
    sketch.dot(left, y, pen)
    sketch.dot(right, y, pen)
  }
}
