// Draws a cross section: the original ground, the finished ground, the paving, and the cut and
// fill.
import extra/tui { Color, Run, Style }
import ./app { App }
import ./measure { Point, length_text, round_step, unit }
import ./palette
import ./sketch { Pen, Sketch, dots_across, dots_down }

const scale_pen = Pen { color: :rgb(110, 110, 110), rank: 1 }
const earth_pen = Pen { color: palette.earth, rank: 2 }
const grass_pen = Pen { color: palette.grass, rank: 3 }
const cut_pen = Pen { color: palette.cut, rank: 4 }
const fill_pen = Pen { color: palette.fill, rank: 4 }
const paving_pen = Pen { color: :rgb(40, 40, 46), rank: 5 }
const text_pen = Pen { color: :usual, rank: 6 }

const paving_mark = "═"

// The surfaces at one point of the section. Cut and fill go from `stripped` to `subgrade`.
data Station { ground: Int, stripped: Int, subgrade: Int, finished: Int, is_paved: Bool }

// Converts elevations to rows of dots. `scale` is the height of a dot.
data Heights { top: Int, scale: Int }

fn Heights.dot(self, elevation: Int) -> Int { (@top - elevation).floor_div(@scale) }

// Fits the elevations between a margin above and the labels below.
fn Heights.fitting(elevations: [Int], sketch: Sketch) -> Heights? {
  (lowest, highest) = (try elevations.min(), try elevations.max())
  scale = max(highest - lowest, unit).ceil_div(max(sketch.height() - 4 * dots_down, 1))
  Heights { top: (lowest + highest + scale * sketch.height()) / 2 - scale * dots_down / 2, scale }
}

// Draws the section, and returns its legend.
pub fn draw(edit sketch: Sketch, app: App) -> List<Run> {
  (from, to) = app.section_ends()
  stations = List.filled_by(
    sketch.width(),
    x => station_at(app, between(from, to, 2 * x + 1, 2 * sketch.width())),
  )
  elevations = stations
    .filter_map(station => station)
    .flat_map(station => [station.ground, station.stripped, station.subgrade, station.finished])
  heights =
    Heights.fitting(elevations, sketch) else return [Run { text: "This line is off the survey." }]
  for x, station in stations {
    if station is some(known) { draw_station(edit sketch, x, known, heights) }
  }

  draw_scale(edit sketch, heights)
  (start, end) = match app.section_axis {
    :west_east => ("W {length_text(from.x)}", "{length_text(to.x)} E")
    :south_north => ("S {length_text(from.y)}", "{length_text(to.y)} N")
  }

  sketch.write(0, sketch.rows - 1, start, text_pen)
  sketch.write(sketch.columns - end.size, sketch.rows - 1, end, text_pen)
  stretch = F64(to.x - from.x + to.y - from.y) / F64(sketch.width() * heights.scale)
  position = match app.section_axis {
    :west_east => "north {length_text(from.y)}"
    :south_north => "east {length_text(from.x)}"
  }

  [
    Run { text: "⡇⡇ cut ", style: Style { color: palette.cut } },
    Run { text: "⣿⣿ fill ", style: Style { color: palette.fill } },
    Run { text: "at {position}, heights ×{stretch.to_fixed(1)}" },
  ]
}

fn between(from: Point, to: Point, part: Int, whole: Int) -> Point {
  Point { x: from.x + (to.x - from.x) * part / whole, y: from.y + (to.y - from.y) * part / whole }
}

fn station_at(app: App, point: Point) -> Station? {
  grid = app.survey.grid
  ground = try grid.blend(point, cell => app.survey.ground[cell])
  finished = try grid.blend(point, cell => app.finished(cell))
  nearest = try grid.cell_holding(point)
  topsoil = if app.earthwork.demands[nearest].is_graded() { app.layers.topsoil } else { 0 }
  paving = app.layers.paving[nearest]
  Station {
    ground,
    stripped: ground - topsoil,
    subgrade: finished - if paving > 0 { paving } else { topsoil },
    finished,
    is_paved: paving > 0,
  }
}

// Fill is solid and cut is hatched, so that they differ without color too.
fn draw_station(edit sketch: Sketch, x: Int, station: Station, heights: Heights) {
  (stripped, subgrade) = (heights.dot(station.stripped), heights.dot(station.subgrade))
  for y in subgrade..stripped { sketch.dot(x, y, fill_pen) }
  for y in stripped..subgrade {
    if x % dots_across == 0 { sketch.dot(x, y, cut_pen) }
  }

  for y in max(stripped, subgrade)..sketch.height() {
    if (x + y) % 4 == 0 and y % 2 == 0 { sketch.dot(x, y, earth_pen) }
  }

  change = station.subgrade - station.stripped
  pen = if change > 0 { fill_pen } else if change < 0 { cut_pen } else { grass_pen }
  sketch.dot(x, stripped, pen)
  sketch.dot(x, subgrade, pen)

  finished = heights.dot(station.finished)
  sketch.dot(x, heights.dot(station.ground), grass_pen)
  if station.is_paved {
    ink = if change == 0 { paving_pen.color } else { pen.color }
    draw_paving(edit sketch, x, finished, subgrade, ink)
  } else {
    sketch.dot(x, finished, grass_pen)
  }
}

// Paving is a background, so that the cut that it's laid in shows through. Its top takes a whole
// character however thin it is, and is in the `ink` of any cut or fill that it may hide.
fn draw_paving(edit sketch: Sketch, x: Int, top: Int, bottom: Int, ink: Color) {
  (column, first) = (x / dots_across, top.floor_div(dots_down))
  for row in first..=bottom.floor_div(dots_down) { sketch.paint(column, row, palette.paving) }
  sketch.write(column, first, paving_mark, Pen { ..paving_pen, color: ink })
}

// The legend has no room for this on its own row.
pub fn paving_legend() -> List<Run> {
  style = Style { color: paving_pen.color, background: palette.paving }
  [Run { text: paving_mark.repeat(2), style }, Run { text: " paving" }]
}

// Labels round elevations, a few rows apart.
fn draw_scale(edit sketch: Sketch, heights: Heights) {
  step = round_step(3 * dots_down * heights.scale)
  var level = heights.top - heights.top.floor_mod(step)
  while heights.dot(level) < sketch.height() - dots_down {
    y = heights.dot(level)
    for x in 0..sketch.width() by 6 { sketch.dot(x, y, scale_pen) }
    sketch.write(0, y / dots_down, "{length_text(level)} ", text_pen)
    level -= step
  }
}
