// Draws the site from above, with north at the top.
import ./contours
import ./grid { Grid }
import ./measure { Point, round_step, unit }
import ./palette
import ./sketch { Pen, Sketch, dots_across, dots_down }
import ./survey { Survey }

const contour_pen = Pen { color: :rgb(44, 34, 20), rank: 1 }

// The part of the site that a sketch shows. `scale` is the length of a dot.
data Window { west: Int, north: Int, scale: Int }

fn Window.fitting(grid: Grid, sketch: Sketch) -> Window {
  scale = max(
    grid.width().ceil_div(max(sketch.width(), 1)),
    grid.length().ceil_div(max(sketch.height(), 1)),
  )
  middle = grid.middle()
  Window {
    west: middle.x - scale * sketch.width() / 2,
    north: middle.y + scale * sketch.height() / 2,
    scale,
  }
}

fn Window.point(self, x: Int, y: Int) -> Point {
  Point { x: @west + x * @scale + @scale / 2, y: @north - y * @scale - @scale / 2 }
}

// The height between contours. It leaves about two rows for each, on an even hillside.
pub fn contour_interval(survey: Survey, rows: Size) -> Int {
  round_step(max(2 * (survey.highest - survey.lowest) / max(rows, 1), unit / 10))
}

pub fn draw_elevations(edit sketch: Sketch, survey: Survey) {
  window = Window.fitting(survey.grid, sketch)
  for row in 0..sketch.rows {
    for column in 0..sketch.columns {
      point = window.point(column * dots_across + 1, row * dots_down + 2)
      elevation = survey.grid.blend(point, cell => survey.ground[cell]) else continue
      sketch.paint(column, row, palette.elevation_color(elevation, survey.lowest, survey.highest))
    }
  }

  contours.draw(edit sketch, contour_interval(survey, sketch.rows), contour_pen, (x, y) => {
    survey.grid.blend(window.point(x, y), cell => survey.ground[cell])
  })
}
