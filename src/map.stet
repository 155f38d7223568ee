// Draws the site from above, with north at the top.
import ./grid { Grid }
import ./measure { Point }
import ./palette
import ./sketch { Sketch, dots_across, dots_down }
import ./survey { Survey }

// The part of the site that a sketch shows. `scale` is the length of a dot.
data Window { west: Int, north: Int, scale: Int }

fn Window.fitting(grid: Grid, sketch: Sketch) -> Window {
  scale = max(
    grid.width().ceil_div(max(sketch.width(), 1)),
    grid.length().ceil_div(max(sketch.height(), 1)),
  )
  middle = grid.middle()
  Window {
    west: middle.x - scale * sketch.width() / 2,
    north: middle.y + scale * sketch.height() / 2,
    scale,
  }
}

fn Window.point(self, x: Int, y: Int) -> Point {
  Point { x: @west + x * @scale + @scale / 2, y: @north - y * @scale - @scale / 2 }
}

pub fn draw_elevations(edit sketch: Sketch, survey: Survey) {
  window = Window.fitting(survey.grid, sketch)
  for row in 0..sketch.rows {
    for column in 0..sketch.columns {
      point = window.point(column * dots_across + 1, row * dots_down + 2)
      elevation = survey.grid.blend(point, cell => survey.ground[cell]) else continue
      sketch.paint(column, row, palette.elevation_color(elevation, survey.lowest, survey.highest))
    }
  }
}
