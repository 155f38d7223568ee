// The layout of the screen.
import extra/term_ui as ui
import extra/tui { Style }
import ./app { App }
import ./keys { bindings }
import ./map
import ./panels
import ./section
import ./sketch { Sketch }

// This runs again after every key, so it changes the state only inside a handler.
pub fn show(edit app: App) {
  for binding in bindings {
    if ui.is_pressed(binding.key, mods: binding.mods) { app.apply(binding.action) }
  }

  if ui.is_pressed(:char('q')) { ui.quit() }

  panels.heading(app)
  panels.volumes(app)
  ui.row(height: :fill, gap: 1, () => {
    picture(app)
    panels.sidebar(app)
  })

  if not app.notice.is_empty() { ui.text(app.notice, style: Style { color: :yellow }) }
  ui.label("a add  x remove  b balance  q quit", style: Style { color: :cyan })
}

fn picture(app: App) {
  ui.canvas((edit frame) => {
    var sketch = Sketch.new(frame.columns, max(frame.rows - 1, 0))
    legend = match app.picture {
      :contours => map.draw_elevations(edit sketch, app)
      :depths => map.draw_depths(edit sketch, app)
      :section => section.draw(edit sketch, app)
    }

    sketch.show(edit frame)
    frame.put_row(0, sketch.rows, legend)
  })
}
