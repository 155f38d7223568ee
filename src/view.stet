// What the screen shows, and what each key does.
import extra/term_ui as ui
import extra/tui { Style }
import ./app { App }
import ./map
import ./sketch { Sketch }

// This runs again after every key, so it changes the state only inside a handler.
pub fn show(edit app: App) {
  ui.label(app.title, style: Style { bold: true })
  ui.canvas((edit frame) => {
    var sketch = Sketch.new(frame.columns, frame.rows)
    map.draw_elevations(edit sketch, app.survey.value)
    sketch.show(edit frame)
  })

  if ui.is_pressed(:char('q'), help: "quit") { ui.quit() }
  ui.key_help()
}
