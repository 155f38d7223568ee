// The layout of the screen.
import extra/term_ui as ui
import extra/tui { Style }
import ./app { App }
import ./keys { bindings }
import ./map
import ./panels
import ./section
import ./sketch { Sketch }

// This runs again after every key, so it changes the state only inside a handler.
pub fn show(edit app: App, save: fn(edit App)) {
  // Only the very next key can answer a warning that the plan file has changed.
  ui.intercept_keys(event => {
    if event is not :key(:char('p'), :plain) and app.sightings.withdraw_report() { app.notice = "" }
    false
  })

  for binding in bindings {
    if ui.is_pressed(binding.key, mods: binding.mods) { app.apply(binding.action) }
  }

  if ui.is_pressed(:char('p')) { save(edit app) }
  if ui.is_pressed(:char('q')) {
    if app.is_saved() { ui.quit() } else { app.is_confirming_quit = true }
  }

  panels.heading(app)
  panels.volumes(app)
  panels.spare_topsoil(app)
  ui.row(height: :fill, gap: 1, () => {
    picture(app)
    panels.sidebar(app)
  })

  ui.text(if app.notice.is_empty() { " " } else { app.notice }, style: Style { color: :yellow })
  ui.label("a add  x remove  b balance  u undo  p save  q quit", style: Style { color: :cyan })
  if app.is_confirming_quit { quit_dialog(edit app, save) }
}

fn quit_dialog(edit app: App, save: fn(edit App)) {
  ui.dialog("quit", "Save the plan before quitting?", () => {
    if ui.is_pressed(:char('y'), help: "save") {
      save(edit app)
      app.is_confirming_quit = false
      if app.is_saved() { ui.quit() }
    }

    if ui.is_pressed(:char('d'), help: "discard") { ui.quit() }
    if ui.is_pressed(:escape, help: "go back") { app.is_confirming_quit = false }
    ui.key_help()
  })
}

fn picture(app: App) {
  ui.canvas((edit frame) => {
    is_map = app.picture is not :section
    has_paving = app.plan.pads.any(pad => pad.paving > 0)
    rows_below = if is_map or has_paving { 2 } else { 1 }
    var sketch = Sketch.new(frame.columns, max(frame.rows - rows_below, 0))
    legend = match app.picture {
      :contours => map.draw_elevations(edit sketch, app)
      :depths => map.draw_depths(edit sketch, app)
      :section => section.draw(edit sketch, app)
    }

    sketch.show(edit frame)
    if is_map {
      frame.put_row(0, frame.rows - 2, map.arrow_and_scale(sketch, app))
    } else if has_paving {
      frame.put_row(0, frame.rows - 2, section.paving_legend())
    }

    frame.put_row(0, frame.rows - 1, legend)
  })
}
