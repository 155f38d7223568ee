// The layout of the screen.
import extra/term_ui as ui
import extra/tui { Run, Style }
import ./app { App }
import ./keys { bindings }
import ./map
import ./panels
import ./quantity_table
import ./section
import ./sketch { Sketch }

// This runs again after every key, so it changes the state only inside a handler. Nothing is
// drawn until every key that has arrived is handled, so `announce` draws a notice at once, and
// returns when the terminal has taken it.
pub fn show(edit app: App, save: fn(edit App), announce: fn(App, Str)) {
  // Only the very next key can answer a warning that the plan file has changed, and only once there
  // has been time to read it.
  if app.sightings.wait() is some((name, delay)) and ui.after(name, delay) {
    app.sightings.end_wait()
  }

  ui.intercept_keys(event => {
    if event is not :key(:char('p'), :plain) and app.sightings.withdraw_report() { app.notice = "" }
    false
  })

  for binding in bindings {
    if ui.is_pressed(binding.key, mods: binding.mods) {
      if binding.action is :balance {
        announce(app, "Balancing… Any keys that you press will act when it's done.")
        ui.repaint()
      }

      app.apply(binding.action)
    }
  }

  if ui.is_pressed(:char('p')) { save_or_warn(edit app, save, announce) }
  if ui.is_pressed(:char('q')) {
    if app.is_saved() { ui.quit() } else { app.is_confirming_quit = true }
  }

  layout(app, app.notice)
  if app.is_confirming_quit {
    quit_dialog(edit app, (edit current) => save_or_warn(edit current, save, announce))
  }
}

// Timers go on while the terminal is stalled, so a warning is drawn before its waits start.
fn save_or_warn(edit app: App, save: fn(edit App), announce: fn(App, Str)) {
  save(edit app)
  if app.sightings.wait() is not none {
    announce(app, app.notice)
    ui.repaint()
  }
}

// The whole screen, with this notice.
pub fn frame_with(app: App, notice: Str, size: (Int, Int)) -> tui.Frame {
  var session = ui.Session.new(size)
  session.render((edit provider) => with ui.View = edit provider { layout(app, notice) })
}

fn layout(app: App, notice: Str) {
  panels.heading(app)
  panels.volumes(app)
  panels.spare_topsoil(app)
  ui.row(height: :fill, gap: 1, () => {
    picture(app)
    panels.sidebar(app)
  })

  ui.text(if notice.is_empty() { " " } else { notice }, style: Style { color: :yellow })
  panels.footer(app)
}

fn quit_dialog(edit app: App, save: fn(edit App)) {
  ui.dialog("quit", "Save the plan before quitting?", () => {
    if ui.is_pressed(:char('y'), help: "save") {
      save(edit app)
      app.is_confirming_quit = false
      if app.is_saved() { ui.quit() }
    }

    if ui.is_pressed(:char('d'), help: "discard") { ui.quit() }
    if ui.is_pressed(:escape, help: "go back") { app.is_confirming_quit = false }
    ui.key_help()
  })
}

fn picture(app: App) {
  match app.picture {
    :contours => show_sketch(2, (edit sketch) => [
      map.arrow_and_scale(sketch, app),
      map.draw_elevations(edit sketch, app),
    ])
    :depths => show_sketch(2, (edit sketch) => [
      map.arrow_and_scale(sketch, app),
      map.draw_depths(edit sketch, app),
    ])
    :section if app.plan.pads.any(pad => pad.paving > 0) =>
      show_sketch(2, (edit sketch) => [section.paving_legend(), section.draw(edit sketch, app)])
    :section => show_sketch(1, (edit sketch) => [section.draw(edit sketch, app)])
    :quantities => quantity_table.show(app)
  }
}

// `draw` returns the rows of the legend that goes under the sketch.
fn show_sketch(legend_rows: Size, draw: fn(edit Sketch) -> List<List<Run>>) {
  ui.canvas((edit frame) => {
    var sketch = Sketch.new(frame.columns, max(frame.rows - legend_rows, 0))
    legend = draw(edit sketch)
    sketch.show(edit frame)
    for at, row in legend { frame.put_row(0, frame.rows - legend_rows + at, row) }
  })
}
