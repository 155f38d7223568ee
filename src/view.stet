// The layout of the screen, and the keys that it takes.
import screen_io { ScreenIo }
import extra/term_ui as ui
import extra/tui { Run, Style }
import ./app { App }
import ./keys { bindings }
import ./map
import ./panels
import ./quantity_table
import ./section
import ./sketch { Sketch }

// This runs again after every key, so it changes the state only inside a handler. `save` and
// `announce` reach outside the program, so tests pass their own.
pub fn show(edit app: App, save: fn(edit App), announce: fn(App, Str)) {
  for binding in bindings {
    if ui.is_pressed(binding.key, mods: binding.mods) { app.apply(binding.action) }
  }

  if ui.is_pressed(:char('b')) {
    announce(app, "Balancing… Any keys that you press will act when it's done.")
    app.apply(:balance)
  }

  if ui.is_pressed(:char('p')) { save(edit app) }
  if ui.is_pressed(:char('q')) {
    if app.is_saved() { ui.quit() } else { app.is_confirming_quit = true }
  }

  layout(app, app.notice)
  if app.is_confirming_quit { quit_dialog(edit app, save) }
}

// Nothing is usually drawn until every key that has arrived is handled. This draws the screen with
// a notice at once, and returns when the terminal has taken it.
pub fn announce(app: App, notice: Str) {
  var display = tui.Display.new(tui.Modes { palette: ScreenIo.palette() })
  var session = ui.Session.new(ScreenIo.size())
  frame = session.render((edit provider) => with ui.View = edit provider { layout(app, notice) })

  // It's only left undrawn if the program is being stopped.
  _ = ScreenIo.draw(display.draw(frame))
  ui.repaint()
}

fn layout(app: App, notice: Str) {
  panels.heading(app)
  panels.volumes(app)
  panels.spare_topsoil(app)
  ui.row(height: :fill, gap: 1, () => {
    picture(app)
    panels.sidebar(app)
  })

  ui.text(if notice.is_empty() { " " } else { notice }, style: Style { color: :yellow })
  panels.footer(app)
}

fn quit_dialog(edit app: App, save: fn(edit App)) {
  ui.dialog("quit", "Save the plan before quitting?", () => {
    if ui.is_pressed(:char('y'), help: "save") {
      save(edit app)
      app.is_confirming_quit = false
      if app.is_saved() { ui.quit() }
    }

    if ui.is_pressed(:char('d'), help: "discard") { ui.quit() }
    if ui.is_pressed(:escape, help: "go back") { app.is_confirming_quit = false }
    ui.key_help()
  })
}

fn picture(app: App) {
  match app.picture {
    :contours => show_sketch(2, (edit sketch) => [
      map.arrow_and_scale(sketch, app),
      map.draw_elevations(edit sketch, app),
    ])
    :depths => show_sketch(2, (edit sketch) => [
      map.arrow_and_scale(sketch, app),
      map.draw_depths(edit sketch, app),
    ])
    :section if app.plan.pads.any(pad => pad.paving > 0) =>
      show_sketch(2, (edit sketch) => [section.paving_legend(), section.draw(edit sketch, app)])
    :section => show_sketch(1, (edit sketch) => [section.draw(edit sketch, app)])
    :quantities => quantity_table.show(app)
  }
}

// `draw` returns the rows of the legend that goes under the sketch.
fn show_sketch(legend_rows: Size, draw: fn(edit Sketch) -> List<List<Run>>) {
  ui.canvas((edit frame) => {
    var sketch = Sketch.new(frame.columns, max(frame.rows - legend_rows, 0))
    legend = draw(edit sketch)
    sketch.show(edit frame)
    for at, row in legend { frame.put_row(0, frame.rows - legend_rows + at, row) }
  })
}
