// A Session runs the view with no terminal.
import ./survey { sample_lot }

fn render(edit session: ui.Session, edit app: App) -> tui.Frame {
  session.render((edit provider) => with ui.View = edit provider { show(edit app) })
}

test "the sample lot fills the screen with color and contours" {
  var app = App.new("Sample lot", sample_lot()), session = ui.Session.new((80, 24))
  frame = render(edit session, edit app)
  expect frame.text().contains("Sample lot")
  expect frame.text().contains("110")
  expect frame.runs()[12].count(run => run.style.background is :rgb(_, _, _)) > 20
}
