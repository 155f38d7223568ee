// Drives the view for tests, with no terminal and no plan file.
import extra/term_ui as ui
import extra/tui { Frame }
import ./app { App }
import ./view

pub const up = "\x1b[A"
pub const down = "\x1b[B"
pub const right = "\x1b[C"
pub const left = "\x1b[D"
pub const page_up = "\x1b[5~"
pub const page_down = "\x1b[6~"

// Presses the keys, and returns the screen. The session remembers what's scrolled, and whether the
// user has quit.
pub fn render(edit session: ui.Session, edit app: App, keys: Str = "") -> Frame {
  session.send_keys(keys)
  session.render((edit provider) => with ui.View = edit provider {
    view.show(edit app, (edit current) => current.mark_saved(), (_, _) => {})
  })
}

// The same, in a new session.
pub fn frame_after(edit app: App, keys: Str = "", size: (Int, Int) = (80, 24)) -> Frame {
  var session = ui.Session.new(size)
  render(edit session, edit app, keys)
}

// Presses the keys, and returns the words on the screen with one space between each two.
pub fn press(edit app: App, keys: Str) -> Text {
  frame_after(edit app, keys).text().words().list().join(" ")
}
