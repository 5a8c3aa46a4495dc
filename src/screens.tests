// Types keys into the view, with no terminal, and reads the screen back. It has only helpers for
// other tests.
import extra/term_ui as ui
import extra/tui { Frame }
import ./app { App }
import ./view { State }

pub const up = "\x1b[A"
pub const down = "\x1b[B"
pub const right = "\x1b[C"
pub const page_up = "\x1b[5~"
pub const page_down = "\x1b[6~"
pub const home = "\x1b[H"
pub const end = "\x1b[F"
pub const escape = "\x1b"

pub fn render(edit session: ui.Session, edit state: State) -> Frame {
  session.render((edit provider) => with ui.View = edit provider {
    view.show(edit state, _ => {})
  })
}

pub fn frame_after(take app: App, keys: Str) -> Frame {
  var state = State { app }, session = ui.Session.new((80, 24))
  _ = render(edit session, edit state)
  session.send_keys(keys, uses_alt: false)
  render(edit session, edit state)
}

pub fn screen_after(app: App, keys: Str) -> Text { frame_after(app, keys).text() }

// Returns the marks on the axis, without the line and the cursor.
pub fn marks_after(app: App, keys: Str) -> Text {
  screen_after(app, keys).lines()[2].replace("─", "").replace("▼", "")
}
