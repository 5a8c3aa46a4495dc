// What the screen shows, and what each key does.
import extra/term_ui as ui
import ./app { App }

// This runs again after every key, so it changes the state only inside a handler.
pub fn show(edit app: App) {
  ui.label(app.season.names.size.with_noun("collar", "collars"))
  if ui.is_pressed(:char('q'), help: "quit") { ui.quit() }
  ui.key_help()
}
