// What the screen shows, and what each key does.
import extra/term_ui as ui
import ./app { App }
import ./report_view

// This runs again after every key, so the state changes only inside a handler.
pub fn show(edit app: App) {
  report_view.show(edit app)
  report_view.handle_keys(edit app)
  if ui.is_pressed(:char('q'), mods: :ctrl, help: "quit") { ui.quit() }
  ui.key_help()
}
