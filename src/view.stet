// What the screen shows, and what each key does.
import extra/term_ui as ui
import ./encoding { text_of }

pub fn show(chars: [Char]) {
  ui.column(height: :fill, () => ui.text(text_of(chars)))
  if ui.is_pressed(:char('q'), mods: :ctrl, help: "quit") { ui.quit() }
  ui.key_help()
}
