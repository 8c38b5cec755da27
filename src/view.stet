// What the screen shows, and what each key does.
import extra/term_ui as ui
import extra/tui { Event, Style }
import ./app { App, KeyKind }
import ./chart_view
import ./report_view

// This runs again after every key, so the state changes only inside a handler.
pub fn show(edit app: App) {
  ui.intercept_keys(event => {
    app.begin_key(kind_of(event))
    false
  })

  report_view.show(edit app)
  match app.screen {
    :report => {
      chart_view.show_line(app)
      report_view.handle_keys(edit app)
    }
    :chart => chart_view.show(edit app)
  }

  notice_line(app)
  if ui.is_pressed(:char('z'), mods: :ctrl, help: "undo") { app.undo() }
  if ui.is_pressed(:char('y'), mods: :ctrl) { app.redo() }
  if ui.is_pressed(:char('q'), mods: :ctrl, help: "quit") { ui.quit() }
  ui.key_help()
}

table kind_of(event: Event) -> KeyKind {
  :key(:char(' '), :plain) => :word_end
  :key(:char(_), :plain)   => :typing
  else                     => :other
}

fn notice_line(app: App) {
  match app.notice {
    some(:info(text)) => ui.label(text, style: Style { color: :green })
    some(:warning(text)) => ui.label(text, style: Style { color: :red, bold: true })
    none => ui.label("")
  }
}
