// What the screen shows, and what each key does.
import extra/term_ui as ui
import extra/tui { Style }
import ./app { App }
import ./chart_view
import ./report_view

// This runs again after every key, so the state changes only inside a handler.
pub fn show(edit app: App) {
  ui.intercept_keys(event => {
    app.begin_key(is_typing: event is :key(:char(_), :plain))
    false
  })

  report_view.show(edit app)
  match app.screen {
    :report => {
      chart_view.show_line(app)
      report_view.handle_keys(edit app)
    }
    :chart => chart_view.show(edit app)
  }

  notice_line(app)
  if ui.is_pressed(:char('q'), mods: :ctrl, help: "quit") { ui.quit() }
  ui.key_help()
}

fn notice_line(app: App) {
  match app.notice {
    some(:info(text)) => ui.label(text, style: Style { color: :green })
    some(:warning(text)) => ui.label(text, style: Style { color: :red, bold: true })
    none => ui.label("")
  }
}
