// What the screen shows, and what each key does.
import extra/term_ui as ui
import extra/tui { Style }
import ./app { App, Save }
import ./chart_view
import ./help_view
import ./questions_view
import ./report_view
import ./review_view
import ./undo_steps

// This runs again after every key, so the state changes only inside a handler.
pub fn show(edit app: App, file_name: Str) {
  ui.intercept_keys(event => {
    app.begin_key(undo_steps.kind_of(event))
    false
  })

  title_bar(app, file_name)
  match app.screen {
    :report => {
      report_view.show(edit app)
      chart_view.show_line(app)
      report_view.handle_keys(edit app)
    }
    :chart => {
      report_view.show(edit app)
      chart_view.show(edit app)
    }
    :help => help_view.show(edit app)
    :review(_) => review_view.show(edit app)
  }

  notice_line(app)

  ui.on_event(event => {
    :paste(text) = event else return false
    app.paste(text)
    true
  })

  // Even the help has to take Ctrl-Z, which would otherwise suspend the program.
  if ui.is_pressed(:char('z'), mods: :ctrl) and app.screen is not :help { app.undo() }
  if ui.is_pressed(:char('y'), mods: :ctrl) and app.screen is not :help { app.redo() }

  if ui.is_pressed(:char('s'), mods: :ctrl, help: "save") { app.ask_to(:save(Save {})) }
  if ui.is_pressed(:char('q'), mods: :ctrl, help: "quit") { app.quit() }
  if ui.is_pressed(:char('c'), mods: :ctrl) { app.quit() }
  ui.column(height: :at_most(2), () => ui.key_help())
  if app.question is some(question) { questions_view.show(edit app, question) }
  if app.has_quit { ui.quit() }
}

fn title_bar(app: App, file_name: Str) {
  ui.row(gap: 2, padding: (1, 0), style: Style { reverse: true }, () => {
    ui.label(file_name, style: Style { bold: true }, width: :fill)
    if app.has_unsaved_changes() { ui.label("not saved") }
    ui.label(if app.types_latin { "typing Latin" } else { "typing አማርኛ" })
  })
}

fn notice_line(app: App) {
  match app.notice {
    // In the list a notice wraps, since one that gives a name's spellings can be of any length.
    some(:info(text)) if app.screen is :review(_) => ui.text(text, style: Style { color: :green })
    some(:info(text)) => ui.label(text, style: Style { color: :green })
    // A warning wraps, since one about both a prefix and a suffix is longer than a line.
    some(:warning(text)) => ui.text(text, style: Style { color: :red, bold: true })
    none => ui.label("")
  }
}
