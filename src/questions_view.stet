// The questions that have to be answered before the officer goes on.
import extra/term_ui as ui
import ./app { App, Question, Save }

pub fn show(edit app: App, question: Question) {
  ui.dialog("question", title(question), width: :fixed(66), gap: 1, () => {
    match question {
      :quit_unsaved => {
        ui.text("The report has changes that aren't saved.")
        if is_answered('s', "save and quit") { app.ask_to(:save(Save { quits: true })) }
        if is_answered('d', "discard them") { app.has_quit = true }
      }
      :file_changed(save) => {
        ui.text("Something else has changed the file. Saving over it would lose those changes.")
        if is_answered('o', if save.quits { "overwrite and quit" } else { "overwrite" }) {
          app.ask_to(:save(save))
        }
      }
      :save_failed(reason) => ui.text(reason)
    }

    if question is not :quit_unsaved and is_answered('k', "keep a copy") { app.ask_to(:keep_copy) }

    if ui.is_pressed(:escape, help: "go back") { app.question = none }
    ui.key_help()

    // Ctrl-C would otherwise end the program.
    _ = ui.is_pressed(:char('c'), mods: :ctrl)
  })
}

// An answer takes Ctrl, since the officer may type on without having seen the question.
fn is_answered(key: Char, help: Str) -> Bool { ui.is_pressed(:char(key), mods: :ctrl, help: help) }

table title(question: Question) -> Str {
  :quit_unsaved                       => "Quit?"
  :file_changed(_) or :save_failed(_) => "Not saved"
}
