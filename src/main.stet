// harmonizer [--prefixes FILE] [--suffixes FILE] REPORT
//
// Edits an Amharic report on the terminal, and makes the spellings of its names consistent.
import cli
import io
import screen_io { ScreenIo }
import tasks
import terminal
import extra/term_ui as ui
import ./affixes { Affixes, NotAnAffix }
import ./app { App, Question, Request, Save }
import ./report_file { ReportFile }
import ./stoppable_screen { StoppableScreen }
import ./view

// Edits the Amharic report in REPORT, and makes the spellings of its names consistent.
data Options {
  report: cli.File,
  prefixes: cli.File?,  // look past the prefixes that FILE lists, in place of the usual ones
  suffixes: cli.File?,  // start with suffixes on, and use those that FILE lists
}

Options is cli.Cli {
  report as "REPORT", prefixes as "--prefixes FILE", suffixes as "--suffixes FILE"
}

// How long the program has to finish after a signal such as SIGTERM. It has to cover the key in
// hand and the copy, for a large report on a slow machine.
const time_to_stop = 30s

data State { app: App, file: ReportFile }

fn carry_out(edit state: State, request: Request, path: Path) {
  // What's saved is the report on the screen, and it overwrites only if the officer said to.
  claim before ReportFile.save(_, saved_to, saved, overwrites) {
    saved_to == path
      and saved == old state.app.document.chars
      and request is :save(asked)
      and overwrites == asked.overwrites
  }

  // The report counts as saved, and the program quits, only once the save has succeeded.
  claim if state.app.saved.value != old state.app.saved.value
      or state.app.has_quit != old state.app.has_quit {
    ReportFile.save returned _
  }

  claim state.app.has_quit
    == (old state.app.has_quit or (succeeds and request is :save(asked) and asked.quits))

  claim state.app.saved.value
    == if succeeds and request is :save(_) {
      state.app.document.chars
    } else {
      old state.app.saved.value
    }

  claim identical(state.app.document, old state.app.document)

  chars = state.app.document.chars
  match request {
    :keep_copy => state.app.notice = :info("A copy is in {state.file.keep_copy(chars)}.")
    :save(save) => {
      state.file.save(path, chars, save.overwrites)
      state.app.mark_saved()
      if save.quits { state.app.has_quit = true }
    }
  }
}

// Handles the key that has come, if any, does the work on the file that it asks for, and draws the
// screen. After a signal it only leaves the screen.
fn take_turn(edit state: State, path: Path, name: Str) {
  // A signal is noticed only at a wait, and there's no other between keys that arrive together.
  // Quitting the screen drops those that are still waiting.
  if not tasks.yield_now() { return ui.quit() }
  view.show(edit state.app, name)
  request = state.app.request.take() else return
  carry_out(edit state, request, path) catch e { state.app.question = question_after(request, e) }
}

// If the file has changed, she's offered an overwrite. That carries on a "save and quit", but an
// overwrite that fails has called off the quitting, as any other failure does.
fn question_after(request: Request, failure: io.Error) -> Question {
  if failure.reason is not :changed { return :save_failed("{failure}") }
  quits = request is :save(save) and save.quits and not save.overwrites
  :file_changed(Save { overwrites: true, quits })
}

// After a signal or a lost terminal there's nobody to ask, so the report's own file is left alone.
// Returns the exit code.
fn keep_unsaved_work(state: State) -> u8 {
  if not state.app.has_unsaved_changes() { return 1 }
  name = state.file.keep_copy(state.app.document.chars) catch e {
    return io.report(1, "harmonizer: the unsaved changes are lost: {e}")
  }

  io.report(1, "harmonizer: the unsaved report is in {name}")
}

// Returns the exit code.
fn run_on_screen(edit state: State, path: Path, name: Str) -> u8 {
  // The mouse is left to the terminal, so that it still selects and pastes.
  options = ui.Options { uses_mouse: false, uses_alt: false }
  (exit_code, received) = terminal.full_screen(time_to_stop, screen => {
    _ = with ScreenIo = screen.io(), ScreenIo = StoppableScreen {} {
      ui.run(edit state, options, (edit draft, edit provider) => with ui.View = edit provider {
        take_turn(edit draft, path, name)
      })
    }

    // The copy is kept before the screen is left, since that waits for the terminal.
    if state.app.has_quit { return 0 }
    tasks.uncanceled(time_to_stop, () => keep_unsaved_work(state))
  })

  // If a signal stopped the program, it exits by that signal once main has returned.
  if received is some(signal) { Signals.exit_with_signal(signal) }
  exit_code
}

fn read_affixes(options: Options) -> Affixes {
  var listed = Affixes {}
  if options.prefixes is some(file) {
    listed.prefixes = affixes.parse(io.read_text(file.path()), :prefix)
  }

  if options.suffixes is some(file) {
    listed.suffixes = affixes.parse(io.read_text(file.path()), :suffix)
    listed.uses_suffixes = true
  }

  listed
}

fn main() -> u8 {
  options = cli.read<Options>("harmonizer") catch e { return cli.report(e) }
  listed = read_affixes(options) catch e {
    return match e {
      io.Error(reason) => io.report(1, "harmonizer: {reason}")
      NotAnAffix(bad) =>
        io.report(1, "harmonizer: a {bad.kind.name} has only letters, unlike {bad.entry}")
    }
  }

  (file, chars) = report_file.open(options.report.path()) catch e {
    return io.report(1, "harmonizer: {e}")
  }

  var state = State { app: App.new(chars, listed), file }
  run_on_screen(edit state, options.report.path(), options.report.text()) catch e {
    io.report(1, "harmonizer: can't use the terminal: {e}")
  }
}
