// harmonizer REPORT
//
// Edits an Amharic report on the terminal, and makes the spellings of its names consistent.
import cli
import io
import screen_io { ScreenIo }
import terminal
import extra/term_ui as ui
import ./app { App }
import ./encoding
import ./view

// Edits the Amharic report in REPORT, and makes the spellings of its names consistent.
data Options { report: cli.File }

Options is cli.Cli { report as "REPORT" }

// How long the program has to finish after a signal such as SIGTERM.
const time_to_stop = 5s

fn run_on_screen(edit app: App) -> ui.Ending {
  (ending, received) = terminal.full_screen(time_to_stop, screen => with ScreenIo = screen.io() {
    ui.run(edit app, (edit draft, edit provider) => with ui.View = edit provider {
      view.show(edit draft)
    })
  })

  // If a signal stopped the program, it exits by that signal once main has returned.
  if received is some(signal) { Signals.exit_with_signal(signal) }
  ending
}

fn main() -> u8 {
  options = cli.read<Options>("harmonizer") catch e { return cli.report(e) }
  contents = io.read_text(options.report.path()) catch e { return io.report(1, "harmonizer: {e}") }
  var app = App.new(encoding.decode(contents).0)
  ending = run_on_screen(edit app) catch e {
    return io.report(1, "harmonizer: can't use the terminal: {e}")
  }

  match ending {
    :quit => 0
    :interrupted => 130  // as a shell reports Ctrl-C
  }
}
