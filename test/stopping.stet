// Ends the built program in each way while something holds it up, and checks the copy that it
// keeps. A simulated machine can't show this, since no key or drawing takes any time there.
import exec
import io
import net
import tasks
import unix
import extra/tui
import ./editor { press, start_editor }

const name_count = 512
const line_count = 375
const names = "\x07"  // Ctrl-G

type Stop = close_terminal | signal(unix.SignalKind)

// A report of 5 MB, once its first names have been harmonized.
fn report(picks: Int) -> Text {
  letters = "ለመረቀበተነደ".char_list()
  pairs = List.filled_by(name_count, index => {
    rest = "{letters[index / 64]}{letters[index / 8 % 8]}{letters[index % 8]}"
    "ሐ{rest} {if index < picks { "ሐ" } else { "ሀ" }}{rest}"
  })

  "{pairs.join(" ")}\n".repeat(line_count)
}

// Opens the report and types a word, so that there's something to lose.
fn start_with_unsaved_word(columns: Int, rows: Int) -> (exec.Child, net.ConnId) {
  io.save("report.txt", report(picks: 0))
  (child, terminal) = start_editor(columns, rows)
  var screen = tui.Pane.new(columns, rows, 0)
  press(terminal, edit screen, "", "report.txt")
  press(terminal, edit screen, "selam ", "not saved")
  (child, terminal)
}

// The keys arrive at once, shortly before the stop.
fn stop_while_behind(waiting_keys: Str, stop: Stop) {
  (child, terminal) = start_with_unsaved_word(80, 24)
  terminal.add(waiting_keys.bytes)
  _ = tasks.sleep(1s)
  match stop {
    :close_terminal => _ = Net.close(terminal)
    :signal(signal) => {
      _ = Exec.signal(child, signal, false)
      check_last_output(terminal)
    }
  }

  _ = exec.wait_for_end(child)
  check_copy()
}

// The terminal takes no more output, as when a connection has hung, until the copy is there.
fn stop_while_drawing(signal: unix.SignalKind) {
  (child, terminal) = start_with_unsaved_word(400, 200)
  terminal.add("\x0c".bytes)  // Ctrl-L redraws the screen, which is more than a terminal buffers.
  _ = tasks.sleep(1s)
  _ = Exec.signal(child, signal, false)
  deadline = Clock.monotonic() + 60s
  while not io.exists("harmonizer-unsaved/1.txt") and not Exec.has_ended(child) {
    if Clock.monotonic() > deadline { panic("it neither kept a copy nor ended") }
    _ = tasks.sleep(50ms)
  }

  check_last_output(terminal)
  _ = exec.wait_for_end(child)
  check_copy()
}

// It turns off the marking of pastes, leaves the screen, and says where the copy is.
fn check_last_output(terminal: net.Conn) {
  var output = List<u8>()
  while tasks.limit_waits(60s, () => terminal.next()) is some(more) { output.extend(more) }
  for text in ["\x1b[?2004l", "\x1b[?1049l", "the unsaved report is in harmonizer-unsaved/1.txt"] {
    if not output.contains(text) { panic("it ended without writing {text}") }
  }
}

fn check_copy() {
  kept = io.read_text("harmonizer-unsaved/1.txt") catch e { panic("no copy was kept: {e}") }
  picks = name_count - kept.count("ሀ") / line_count
  if kept != "ሰላም {report(picks)}" { panic("the copy isn't the report with whole picks") }
  if io.list_names("harmonizer-unsaved").size != 1 { panic("it kept more than one copy") }
  if io.read_text("report.txt") != report(picks: 0) { panic("the report's own file has changed") }
  io.remove_tree("harmonizer-unsaved")
}

fn main() {
  stop_while_behind(names + "\r".repeat(500), :close_terminal)
  stop_while_behind(names + "\r".repeat(500), :signal(:term))
  stop_while_behind(names + "i".repeat(500), :signal(:hup))
  stop_while_behind(names + "\r\x1a\x19irs".repeat(500), :signal(:int))
  stop_while_behind(names.repeat(3000), :signal(:quit))
  stop_while_drawing(:term)
}
