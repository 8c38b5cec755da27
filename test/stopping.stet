// Ends the built program while it's far behind on its keys, and checks the copy that it keeps. A
// simulated machine can't show this, since no key takes any time there.
import exec
import io
import net
import tasks
import unix
import extra/tui
import ./editor { press, start_editor }

const name_count = 512
const line_count = 375

type Stop = close_terminal | signal(unix.SignalKind)

// A report of 5 MB, once its first names have been harmonized.
fn report(picks: Int) -> Text {
  letters = "ለመረቀበተነደ".char_list()
  pairs = List.filled_by(name_count, index => {
    rest = "{letters[index / 64]}{letters[index / 8 % 8]}{letters[index % 8]}"
    "ሐ{rest} {if index < picks { "ሐ" } else { "ሀ" }}{rest}"
  })

  "{pairs.join(" ")}\n".repeat(line_count)
}

// Types a word and opens the list. The waiting keys then arrive at once, shortly before the stop.
fn stop_while_behind(waiting_keys: Str, stop: Stop) {
  io.save("report.txt", report(picks: 0))
  (child, terminal) = start_editor(80, 24)
  var screen = tui.Pane.new(80, 24, 0)
  press(terminal, edit screen, "", "report.txt")
  press(terminal, edit screen, "selam \x07", "Names")
  terminal.add(waiting_keys.bytes)
  _ = tasks.sleep(500ms)
  match stop {
    :close_terminal => _ = Net.close(terminal)
    :signal(signal) => {
      _ = Exec.signal(child, signal, false)
      while tasks.limit_waits(60s, () => terminal.next()) is not none {}
    }
  }

  _ = exec.wait_for_end(child)
  check_copy()
}

fn check_copy() {
  kept = io.read_text("harmonizer-unsaved/1.txt") catch e { panic("no copy was kept: {e}") }
  picks = name_count - kept.count("ሀ") / line_count
  if kept != "ሰላም {report(picks)}" { panic("the copy isn't the report with whole picks") }
  if io.list_names("harmonizer-unsaved").size != 1 { panic("it kept more than one copy") }
  if io.read_text("report.txt") != report(picks: 0) { panic("the report's own file has changed") }
  io.remove_tree("harmonizer-unsaved")
}

fn main() {
  stop_while_behind("\r".repeat(500), :close_terminal)
  stop_while_behind("\r".repeat(500), :signal(:term))
  stop_while_behind("i".repeat(500), :signal(:hup))
}
