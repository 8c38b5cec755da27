// Types into the built program, PROGRAM, on a terminal of its own. The report is over 5 MB, which
// is far more than a district's reports for a year, and half of it is a single paragraph.
import exec
import io
import net
import settings
import tasks
import extra/tui

const repeats = 30_000

// Types the keys, and plays the program's output on `screen` until that shows `text`.
fn press(terminal: net.Conn, edit screen: tui.Pane, keys: Str, text: Str) {
  started = Clock.monotonic()
  terminal.add(keys.bytes)
  while not screen.frame(0).text().contains(text) {
    output = tasks.limit_waits(30s, () => terminal.next()) catch _ { none }
    _ = screen.push(output else panic("it didn't show {text}, but {screen.frame(0).text()}"))
  }

  Console.print("{text}: {Clock.monotonic() - started}")
}

fn report(sentence: Str) -> Text {
  "{sentence}\n".repeat(repeats) + "{sentence} ".repeat(repeats)
}

fn main() {
  io.save("report.txt", report("በሐረር ከተማ 12 ሰዎች፣ የሀረር ሀረርጌ ወደኀረር ንጉሡ የንጉሶች።"))
  program = settings.program("PROGRAM") else panic("PROGRAM isn't set")
  options = exec.Start {
    input: :terminal,
    output: :terminal,
    rows: 24,
    columns: 80,
    input_permit: exec.any_input(),
  }

  :started(child) = exec.start("{program} report.txt", options) else panic("it didn't start")
  terminal = Exec.stream(child, :input) else panic("it has no terminal")
  var screen = tui.Pane.new(80, 24, 0)
  press(terminal, edit screen, "", "1 name is spelled in more than one way")
  press(terminal, edit screen, "selam ", "ሰላም በሐረር")
  press(terminal, edit screen, "\x1b[1;5FHerer", "። ሐረር")
  press(terminal, edit screen, "\x07", "ሐረር / ሀረር / ኀረር")
  press(terminal, edit screen, "\r", "{(repeats * 4).with_commas()} words respelled")
  press(terminal, edit screen, "\x13", "Saved. Some names differ before a suffix.")
  press(terminal, edit screen, "s", "ንጉሥ / ንጉስ")
  press(terminal, edit screen, "i", "ንጉሥ / ንጉስ is ignored.")
  press(terminal, edit screen, "\x13", "Saved. Every other name is spelled in one way.")
  press(terminal, edit screen, "r", "ንጉሥ ×")
  press(terminal, edit screen, "\r", "{(repeats * 2).with_commas()} words respelled")
  press(terminal, edit screen, "\x13", "Saved. Every name is spelled in one way.")
  terminal.add("\x11".bytes)

  // Read to the end, since it can't end while the terminal's buffer is full.
  while tasks.limit_waits(30s, () => terminal.next()) is not none {}
  if not exec.wait_for_end(child) is :exited(0) { panic("it didn't end cleanly") }

  expected = "ሰላም {report("በሐረር ከተማ 12 ሰዎች፣ የሐረር ሀረርጌ ወደሐረር ንጉሡ የንጉሦች።")}ሐረር"
  if io.read_text("report.txt") != expected { panic("the saved report isn't the harmonized one") }
}
