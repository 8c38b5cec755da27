// Types into the built program, PROGRAM, on a terminal of its own. The report is over 5 MB, which
// is far more than a district's reports for a year, and half of it is a single paragraph.
import exec
import io
import tasks
import extra/tui
import ./editor { press, start_editor }

const repeats = 30_000

fn report(sentence: Str) -> Text {
  "{sentence}\n".repeat(repeats) + "{sentence} ".repeat(repeats)
}

fn main() {
  io.save("report.txt", report("በሐረር ከተማ 12 ሰዎች፣ የሀረር ሀረርጌ ወደኀረር ንጉሡ የንጉሶች።"))
  (child, terminal) = start_editor(80, 24)
  var screen = tui.Pane.new(80, 24, 0)
  press(terminal, edit screen, "", "1 name is spelled in more than one way")
  press(terminal, edit screen, "selam ", "ሰላም በሐረር")
  press(terminal, edit screen, "\x1b[1;5FHerer", "። ሐረር")
  press(terminal, edit screen, "\x07", "ሐረር / ሀረር / ኀረር")
  press(terminal, edit screen, "\r", "{(repeats * 4).with_commas()} words respelled")
  press(terminal, edit screen, "\x13", "Saved. Some names differ before a suffix.")
  press(terminal, edit screen, "s", "ንጉሥ / ንጉስ")
  press(terminal, edit screen, "i", "ንጉሥ / ንጉስ is ignored.")
  press(terminal, edit screen, "\x13", "Saved. Every other name is spelled in one way.")
  press(terminal, edit screen, "r", "ንጉሥ ×")
  press(terminal, edit screen, "\r", "{(repeats * 2).with_commas()} words respelled")
  press(terminal, edit screen, "\x13", "Saved. Every name is spelled in one way.")
  terminal.add("\x11".bytes)

  // Read to the end, since it can't end while the terminal's buffer is full.
  while tasks.limit_waits(30s, () => terminal.next()) is not none {}
  if not exec.wait_for_end(child) is :exited(0) { panic("it didn't end cleanly") }

  expected = "ሰላም {report("በሐረር ከተማ 12 ሰዎች፣ የሐረር ሀረርጌ ወደሐረር ንጉሡ የንጉሦች።")}ሐረር"
  if io.read_text("report.txt") != expected { panic("the saved report isn't the harmonized one") }
}
