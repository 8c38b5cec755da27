// Runs the built program, PROGRAM, on a terminal of its own, for the scripts in this folder.
import exec
import net
import settings
import tasks
import extra/tui

// Opens report.txt, and returns the program and its terminal.
pub fn start_editor(columns: Int, rows: Int) -> (exec.Child, net.ConnId) {
  program = settings.program("PROGRAM") else panic("PROGRAM isn't set")
  options = exec.Start {
    input: :terminal,
    output: :terminal,
    error: :terminal,
    rows,
    columns,
    input_permit: exec.any_input(),
  }

  :started(child) = exec.start("{program} report.txt", options) else panic("it didn't start")
  terminal = Exec.stream(child, :input) else panic("it has no terminal")
  (child, terminal)
}

// Types the keys, and plays the program's output on `screen` until that shows `text`.
pub fn press(terminal: net.Conn, edit screen: tui.Pane, keys: Str, text: Str) {
  started = Clock.monotonic()
  terminal.add(keys.bytes)
  while not screen.frame(0).text().contains(text) {
    output = tasks.limit_waits(30s, () => terminal.next()) catch _ { none }
    _ = screen.push(output else panic("it didn't show {text}, but {screen.frame(0).text()}"))
  }

  Console.print("{text}: {Clock.monotonic() - started}")
}
