// These tests run the real main on a simulated machine.
import extra/tui
import server/scenarios { HostProcess, becomes_true, run_command, start_command, write_file }

fn screen(app: HostProcess) -> Text {
  var pane = tui.Pane.new(80, 24, 0)
  _ = pane.push(app.terminal_output().bytes)
  pane.frame(0).text()
}

// Types the keys, and waits for the screen to show the text.
fn press(app: HostProcess, keys: Str, expected: Str) {
  app.type_text(keys)
  expect becomes_true(2s, () => screen(app).contains(expected))
}

fn on_machine(story: fn()) { scenarios.run(main, autostart: false, story) }

test "a report is shown until Ctrl-Q" with scenarios {
  on_machine(() => {
    write_file("report.txt", "ሐረር\n")
    app = start_command("report.txt", has_terminal: true)
    press(app, "", "ሐረር")
    app.type_text("\x11")
    expect app.wait_for_exit(1s) == 0
  })
}

test "a file that isn't UTF-8 is refused" with scenarios {
  on_machine(() => {
    write_file("report.txt", [0xff, 0xfe, 0x00, 0x12])
    result = run_command("report.txt")
    expect result.exit_code == 1 and result.stderr.contains("UTF-8")
  })
}

test "it says so if there's no terminal" with scenarios {
  on_machine(() => {
    write_file("report.txt", "ሐረር\n")
    result = run_command("report.txt")
    expect result.exit_code == 1 and result.stderr.contains("can't use the terminal")
  })
}
