// These tests run the real main on a simulated machine.
import random
import extra/tui
import server/scenarios {
  HostProcess, becomes_true, read_file, set_disk_fault, power_loss, run_command, start_command,
  write_file,
}
import ./driver { ctrl, end, escape, f1, names, right, undo }

fn screen(app: HostProcess) -> Text {
  var pane = tui.Pane.new(80, 24, 0)
  _ = pane.push(app.terminal_output().bytes)
  pane.frame(0).text()
}

// Types the keys, and waits for the screen to show the text.
fn press(app: HostProcess, keys: Str, expected: Str) {
  app.type_text(keys)
  expect becomes_true(2s, () => screen(app).contains(expected))
}

fn on_machine(story: fn()) { scenarios.run(main, autostart: false, story) }

fn start_on(report: Str) -> HostProcess {
  write_file("report.txt", report)
  app = start_command("report.txt", has_terminal: true)
  press(app, "", "report.txt")
  app
}

test "a report is shown until Ctrl-Q" with scenarios {
  on_machine(() => {
    write_file("report.txt", "ሐረር\n")
    app = start_command("report.txt", has_terminal: true)
    press(app, "", "ሐረር")
    app.type_text(ctrl('q'))
    expect app.wait_for_exit(1s) == 0
  })
}

test "the example in README.md runs as shown" with scenarios {
  on_machine(() => {
    app = start_on("በሐረር ከተማ የሀረር ጤና ጣቢያ ወደሐረር\n")
    press(app, names, "ሐረር / ሀረር")
    press(app, right, "በሐረር → በሀረር")
    app.type_text("\r" + ctrl('s') + ctrl('q'))
    expect app.wait_for_exit(1s) == 0
    expect read_file("report.txt") == "በሀረር ከተማ የሀረር ጤና ጣቢያ ወደሀረር\n"
  })
}

test "a file that isn't UTF-8 is refused" with scenarios {
  on_machine(() => {
    write_file("report.txt", [0xff, 0xfe, 0x00, 0x12])
    result = run_command("report.txt")
    expect result.exit_code == 1 and result.stderr.contains("UTF-8")
  })
}

test "the program says so if there's no terminal" with scenarios {
  on_machine(() => {
    write_file("report.txt", "ሐረር\n")
    result = run_command("report.txt")
    expect result.exit_code == 1 and result.stderr.contains("can't use the terminal")
  })
}

test "a new report is created by the first save" with scenarios {
  on_machine(() => {
    app = start_command("new.txt", has_terminal: true)
    press(app, "selam", "not saved")
    expect read_file("new.txt") is none
    press(app, ctrl('s'), "Saved.")
    press(app, "ta", "not saved")
    press(app, ctrl('s'), "Saved.")
    expect read_file("new.txt") == "ሰላምታ" and not screen(app).contains("not saved")
  })
}

test "a save keeps the file's mark and line endings" with scenarios {
  on_machine(() => {
    press(start_on("\u{feff}ሐረር\r\n"), end + "\rdesE" + ctrl('s'), "Saved.")
    expect read_file("report.txt") == "\u{feff}ሐረር\r\nደሴ\r\n"
  })
}

test "quitting asks about unsaved changes" with scenarios {
  on_machine(() => {
    app = start_on("ሐረር")
    press(app, "be" + ctrl(each('q', 'c')) + ctrl('c'), "Quit?")
    answer = each('s', 'd')
    app.type_text(ctrl(answer))
    expect app.wait_for_exit(1s) == 0
    expect read_file("report.txt") == if answer == 's' { "በሐረር" } else { "ሐረር" }
  })
}

test "two officers with one report don't overwrite each other unawares" with scenarios {
  on_machine(() => {
    first = start_on("ሐረር")
    second = start_on("ሐረር")
    first.type_text("be" + ctrl('s'))
    second.type_text("ye" + ctrl('s'))
    expect becomes_true(
      5s,
      () => [first, second].count(app => screen(app).contains("Not saved")) == 1,
    )
    was_first_refused = screen(first).contains("Not saved")
    expect read_file("report.txt") == if was_first_refused { "የሐረር" } else { "በሐረር" }

    press(if was_first_refused { first } else { second }, ctrl('o'), "Saved.")
    expect read_file("report.txt") == if was_first_refused { "በሐረር" } else { "የሐረር" }
  })
}

test "a failed save doesn't quit, and can be tried again" with scenarios {
  on_machine(() => {
    app = start_on("ሐረር")
    set_disk_fault(:full)
    press(app, "be" + ctrl('q') + ctrl('s'), "Not saved")
    expect read_file("report.txt") == "ሐረር"
    set_disk_fault(:ok)
    press(app, escape + ctrl('s'), "Saved.")
    expect read_file("report.txt") == "በሐረር" and app.exit_code() is none
  })
}

test "whatever fails, the file has the old report or the new" with scenarios {
  on_machine(() => {
    app = start_on("ሐረር")
    exit_code = simulate(() => {
      app.type_text("be" + ctrl('q') + ctrl('s'))
      app.wait_for_exit(10s)
    })

    power_loss()
    expect read_file("report.txt") == "በሐረር"
      or (exit_code != 0 and read_file("report.txt") == "ሐረር")
  })
}

test "a name is ignored until the program quits, and no file knows of it" with scenarios {
  on_machine(() => {
    report = "ድህነት ሐረር ድኅነት የሀረር"
    app = start_on(report)
    press(app, names + "i", "ድህነት / ድኅነት is ignored.")
    press(app, escape + ctrl('s'), "Saved. 1 name is spelled in more than one way.")
    press(app, names + "i" + ctrl('s'), "Saved. Every other name is spelled in one way.")
    app.type_text(ctrl('q'))
    expect app.wait_for_exit(1s) == 0 and read_file("report.txt") == report

    again = start_command("report.txt", has_terminal: true)
    press(again, names, "ድህነት / ድኅነት")
    expect screen(again).contains("ሐረር / ሀረር")
  })
}

test "a list of prefixes replaces the usual ones" with scenarios {
  on_machine(() => {
    write_file("report.txt", "ሐረር እነሀረር የሀረር")
    write_file("list.txt", "እነ\n")
    app = start_command("--prefixes list.txt report.txt", has_terminal: true)
    press(app, names, "Prefixes: እነ")
    press(app, "\r" + ctrl('s'), "Saved.")
    expect read_file("report.txt") == "ሐረር እነሐረር የሀረር"
  })
}

test "a list of prefixes that's missing or has punctuation is refused" with scenarios {
  on_machine(() => {
    expect run_command("--prefixes list.txt report.txt").stderr.contains("no such file")
    write_file("list.txt", "የ፣በ")
    result = run_command("--prefixes list.txt report.txt")
    expect result.exit_code == 1 and result.stderr.contains("a prefix has only letters")
  })
}

test "a list of suffixes replaces the usual ones, and starts with them on" with scenarios {
  on_machine(() => {
    write_file("report.txt", "ሐረር ሀረርጌ ሀረርን ዮሐንስ ዮሀንሥ")
    write_file("list.txt", "ጌ ስ")
    app = start_command("--suffixes list.txt report.txt", has_terminal: true)
    press(app, "", "2 names are spelled in more than one way")
    press(app, names, "Suffixes (s): ጌ ስ")
    press(app, "\r" + right + "\r", "1 word keeps a listed suffix.")
    press(app, ctrl('s'), "Saved.")
    expect read_file("report.txt") == "ሐረር ሐረርጌ ሀረርን ዮሀንስ ዮሀንሥ"
  })
}

test "prefixes and suffixes can both be given, and s keeps the officer's own suffixes"
    with scenarios {
  on_machine(() => {
    write_file("report.txt", "ሐረር እነሀረርጌ የሀረርጌ")
    write_file("front.txt", "እነ")
    write_file("back.txt", "\u{feff}ጌ\r\n")
    app = start_command("--prefixes front.txt --suffixes back.txt report.txt", has_terminal: true)
    press(app, names + "s", "Some names differ before a suffix.")
    press(app, "s\r" + ctrl('s'), "Saved.")
    expect read_file("report.txt") == "ሐረር እነሐረርጌ የሀረርጌ"
  })
}

test "a list of suffixes that's missing or has digits is refused before the report is opened"
    with scenarios {
  on_machine(() => {
    write_file("report.txt", [0xff])
    missing = run_command("--suffixes list.txt report.txt")
    expect missing.exit_code == 1 and missing.stderr.contains("no such file")
    write_file("list.txt", "ን 12")
    result = run_command("--suffixes list.txt report.txt")
    expect result.exit_code == 1
    expect result.stderr == "harmonizer: a suffix has only letters, unlike 12\n"
  })
}

test "an empty list of suffixes groups as if they were off" with scenarios {
  on_machine(() => {
    write_file("report.txt", "ሐረር የሀረር ሀረርን")
    write_file("list.txt", "")
    app = start_command("--suffixes list.txt report.txt", has_terminal: true)
    press(app, names, "Suffixes (s): none listed")
    press(app, "\r" + ctrl('s'), "Saved. Every name is spelled in one way.")
    expect read_file("report.txt") == "ሐረር የሐረር ሀረርን"
  })
}

test "a save tells of names that differ before a suffix, and counts them once suffixes are on"
    with scenarios {
  on_machine(() => {
    app = start_on("ሐረር ሀረርን ፀሐይ ጸሀይም")
    press(app, ctrl('s'), "Saved. Some names differ before a suffix. Press s in the list of names.")
    press(app, names + "s", "ሐረር / ሀረር")
    press(app, escape + ctrl('s'), "Saved. 2 names are spelled in more than one way.")
    press(
      app,
      names + "\r\r" + each("", "s") + ctrl('s'),
      "Saved. Every name is spelled in one way.",
    )
    expect read_file("report.txt") == "ሐረር ሐረርን ፀሐይ ፀሐይም"
  })
}

test "unsaved work is kept when the program is stopped, and no earlier copy is replaced"
    with scenarios {
  on_machine(() => {
    write_file("harmonizer-unsaved/1.txt", "earlier")
    app = start_on("ሐረር")
    press(app, "be", "not saved")
    app.signal(each(:term, :hup))
    expect app.wait_for_exit(10s) is some(code) and code != 0
    expect read_file("report.txt") == "ሐረር" and read_file("harmonizer-unsaved/1.txt") == "earlier"
    expect read_file("harmonizer-unsaved/2.txt") == "በሐረር"
  })
}

test "a report that can't be saved can be kept as a copy" with scenarios {
  on_machine(() => {
    app = start_command("no-such-folder/report.txt", has_terminal: true)
    press(app, "selam" + ctrl('s'), "Not saved")
    press(app, ctrl('k'), "A copy is in harmonizer-unsaved/1.txt")
    expect read_file("harmonizer-unsaved/1.txt") == "ሰላም"
  })
}

test "after an overwrite the next save doesn't ask, and both keep the mark and the line endings"
    with scenarios {
  on_machine(() => {
    app = start_on("\u{feff}ሐረር\r\n")
    write_file("report.txt", "ደሴ")
    press(app, "be" + ctrl('s'), "Not saved")
    expect read_file("report.txt") == "ደሴ"
    press(app, ctrl('o'), "Saved.")
    expect read_file("report.txt") == "\u{feff}በሐረር\r\n"
    press(app, "ye", "not saved")
    press(app, ctrl('s'), "Saved.")
    expect read_file("report.txt") == "\u{feff}በየሐረር\r\n"
  })
}

test "undoing a pick that was saved is an unsaved change" with scenarios {
  on_machine(() => {
    app = start_on("ሐረር\r\nሀረር\n")
    press(app, names + "\r" + ctrl('s'), "Saved.")
    expect read_file("report.txt") == "ሐረር\r\nሐረር\n"
    press(app, undo + ctrl('q'), "Quit?")
    app.type_text(ctrl('s'))
    expect app.wait_for_exit(1s) == 0 and read_file("report.txt") == "ሐረር\r\nሀረር\n"
  })
}

test "a lost terminal leaves a copy with the report's line endings, if anything is unsaved"
    with scenarios {
  on_machine(() => {
    app = start_on("ሐረር\r\n")
    has_typed = each(true, false)
    if has_typed { press(app, "be", "not saved") }
    app.close_input()
    expect app.wait_for_exit(10s) == 1 and read_file("report.txt") == "ሐረር\r\n"
    kept = read_file("harmonizer-unsaved/1.txt")
    expect if has_typed { kept == "በሐረር\r\n" } else { kept is none }
  })
}

test "typing on after Ctrl-S doesn't overwrite someone else's changes" with scenarios {
  on_machine(() => {
    app = start_on("ሐረር")
    write_file("report.txt", "ደሴ")
    app.type_text("be" + ctrl('s') + " gonder")
    expect app.wait_for_exit(1s) is none and read_file("report.txt") == "ደሴ"
  })
}

test "typing on after a Ctrl-C that was meant to copy doesn't discard the report" with scenarios {
  on_machine(() => {
    app = start_on("ሐረር")
    app.type_text("selam " + ctrl('c') + "desE")
    expect app.wait_for_exit(1s) is none and screen(app).contains("Quit?")
  })
}

fn has_left_the_screen(app: HostProcess) -> Bool {
  becomes_true(1s, () => app.terminal_output().contains("\x1b[?1049l"))
}

test "Ctrl-Z in the help, which lists it as undo, doesn't suspend the program" with scenarios {
  on_machine(() => {
    app = start_on("ሐረር")
    press(app, "be" + f1, "Ctrl-Z  undo")
    app.type_text(undo)
    expect not has_left_the_screen(app)
  })
}

test "on every screen, no Ctrl key but an answer takes an unsaved report away" with scenarios {
  on_machine(() => {
    app = start_on("ሐረር ሀረር")
    press(app, "be" + each("", f1, ctrl('e'), names), "not saved")
    key = each("abcdefghijklmnopqrstuvwxyz\\]^_".char_list())
    if each(false, true) and key is not 's' | 'd' { press(app, ctrl('q'), "Quit?") }
    app.type_text(ctrl(key))
    expect not has_left_the_screen(app)
  })
}

test "two editors that are stopped at once each keep a copy" with scenarios {
  on_machine(() => {
    (first, second) = (start_on("ሐረር"), start_on("ሐረር"))
    press(first, "be", "not saved")
    press(second, "ye", "not saved")
    for app in [first, second] { app.signal(:term) }
    for app in [first, second] { expect app.wait_for_exit(10s) is not none }
    kept = [1, 2].filter_map(number => read_file("harmonizer-unsaved/{number}.txt"))
    expect kept.sorted() == ["በሐረር", "የሐረር"]
  })
}

// Something else has rewritten the file by the time the officer chooses to save and quit.
fn start_with_refused_quit() -> HostProcess {
  app = start_on("ጤና")
  press(app, "selam ", "not saved")
  write_file("report.txt", "ደሴ")
  press(app, ctrl('q') + ctrl('s'), "Something else has changed the file")
  app
}

test "save and quit quits once its overwrite succeeds, and takes no more keys" with scenarios {
  on_machine(() => {
    app = start_with_refused_quit()
    app.type_text(ctrl('o') + each("", "be" + ctrl('s')))
    expect app.wait_for_exit(1s) == 0 and read_file("report.txt") == "ሰላም ጤና"
  })
}

test "Esc, keeping a copy or a failed overwrite calls off the quitting" with scenarios {
  on_machine(() => {
    app = start_with_refused_quit()
    answer = each(escape, ctrl('k'), ctrl('o') + escape)
    if answer.starts_with(ctrl('o')) { set_disk_fault(:full) }
    app.type_text(answer)
    expect app.wait_for_exit(1s) is none and read_file("report.txt") == "ደሴ"
    set_disk_fault(:ok)
    press(app, ctrl('s') + ctrl('o'), "Saved.")
    expect app.wait_for_exit(1s) is none and read_file("report.txt") == "ሰላም ጤና"
  })
}

test "an overwrite that fails because the file changes again calls off the quitting" {
  request: Request = :save(Save { overwrites: true, quits: true })
  expect question_after(request, io.error("report.txt", :changed))
    == :file_changed(Save { overwrites: true, quits: false })
}

// A model of saving and quitting, written from NOTES.md.
type Asked = nothing | to_quit | to_overwrite | about_failure

data Sitting {
  report: Text = "",
  saved: Text = "",
  on_disk: Text = "",
  asked: Asked = :nothing,
  wants_to_quit: Bool = false,
  has_quit: Bool = false,
}

// x is typed, and e is Esc. Any other key is pressed with Ctrl.
fn Sitting.press(edit self, key: Char, is_disk_full: Bool) {
  match (@asked, key) {
    (:nothing, 'x') => @report.add("ሽ")
    (:nothing, 'q') if @report == @saved => @has_quit = true
    (:nothing, 'q') => (@asked, @wants_to_quit) = (:to_quit, true)
    (:to_quit, 'd') => @has_quit = true
    (:nothing | :to_quit, 's') if @on_disk != @saved => @asked = :to_overwrite
    (:nothing | :to_quit, 's') | (:to_overwrite, 'o') => {
      if not is_disk_full {
        (@saved, @on_disk, @has_quit) = (@report, @report, @wants_to_quit)
      }

      @end_question(has_failed: is_disk_full)
    }
    (:to_overwrite | :about_failure, 'k') => @end_question(has_failed: is_disk_full)
    (_, 'e') => @end_question(has_failed: false)
    else => {}
  }
}

fn Sitting.end_question(edit self, has_failed: Bool) {
  @asked = if has_failed { :about_failure } else { :nothing }
  @wants_to_quit = false
}

// Any key may come at any time, but those that lead on to another question are likelier.
table likely_keys(asked: Asked) -> Str {
  :nothing       => "xxxxxqqqssdoke"
  :to_quit       => "xqsssssssssdoke"
  :to_overwrite  => "xqsdooookkee"
  :about_failure => "xqsdokkeee"
}

test "whatever is asked and answered, the program quits and saves as the model does" (seed: u64)
    with scenarios {
  on_machine(() => {
    app = start_on("")
    press(app, "x", "not saved")
    var model = Sitting { report: "ሽ" }, rng = random.new(seed)
    for step in 0..20 {
      if rng.below(3) == 0 {
        model.on_disk = "ደሴ {step}"
        write_file("report.txt", model.on_disk)
      }

      keys = likely_keys(model.asked).char_list()
      (key, is_disk_full) = (keys[rng.below(keys.size)], rng.below(4) == 0)
      model.press(key, is_disk_full)
      if is_disk_full { set_disk_fault(:full) }
      app.type_text(match key {
        'x' => "x"
        'e' => escape
        else => ctrl(key)
      })

      exit_code = app.wait_for_exit(1s)
      set_disk_fault(:ok)
      expect read_file("report.txt") == model.on_disk
      expect if model.has_quit { exit_code == 0 } else { exit_code is none }
      if model.has_quit { break }
    }
  })
}
