// Runs the view with no terminal, for the tests of each screen.
import extra/term_ui as ui
import extra/tui { Frame }
import ./affixes { Affixes }
import ./app { App }
import ./encoding { text_of }
import ./review { Review, title_of }
import ./view

pub const up = "\x1b[A"
pub const down = "\x1b[B"
pub const right = "\x1b[C"
pub const left = "\x1b[D"
pub const home = "\x1b[H"
pub const end = "\x1b[F"
pub const page_down = "\x1b[6~"
pub const to_start = "\x1b[1;5H"
pub const to_end = "\x1b[1;5F"
pub const f1 = "\x1bOP"
pub const backspace = "\x7f"
pub const delete = "\x1b[3~"
pub const escape = "\x1b"
pub const names = ctrl('g')
pub const undo = ctrl('z')
pub const redo = ctrl('y')

pub fn ctrl(key: Char) -> Text { "{Char(u8(Int(key) % 32))}" }

pub fn pasted(text: Str) -> Text { "\x1b[200~{text}\x1b[201~" }

pub const not_pasted = "Nothing was pasted. Go back to the report first."

pub data Driver { app: App, session: ui.Session, frame: Frame }

pub fn Driver.new(
  report: Str,
  size: (Int, Int) = (80, 24),
  affixes: Affixes = Affixes {},
) -> Driver {
  var driver = Driver {
    app: App.new(report.char_list(), affixes),
    session: ui.Session.new(size),
    frame: Frame.new(size),
  }

  driver.press("")
  driver
}

pub fn Driver.press(edit self, keys: Str) {
  @session.send_keys(keys, uses_alt: false)
  @frame = @session.render((edit provider) => with ui.View = edit provider {
    view.show(edit @app, "report.txt")
  })
}

pub fn Driver.shows(self, text: Str) -> Bool { @frame.text().contains(text) }

// The report, with a | at the cursor.
pub fn Driver.report(self) -> Text {
  document = @app.document
  "{text_of(document.chars[..document.cursor])}|{text_of(document.chars[document.cursor..])}"
}

// Does what main does once a save has succeeded.
pub fn Driver.save(edit self) {
  @app.mark_saved()
  @press("")
}

pub fn Driver.review(self) -> Review { @app.review() else panic("the list is open") }

pub fn Driver.listed(self) -> List<Text> { @review().groups.value.map(group => title_of(group)) }

pub fn Driver.selected(self) -> Text? { @listed().get(@review().selected) }

pub fn after_keys(report: Str, keys: Str) -> Driver {
  var driver = Driver.new(report)
  driver.press(keys)
  driver
}

pub fn report_after(report: Str, keys: Str) -> Text { after_keys(report, keys).report() }
