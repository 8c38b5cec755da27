// The report's text, and the keys that edit it.
import extra/term_ui as ui
import extra/tui { Frame, Key, Mods, Style }
import ./app { App }
import ./chart
import ./encoding { position_before }
import ./page { Motion }
import ./wrapping

table motion_for(key: Key, mods: Mods) -> Motion? {
  :left      | :plain => :left
  :right     | :plain => :right
  :up        | :plain => :up
  :down      | :plain => :down
  :page_up   | :plain => :page_up
  :page_down | :plain => :page_down
  :home      | :plain => :row_start
  :end       | :plain => :row_end
  :home      | :ctrl  => :start
  :end       | :ctrl  => :end
  _          | _      => none
}

pub fn handle_keys(edit app: App) {
  ui.on_event(event => {
    match event {
      :key(key, mods) if motion_for(key, mods) is some(motion) => app.move(motion)
      :key(:char(key), :plain) => app.type_key(key)
      :key(:enter, :plain) | :key(:char('j'), :ctrl) => app.type_key('\n')
      :key(:tab, :plain) => app.type_key('\t')
      :key(:backspace, :plain) | :key(:char('h'), :ctrl) => app.document.delete_before_cursor()
      :key(:delete, :plain) => app.document.delete_after_cursor()
      else => return false
    }

    true
  })

  if ui.is_pressed(:function(1), help: "help") { app.screen = :help }
  if ui.is_pressed(:char('g'), mods: :ctrl, help: "names") { app.open_review() }
  if ui.is_pressed(:char('e'), mods: :ctrl, help: "letter") { app.open_chart() }
  if ui.is_pressed(:char('t'), mods: :ctrl, help: "script") {
    app.types_latin = not app.types_latin
  }
}

pub fn show(edit app: App) {
  ui.with_size((columns, rows) => {
    app.page.fit(app.document.chars, app.document.cursor, columns, rows)
    ui.canvas((edit frame) => draw_rows(edit frame, app))
  })
}

fn draw_rows(edit frame: Frame, app: App) {
  chars = app.document.chars
  cursor = app.document.cursor
  var start = app.page.top
  for row in 0..frame.rows {
    next = wrapping.next_row(chars, start, app.page.columns)
    frame.put(0, row, drawn(chars[start..(next else chars.size)]), Style {})
    if start <= cursor < (next else chars.size + 1) {
      frame.cursor = (cursor_column(app, start), row)
    }

    if start < cursor <= (next else chars.size) { mark_current_letter(edit frame, app, start, row) }
    start = next else break
  }
}

// The cursor can be past the end of the row at `start`, if a deletion brought a CR and an LF
// together around it. And a tab can be wider than a very narrow screen.
fn cursor_column(app: App, start: Size) -> Int {
  chars = app.document.chars
  shown_at = min(app.document.cursor, wrapping.row_end(chars, start, app.page.columns))
  min(tui.display_width(drawn(chars[start..shown_at])), app.page.columns)
}

// Shows which letter the chart is about. It's in the row that begins at `start`.
fn mark_current_letter(edit frame: Frame, app: App, start: Size, row: Int) {
  if chart.current_letter(app.document) is none { return }
  at = app.document.cursor - 1
  style = if app.screen is :chart { Style { reverse: true } } else { Style { underline: true } }
  column = tui.display_width(drawn(app.document.chars[start..at]))
  frame.put(column, row, "{app.document.chars[at]}", style)
}

// A row's text as it's drawn, with tabs as spaces and without its line ending.
fn drawn(row: [Char]) -> Text {
  var text = "", column = 0
  end = if row.last() == '\n' { position_before(row, row.size) } else { row.size }
  for char in row[..end] {
    width = wrapping.width_at(char, column)
    if char == '\t' { text.add(" ".repeat(width)) } else { text.push_char(char) }
    column += width
  }

  text
}
