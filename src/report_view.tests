import ./driver {
  Driver, backspace, delete, pasted, down, end, home, left, page_down, report_after, right, to_end,
  to_start, up,
}

test "the cursor stops at both ends of the report" {
  expect report_after("ሀለ", left + up) == "|ሀለ"
  expect report_after("ሀለ", right.repeat(3) + down) == "ሀለ|"
}

test "the cursor keeps its column across a short row" {
  expect report_after("ሐረር\nሀ\nጎንደር", end + down) == "ሐረር\nሀ|\nጎንደር"
  expect report_after("ሐረር\nሀ\nጎንደር", end + down + down) == "ሐረር\nሀ\nጎንደ|ር"
  expect report_after("ሐረር\nሀ\nጎንደር", to_end + home) == "ሐረር\nሀ\n|ጎንደር"
}

test "a long paragraph wraps, and Down goes to its next row" {
  var driver = Driver.new("ሐረር ጎንደር ደሴ", (10, 12))
  driver.press(right + down)
  expect driver.shows("ሐረር ጎንደር\nደሴ") and driver.report() == "ሐረር ጎንደር ደ|ሴ"
}

test "the page follows the cursor" {
  var driver = Driver.new(List.filled_by(100, n => "line {n}.").join("\n"))
  driver.press(page_down)
  expect not driver.shows("line 0.")
  driver.press("\x1b[5~")  // Page Up
  expect driver.app.document.cursor == 0
  driver.press(to_end)
  expect driver.shows("line 98.\nline 99.")
  driver.press(to_start)
  expect driver.shows("line 0.\nline 1.")
}

test "Backspace and Delete each remove one character, if there is one" {
  expect report_after("ሀለ\nመ", end + backspace + delete) == "ሀ|መ"
  expect report_after("ሀ", backspace + right + delete) == "ሀ|"
}

test "Enter, Tab and Ethiopic keys are typed as they are" {
  expect report_after("", "ሀ\tለ\rመ") == "ሀ\tለ\nመ|"
}

test "a paste keeps its text, and its line breaks become the report's" {
  expect report_after("።", pasted("\u{feff}HIV\r\nሐረር\rደሴ\n")) == "HIV\nሐረር\nደሴ\n|።"
}

test "in a report with mixed line endings, CR LF is one line break" {
  expect report_after("ሀ\r\nለ\n", end + "ma") == "ሀማ|\r\nለ\n"
  expect report_after("ሀ\r\nለ\n", right + right) == "ሀ\r\n|ለ\n"
  expect report_after("ሀ\r\nለ\n", down + left) == "ሀ|\r\nለ\n"
  expect report_after("ሀ\r\nለ\n", each(down + backspace, end + delete)) == "ሀ|ለ\n"
}

test "Backspace and Enter work on terminals that send Ctrl-H and Ctrl-J for them" {
  expect report_after("ሀለ", end + "\x08\n") == "ሀ\n|"
}

test "a carriage return that's in no line break is shown" {
  expect Driver.new("1\r2\r\n3\n").shows("1?2\n3")
}

test "emoji don't push the end of a row off the screen" {
  expect Driver.new("⚠\u{fe0f}⚠\u{fe0f}⚠\u{fe0f} ሐረር 1200", (13, 12)).shows("1200")
}

test "the cursor is still shown after a deletion that leaves it between CR and LF" {
  var driver = Driver.new("ሀ\rለ\nመ")
  driver.press(end + backspace)
  expect driver.frame.cursor is some((_, 1))
}

test "the cursor is shown after a tab that's wider than the screen" {
  var driver = Driver.new("", (4, 12))
  driver.press("\t")
  expect driver.frame.cursor == (3, 1)
}

// What a piece of a report leaves on the screen, apart from blanks.
table Piece | text: Str   | shown: Str {
  letter    | "ሀ"         | "ሀ"
  digit     | "1"         | "1"
  marked    | "ለ\u{135f}" | "ለ\u{135f}"
  wide      | "中"        | "中"
  emoji     | "⚠\u{fe0f}" | "⚠"
  space     | " "         | ""
  tab       | "\t"        | ""
  direction | "\u{200e}"  | ""
  lf        | "\n"        | ""
  crlf      | "\r\n"      | ""
  lone_cr   | "\rመ"       | "?መ"
  control   | "\x0b"      | "?"
  separator | "\u{2028}"  | "?"
}

type Pieces = List<Piece> where it.size <= 20
type Columns = Int where 4 <= it <= 12

test "the screen shows all of a report that fits, and the cursor wherever it is" (
  pieces: Pieces,
  columns: Columns,
) {
  var driver = Driver.new("<{pieces.map(piece => piece.text).join("")}>", (columns, 50))
  seen = driver.frame.text().words().list().join("").replace("\u{fe0f}", "")
  expect seen.contains("<{pieces.map(piece => piece.shown).join("")}>")
  for position in 0..=driver.app.document.chars.size {
    driver.app.document.move_to(position)
    driver.press("")
    expect driver.frame.cursor is some((column, _)) and column < columns
  }
}
