// Breaks a report's paragraphs into the rows of the screen. A row is known by the position of its
// first character.
import unicode
import ./encoding { position_before }

const tab_width = 8

// How many columns `char` takes when it's drawn at `column`.
pub fn width_at(char: Char, column: Int) -> Int {
  match char {
    '\t' => tab_width - column % tab_width
    '\u{fe0f}' => 1  // It turns the narrow symbol before it into a wide emoji.
    '\0'..='\u{1f}' | '\u{7f}'..='\u{9f}' => 1  // A control character is drawn as a placeholder.
    else => unicode.char_width(char)
  }
}

pub fn row_width(row: [Char]) -> Int {
  var column = 0
  for char in row { column += width_at(char, column) }
  column
}

// Returns the row after the one at `start`, or none if that's the last. A row breaks after a space
// if it can, and holds at least one character however narrow the screen is.
pub fn next_row(chars: [Char], start: Size, columns: Size) -> Size? {
  claim if result is some(next) { start < next <= chars.size }

  var column = 0, after_space: Size? = none
  for at in start..chars.size {
    if chars[at] == '\n' { return at + 1 }
    if chars[at] == '\r' and chars.get(at + 1) == '\n' { return at + 2 }
    column += width_at(chars[at], column)
    if column > columns and at > start { return after_space else at }
    if chars[at] is ' ' | '\t' | '፡' { after_space = at + 1 }
  }

  none
}

// Returns the row that's `count` above the one that has `position`, or the first if there are
// fewer.
pub fn row_above(chars: [Char], position: Size, count: Size, columns: Size) -> Size {
  var through = position, left = count
  loop {
    rows = paragraph_rows(chars, through, columns)
    if left < rows.size { return rows[rows.size - 1 - left] }
    if rows[0] == 0 { return 0 }
    left -= rows.size
    through = rows[0] - 1
  }
}

// Returns the row that's `count` below the one at `start`, or the last if there are fewer.
pub fn row_below(chars: [Char], start: Size, count: Size, columns: Size) -> Size {
  var row = start
  for _ in 0..count { row = next_row(chars, row, columns) else break }
  row
}

pub fn row_of(chars: [Char], position: Size, columns: Size) -> Size {
  row_above(chars, position, 0, columns)
}

// The last place for the cursor in the row at `start`.
pub fn row_end(chars: [Char], start: Size, columns: Size) -> Size {
  if next_row(chars, start, columns) is some(next) {
    position_before(chars, next)
  } else {
    chars.size
  }
}

// The place for the cursor in the row at `start` that's nearest to `column` without passing it.
pub fn position_at(chars: [Char], start: Size, column: Int, columns: Size) -> Size {
  end = row_end(chars, start, columns)
  var reached = 0
  for at in start..end {
    reached += width_at(chars[at], reached)
    if reached > column { return at }
  }

  end
}

pub fn paragraph_start(chars: [Char], position: Size) -> Size {
  if chars[..position].find_last('\n') is some(line_feed) { line_feed + 1 } else { 0 }
}

// The rows of a paragraph, from its first to the one that has the position `through`.
fn paragraph_rows(chars: [Char], through: Size, columns: Size) -> List<Size> {
  var rows: List<Size> = [paragraph_start(chars, through)]
  while next_row(chars, rows[rows.size - 1], columns) is some(next) and next <= through {
    rows.push(next)
  }

  rows
}
