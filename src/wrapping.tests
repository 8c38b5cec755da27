import ./encoding { text_of }

fn wrapped(text: Str, columns: Size) -> List<Text> {
  chars = text.char_list()
  var rows = List<Text>(), start: Size = 0
  while next_row(chars, start, columns) is some(next) {
    rows.push(text_of(chars[start..next]))
    start = next
  }

  rows + [text_of(chars[start..])]
}

test wrapped {
  "ሐረር ከተማ", 5  => ["ሐረር ", "ከተማ"]
  "ሐረር፡ከተማ", 5  => ["ሐረር፡", "ከተማ"]
  "ሐረርከተማ", 4   => ["ሐረርከ", "ተማ"]
  "ሀ\n\nለ\n", 5 => ["ሀ\n", "\n", "ለ\n", ""]
  "ሀ\tለ", 8     => ["ሀ\t", "ለ"]
  "ሀለ", 0       => ["ሀ", "ለ"]
}

table Piece | char: Char {
  letter    | 'ሀ'
  space     | ' '
  tab       | '\t'
  line_feed | '\n'
  wide      | '中'
  mark      | '\u{135f}'
}

type Few = Int where 0 <= it <= 12

test "counting rows upward agrees with wrapping from the top" (
  pieces: List<Piece>,
  columns: Few,
  count: Few,
) {
  chars = pieces.map(piece => piece.char)
  var starts: List<Size> = [0]
  while next_row(chars, starts[starts.size - 1], columns) is some(next) { starts.push(next) }
  for position in 0..=chars.size {
    row = starts.count(start => start <= position) - 1
    expect row_above(chars, position, count, columns) == starts[max(row - count, 0)]
  }
}
