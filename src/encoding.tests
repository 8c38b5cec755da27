test "the editor doesn't see what Notepad adds" {
  (chars, encoding) = decode("\u{feff}ሀ\r\nለ\r\n")
  expect text_of(chars) == "ሀ\nለ\n"
  expect encoding.encode("መ\n".char_list()) == "\u{feff}መ\r\n"
}

table Piece | text: Str {
  letter    | "ሀ"
  mark      | "\u{feff}"
  cr        | "\r"
  lf        | "\n"
  crlf      | "\r\n"
}

test "any mix of line endings and marks is saved byte for byte" (pieces: List<Piece>) {
  contents = pieces.map(piece => piece.text).join("")
  (chars, encoding) = decode(contents)
  expect encoding.encode(chars) == contents
}

test "any text is saved byte for byte" (contents: Text) {
  (chars, encoding) = decode(contents)
  expect encoding.encode(chars) == contents
}
