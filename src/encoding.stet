// How a report's characters are stored in its file. The editor sees plain line feeds and no
// byte-order mark, and saving puts back whichever the file had.

pub const byte_order_mark = "\u{feff}"

pub data Encoding { has_byte_order_mark: Bool = false, uses_crlf: Bool = false }

// A file that mixes line endings keeps its carriage returns as characters, so that none is lost.
pub fn decode(contents: Str) -> (List<Char>, Encoding) {
  text = contents.trim_prefix(byte_order_mark)
  uses_crlf = text.contains("\n") and text.count("\r\n") == text.count("\n")
  chars = if uses_crlf { text.replace("\r\n", "\n").char_list() } else { text.char_list() }
  (chars, Encoding { has_byte_order_mark: text.size < contents.size, uses_crlf })
}

pub fn Encoding.encode(self, chars: [Char]) -> Text {
  text = text_of(chars)
  mark = if @has_byte_order_mark { byte_order_mark } else { "" }
  mark + if @uses_crlf { text.replace("\n", "\r\n") } else { text }
}

pub fn text_of(chars: [Char]) -> Text {
  var text = ""
  for char in chars { text.push_char(char) }
  text
}

// The cursor's next place to the left. A CR LF that was kept is one line break, so nothing can be
// typed into the middle of it.
pub fn position_before(chars: [Char], position: Size) -> Size {
  if chars[..position].ends_with(['\r', '\n']) { position - 2 } else { max(position - 1, 0) }
}

pub fn position_after(chars: [Char], position: Size) -> Size {
  if chars[position..].starts_with(['\r', '\n']) {
    position + 2
  } else {
    min(position + 1, chars.size)
  }
}
