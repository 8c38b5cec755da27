// The state of the editor, and what the officer can do to it.
import ./document { Document }
import ./encoding { byte_order_mark }
import ./page { Motion, Page }

pub data App { document: Document, page: Page = Page.new() }

pub fn App.new(take chars: List<Char>) -> App { App { document: Document.new(chars) } }

pub fn App.move(edit self, motion: Motion) {
  @document.move_to(@page.move(@document.chars, @document.cursor, motion))
}

pub fn App.type_key(edit self, key: Char) { @document.insert([key]) }

// A terminal sends a pasted line break as CR, LF or both, and a copied file may bring its
// byte-order mark.
pub fn App.paste(edit self, text: Str) {
  lines = text.trim_prefix(byte_order_mark).replace("\r\n", "\n").replace("\r", "\n")
  @document.insert(lines.char_list())
}
