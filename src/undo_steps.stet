// Where an undo step begins. Typing is undone a word at a time, and any other key by itself.
//
// A step may begin at a key, before it's handled, or at the character that the key then types. So
// `selam new:Herer` has three steps: ሰላም, then the space with ነው፡, and then ሐረር.
import extra/tui { Event }
import ./document { Document }
import ./words { begins_word, is_letter }

pub type KeyKind = character | space | other

pub table kind_of(event: Event) -> KeyKind {
  :key(:char(' '), :plain) => :space
  :key(:char(_), :plain)   => :character
  else                     => :other
}

// Call this before any key is handled.
pub fn begin_key(edit document: Document, last_key: KeyKind, key: KeyKind) {
  if not joins_step(last_key, key) { document.end_step() }
}

table joins_step(last_key: KeyKind, key: KeyKind) -> Bool {
  :character or :space | :character => true
  _                    | _          => false
}

// A word after a space is undone with that space. Any other begins a step of its own, which leaves
// the punctuation with the word before it.
pub fn insert_typed(edit document: Document, char: Char) {
  before = document.chars[..document.cursor]
  if begins_word(before, char) and has_word_since_space(before) { document.end_step() }
  document.insert([char])
}

// A tab or a line break counts as a space here.
fn has_word_since_space(before: [Char]) -> Bool {
  before.last_where(char => char is ' ' | '\t' | '\n' or is_letter(char)) is some(nearest)
    and is_letter(nearest)
}
