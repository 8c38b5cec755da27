// A plain model of undo, written from NOTES.md, which keeps the whole text for each step.
import ./document { Document }
import ./model { word_count }

// The text on the other side of a step, and where the step first added or removed a character.
pub data Version { text: List<Char>, moves_from: Size? = none }

pub data UndoModel {
  past: List<Version> = [],
  future: List<Version> = [],
  is_mid_word: Bool = false,  // whether more typing joins the last step
}

// Call this for every key, whether or not it changes the report.
pub fn UndoModel.begin_key(edit self, key: Str) {
  if key == " " or not is_typing(key) { @end_step() }
}

pub fn UndoModel.end_step(edit self) { @is_mid_word = false }

fn is_typing(key: Str) -> Bool { key.size == 1 and key[0] is ' '..='~' }

// Records what a key other than undo or redo has done to the report.
pub fn UndoModel.record(edit self, key: Str, was: Document, now: Document) {
  if now.chars == was.chars { return }
  if now.chars.size > was.chars.size and is_next_word(now.chars[..now.cursor]) { @end_step() }
  if not @is_mid_word { @past.push(Version { text: was.chars }) }
  edit step = @past[@past.size - 1]
  if now.chars.size != was.chars.size and step.moves_from is none {
    step.moves_from = min(was.cursor, now.cursor)
  }

  (@future, @is_mid_word) = ([], is_typing(key))
}

// The text ends in the first letter of a word, and has had another word since its last space.
fn is_next_word(text: [Char]) -> Bool {
  run = text.split_where(char => char is ' ' | '\t' | '\n').last() else return false
  word_count(run) > 1 and word_count(run[..run.size - 1]) < word_count(run)
}

// Returns what the report should go back to, or none if there's nothing to undo.
pub fn UndoModel.undo(edit self, text: [Char]) -> Version? {
  travel(text, from: edit @past, to: edit @future)
}

pub fn UndoModel.redo(edit self, text: [Char]) -> Version? {
  travel(text, from: edit @future, to: edit @past)
}

fn travel(text: [Char], edit from: List<Version>, edit to: List<Version>) -> Version? {
  next = try from.pop()
  to.push(Version { text: copy text, moves_from: next.moves_from })
  next
}
