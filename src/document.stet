// The report's characters, and the cursor between them.

pub type Document { pub readonly chars: List<Char>, pub readonly cursor: Size = 0 }
  claim @cursor <= @chars.size

pub fn Document.new(take chars: List<Char>) -> Document { Document { chars } }

pub fn Document.char_before_cursor(self) -> Char? { @chars.get(@cursor - 1) }

pub fn Document.move_to(edit self, position: Size) {
  require position <= @chars.size

  @cursor = position
}

// Replaces the characters from `start` up to `end`, and leaves the cursor after the new ones.
pub fn Document.splice(edit self, start: Size, end: Size, inserted: [Char]) {
  require start <= end <= @chars.size

  claim @chars == (old @chars)[..start] + inserted + (old @chars)[end..]
  claim @cursor == start + inserted.size

  @chars.replace_range(start, end, copy inserted)
  @cursor = start + inserted.size
}

pub fn Document.insert(edit self, inserted: [Char]) { @splice(@cursor, @cursor, inserted) }

pub fn Document.replace_before_cursor(edit self, char: Char) {
  require @cursor > 0

  @splice(@cursor - 1, @cursor, [char])
}

pub fn Document.delete_before_cursor(edit self) {
  if @cursor > 0 { @splice(@cursor - 1, @cursor, []) }
}

pub fn Document.delete_after_cursor(edit self) {
  if @cursor < @chars.size { @splice(@cursor, @cursor + 1, []) }
}
