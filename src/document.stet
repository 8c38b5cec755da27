// The report's characters, and the cursor between them.

pub type Document { pub readonly chars: List<Char>, pub readonly cursor: Size = 0 }
  claim @cursor <= @chars.size

pub fn Document.new(take chars: List<Char>) -> Document { Document { chars } }

pub fn Document.move_to(edit self, position: Size) {
  require position <= @chars.size

  @cursor = position
}
