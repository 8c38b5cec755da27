// The report's characters, the cursor between them, and the changes that can be undone.
import ./encoding { position_after, position_before }

pub type Document {
  pub readonly chars: List<Char>,
  pub readonly cursor: Size = 0,
  // The step that the next change joins. It isn't Frozen, or each change would copy it.
  open_step: Step? = none,
  // The finished steps are Frozen, because the whole state is copied for each key.
  done: List<Frozen<Step>> = [],
  undone: List<Frozen<Step>> = [],
}
  claim @cursor <= @chars.size

// What one undo takes back, in the order that it was done.
data Step { changes: List<Change>, cursor_before: Size }

data Change { start: Size, removed: List<Char>, inserted: List<Char> }

pub fn Document.new(take chars: List<Char>) -> Document { Document { chars } }

pub fn Document.char_before_cursor(self) -> Char? { @chars.get(@cursor - 1) }

pub fn Document.move_to(edit self, position: Size) {
  require position <= @chars.size

  @cursor = position
  @end_step()
}

// Replaces the characters from `start` up to `end`, and leaves the cursor after the new ones.
pub fn Document.splice(edit self, start: Size, end: Size, inserted: [Char]) {
  require start <= end <= @chars.size

  claim @chars == (old @chars)[..start] + inserted + (old @chars)[end..]
  claim @cursor == start + inserted.size

  // Recording a change that changes nothing would drop the steps that can be redone.
  if @chars[start..end] != inserted {
    @record(Change { start, removed: copy @chars[start..end], inserted: copy inserted })
    @chars.replace_range(start, end, copy inserted)
  }

  @cursor = start + inserted.size
}

pub fn Document.insert(edit self, inserted: [Char]) { @splice(@cursor, @cursor, inserted) }

pub fn Document.replace_before_cursor(edit self, char: Char) {
  require @cursor > 0

  @splice(@cursor - 1, @cursor, [char])
}

pub fn Document.delete_before_cursor(edit self) {
  if @cursor > 0 { @splice(position_before(@chars, @cursor), @cursor, []) }
}

pub fn Document.delete_after_cursor(edit self) {
  if @cursor < @chars.size { @splice(@cursor, position_after(@chars, @cursor), []) }
}

// Changes are undone together until this is called, or the cursor is moved.
pub fn Document.end_step(edit self) {
  if @open_step.take() is some(step) { @done.push(Frozen.of(step)) }
}

fn Document.record(edit self, take change: Change) {
  if edit @open_step is some(step) {
    step.changes.push(change)
  } else {
    @open_step = Step { changes: [change], cursor_before: @cursor }
  }

  @undone.clear()
}

// Returns false if there's nothing to undo.
pub fn Document.undo(edit self) -> Bool {
  @end_step()
  step = @done.pop() else return false
  for change in reverse step.changes {
    @chars.replace_range(change.start, change.start + change.inserted.size, change.removed)
  }

  @cursor = step.cursor_before
  if @cursor > @chars.size { panic("a step is undone on the text that it left") }
  @undone.push(step)
  true
}

// Returns false if there's nothing to redo.
pub fn Document.redo(edit self) -> Bool {
  step = @undone.pop() else return false
  for change in step.changes {
    @chars.replace_range(change.start, change.start + change.removed.size, change.inserted)
    @cursor = change.start + change.inserted.size
  }

  @done.push(step)
  true
}
