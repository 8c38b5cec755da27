// The report's characters, the cursor between them, and the changes that can be undone.
import ./encoding { position_after, position_before }

pub type Document {
  pub readonly chars: List<Char>,
  pub readonly cursor: Size = 0,
  // The step that the next change joins. It isn't Frozen, or each change would copy it.
  open_step: Step? = none,
  // The finished steps are Frozen, because the whole state is copied for each key.
  done: List<Frozen<Step>> = [],
  undone: List<Frozen<Step>> = [],
  pub readonly original: ProofOnly<List<Char>>,
}
  claim @cursor <= @chars.size
  // The steps that are done lead from the original text to this one, and those that are undone lead
  // on from it.
  claim if @open_step is some(step) { step.after == @chars and @undone.is_empty() }
  claim leads_to(@original, @done, if @open_step is some(step) { step.before } else { @chars })
  claim leads_on_from(@chars, @undone)
  claim every method { @original == old @original }

spec fn leads_to(first: [Char], done: [Frozen<Step>], last: [Char]) -> Bool {
  if done.is_empty() { return first == last }
  done[0].before == first
    and done[done.size - 1].after == last
    and every at in 1..done.size { done[at - 1].after == done[at].before }
}

spec fn leads_on_from(text: [Char], undone: [Frozen<Step>]) -> Bool {
  (undone.is_empty() or undone[undone.size - 1].before == text)
    and every at in 1..undone.size { undone[at].after == undone[at - 1].before }
}

// What one undo takes back, in the order that it was done.
type Step {
  changes: List<Change>,
  cursor_before: Size,
  before: ProofOnly<List<Char>>,
  after: ProofOnly<List<Char>>,
}
  claim @changes.size > 0
    and @changes[0].before == @before
    and @changes[@changes.size - 1].after == @after
  claim every at in 1..@changes.size { @changes[at - 1].after == @changes[at].before }
  claim @cursor_before <= @before.size

type Change {
  start: Size,
  removed: List<Char>,
  inserted: List<Char>,
  before: ProofOnly<List<Char>>,
  after: ProofOnly<List<Char>>,
}
  claim is_replaced(@before, @start, @removed.size, @inserted, @after)
  claim is_replaced(@after, @start, @inserted.size, @removed, @before)

spec fn is_replaced(
  before: [Char],
  start: Size,
  count: Int,
  inserted: [Char],
  after: [Char],
) -> Bool {
  0 <= count
    and start + count <= before.size
    and after == before[..start] + inserted + before[start + count..]
}

// The texts that undo goes back through, with the nearest last.
pub spec fn Document.past(self) -> [List<Char>] {
  finished = @done.map(step => step.before)
  if @open_step is some(step) { finished + [step.before] } else { finished }
}

// The texts that redo goes forward through, with the nearest last.
pub spec fn Document.future(self) -> [List<Char>] { @undone.map(step => step.after) }

pub fn Document.new(take chars: List<Char>) -> Document {
  claim result.chars == old chars and result.original == old chars

  Document { original: proof_only(chars), chars }
}

pub fn Document.char_before_cursor(self) -> Char? { @chars.get(@cursor - 1) }

pub fn Document.move_to(edit self, position: Size) {
  require position <= @chars.size

  @cursor = position
  @end_step()
}

// Replaces the characters from `start` up to `end`, and leaves the cursor after the new ones.
pub fn Document.splice(edit self, start: Size, end: Size, inserted: [Char]) {
  require start <= end <= @chars.size

  claim @chars == (old @chars)[..start] + inserted + (old @chars)[end..]
  claim @cursor == start + inserted.size

  // A change can be undone, alone or with the step that's open.
  claim if @chars != old @chars and old @open_step is none {
    @past() == (old self).past() + [old @chars]
  } else {
    @past() == (old self).past()
  }

  claim if @chars == old @chars { @future() == (old self).future() }

  // Recording a change that changes nothing would drop the steps that can be redone.
  if @chars[start..end] != inserted {
    change = Change {
      start,
      removed: copy @chars[start..end],
      inserted: copy inserted,
      before: proof_only(@chars),
      after: proof_only(@chars[..start] + inserted + @chars[end..]),
    }

    @open_step = with_change(@open_step.take(), change, @cursor)
    @undone.clear()
    @chars.replace_range(start, end, copy inserted)
  }

  @cursor = start + inserted.size
}

pub fn Document.insert(edit self, inserted: [Char]) { @splice(@cursor, @cursor, inserted) }

pub fn Document.replace_before_cursor(edit self, char: Char) {
  require @cursor > 0

  @splice(@cursor - 1, @cursor, [char])
}

pub fn Document.delete_before_cursor(edit self) {
  if @cursor > 0 { @splice(position_before(@chars, @cursor), @cursor, []) }
}

pub fn Document.delete_after_cursor(edit self) {
  if @cursor < @chars.size { @splice(@cursor, position_after(@chars, @cursor), []) }
}

// Changes are undone together until this is called, or the cursor is moved.
pub fn Document.end_step(edit self) {
  claim @open_step is none
  claim @past() == (old self).past() and @future() == (old self).future()

  if @open_step.take() is some(step) { @done.push(Frozen.of(step)) }
}

fn with_change(take open_step: Step?, take change: Change, cursor: Size) -> Step {
  proved require cursor <= change.before.size
  proved require if open_step is some(open) { open.after == change.before }

  (before, after) = (change.before, change.after)
  var step = take open_step
    else return Step { changes: [change], cursor_before: cursor, before, after }
  step.changes.push(change)
  step.after = after
  step
}

// Where the step first adds or removes a character. Nothing before that moves when it's undone or
// redone, and a step that only respells moves nothing.
fn Step.moves_from(self) -> Size? {
  @changes
    .filter_map(change => if change.removed.size == change.inserted.size {
      none
    } else {
      change.start
    })
    .min()
}

// Returns how many characters at the start haven't moved, or none if there's nothing to undo.
pub fn Document.undo(edit self) -> Size? {
  claim (result is none) == (old self).past().is_empty()
  claim if result is not none {
    @past() + [@chars] == (old self).past() and @future() == (old self).future() + [old @chars]
  } else {
    @chars == old @chars and @chars == @original and @future() == (old self).future()
  }

  @end_step()
  step = try @done.pop()
  for at, change in reverse step.changes {
    invariant @chars == if at == 0 { step.before } else { step.changes[at - 1].after }

    @chars.replace_range(change.start, change.start + change.inserted.size, change.removed)
  }

  @cursor = step.cursor_before
  unmoved = step.moves_from() else @chars.size
  @undone.push(step)
  unmoved
}

// Returns how many characters at the start haven't moved, or none if there's nothing to redo.
pub fn Document.redo(edit self) -> Size? {
  claim (result is none) == (old self).future().is_empty()
  claim if result is not none {
    @future() + [@chars] == (old self).future() and @past() == (old self).past() + [old @chars]
  } else {
    @chars == old @chars and @past() == (old self).past()
  }

  step = try @undone.pop()
  for at, change in step.changes {
    invariant @chars == if at == 0 { step.before } else { step.changes[at - 1].after }

    @chars.replace_range(change.start, change.start + change.removed.size, change.inserted)
    @cursor = change.start + change.inserted.size
  }

  unmoved = step.moves_from() else @chars.size
  @done.push(step)
  unmoved
}
