// A model of what the officer has done in the list of names, written from README.md and NOTES.md.
// Each check is given the editor as it was before a key, or after it, or both.
import ./affixes { Affixes }
import ./app { App }
import ./driver { left, right }
import ./encoding { text_of }
import ./model
import ./review { Review }
import ./undo_model { Version }

pub data ListModel {
  affixes: Affixes,
  ignored: List<model.Shown> = [],
  left_out: Set<Size> = Set(),
  chosen: List<Char>? = none,  // the spelling that the arrows chose for the selected name
}

// Checks any key but undo and redo, if it was pressed in the list.
pub fn ListModel.check_key(edit self, key: Str, before: App, after: App) {
  review = before.review() else return
  was = before.document.chars
  expected = if key == "\r" { @after_pick(review, was) } else { was }
  expect text_of(after.document.chars) == text_of(expected)

  match key {
    "s" => @check_switch(after)
    "i" => @check_ignore(review, was, after)
    "r" => @check_list_again(review, after)
    " " => @follow_space(review, after)
    else => {}
  }
}

fn ListModel.after_pick(self, review: Review, chars: [Char]) -> List<Char> {
  spelling = highlighted(review) else return copy chars
  readings = model.listed_in(chars, @affixes, @ignored)[review.selected]
  picked = readings.filter(reading => not @left_out.has(reading.start))
  model.after_pick(chars, @affixes, picked, spelling)
}

fn highlighted(review: Review) -> List<Char>? {
  (try review.group()).spellings[review.highlighted()].letters
}

fn ListModel.check_switch(edit self, after: App) {
  @affixes.uses_suffixes = not @affixes.uses_suffixes
  expect after.review() is some(rebuilt) and rebuilt.selected == 0
}

// Just the selected name leaves the list, and the one after it takes its place.
fn ListModel.check_ignore(edit self, review: Review, chars: [Char], after: App) {
  if review.group() is none { return }
  @ignored += model.shown_by_ignoring(chars, @affixes, @ignored, review.selected)
  var rest = copy review.groups.value
  _ = rest.remove(review.selected)
  expect after.review() is some(shorter)
    and shorter.groups.value == rest
    and shorter.selected == max(min(review.selected, rest.size - 1), 0)
}

fn ListModel.check_list_again(edit self, review: Review, after: App) {
  selected = if @ignored.is_empty() { review.selected } else { 0 }
  expect after.review() is some(whole) and whole.selected == selected
  @ignored.clear()
}

// Space works only while the words have the focus, which the model doesn't follow.
fn ListModel.follow_space(edit self, review: Review, after: App) {
  reading = (review.group() else return).readings[review.row]
  if (after.review() else return).is_left_out(reading) {
    @left_out.add(reading.start)
  } else {
    _ = @left_out.swap_remove(reading.start)
  }
}

// An undo or a redo puts back the words that it moves, and keeps the chosen spelling if the
// selected name has it. With no step to take, it changes neither the list nor the place in it.
pub fn ListModel.check_undo(edit self, step: Version?, before: App, after: App) {
  if step?.moves_from is some(moved) { @left_out.retain(start => start < moved) }
  was = before.review() else return
  now = after.review() else panic("the list stays open")
  if step is none { expect now == was }
  chosen = @chosen else return
  if now.group() is some(group) and group.spellings.any(spelling => spelling.letters == chosen) {
    expect highlighted(now) == chosen
  }
}

// The list is that of the report as it stands, and the same words are left out.
pub fn ListModel.check_list(edit self, app: App) {
  expect app.affixes == @affixes
  review = app.review() else return @left_out.clear()
  chars = app.document.chars
  listed = review.groups.value.map(
    group => group.readings.map(reading => (Int(reading.name_start), review.is_left_out(reading)))
  )
  expect listed == model.listed_in(chars, @affixes, @ignored).map(
    group => group.map(
      reading => (reading.start + reading.prefix.size, @left_out.has(reading.start))
    )
  )

  expect review.summary.starts_with(model.summary(chars, @affixes, @ignored))
}

// A choice lasts until another name or spelling is shown, or another key rebuilds the list.
pub fn ListModel.follow_choice(edit self, key: Str, before: App, after: App) {
  shown = highlighted_in(after)
  if (key == left or key == right) and shown != highlighted_in(before) {
    @chosen = shown
  } else if shown != @chosen or key is "\r" | "s" | "i" | "r" {
    @chosen = none
  }
}

fn highlighted_in(app: App) -> List<Char>? { highlighted(try app.review()) }
