// Sessions of random keys, in which the editor is compared with the models after each key.
import random
import ./affixes { Affixes }
import ./app { App }
import ./driver {
  Driver, backspace, ctrl, delete, down, end, escape, f1, left, names, not_pasted, page_down,
  pasted, redo, right, undo, up,
}
import ./encoding { text_of }
import ./model
import ./review { Review }
import ./sounds { sound_of }

// The text on the other side of a step, and where the step first added or removed a character.
data Version { text: List<Char>, moves_from: Size? = none }

// Presses keys, and after each compares the editor with a model of undo and of the list of names.
data Checker {
  driver: Driver,
  past: List<Version> = [],
  future: List<Version> = [],
  is_mid_word: Bool = false,  // whether more typing joins the last step
  left_out: Set<Size> = Set(),
  chosen: List<Char>? = none,  // the spelling that the arrows chose for the selected name
  affixes: Affixes = Affixes {},
  ignored: List<model.Shown> = [],
}

fn Checker.press(edit self, key: Str) {
  before = copy @driver.app
  @driver.press(key)
  (was, now) = (before.document.chars, copy @driver.app.document.chars)
  is_typing = key.size == 1 and key[0] is ' '..='~'
  if key == " " or not is_typing { @is_mid_word = false }

  if before.has_quit or before.question is not none or before.screen is :help {
    expect now == was
  } else if key == undo {
    @check_choice(before, has_step: not @past.is_empty())
    expect now == travel(was, edit @left_out, from: edit @past, to: edit @future)
  } else if key == redo {
    @check_choice(before, has_step: not @future.is_empty())
    expect now == travel(was, edit @left_out, from: edit @future, to: edit @past)
  } else {
    if before.screen is :review(review) { @check_review_key(review, was, key) }
    if now != was {
      if now.size > was.size and is_next_word(now[..@driver.app.document.cursor]) {
        @is_mid_word = false
      }

      if not @is_mid_word { @past.push(Version { text: was }) }
      edit step = @past[@past.size - 1]
      if now.size != was.size and step.moves_from is none {
        step.moves_from = min(before.document.cursor, @driver.app.document.cursor)
      }

      (@future, @is_mid_word) = ([], is_typing)
    }
  }

  expect @driver.app.affixes == @affixes
  @check_list()
  @follow_choice(before, key)
}

// A choice lasts until another name or spelling is shown, or another key rebuilds the list.
fn Checker.follow_choice(edit self, before: App, key: Str) {
  shown = highlighted(@driver.app)
  if (key == left or key == right) and shown != highlighted(before) {
    @chosen = shown
  } else if shown != @chosen or key is "\r" | "s" | "i" | "r" {
    @chosen = none
  }
}

fn highlighted(app: App) -> List<Char>? {
  review = try app.review()
  (try review.group()).spellings[review.highlighted()].letters
}

// The text ends in the first letter of a word, and has had another word since its last space.
fn is_next_word(text: [Char]) -> Bool {
  run = text.split_where(char => char is ' ' | '\t' | '\n').last() else return false
  model.word_count(run) > 1 and model.word_count(run[..run.size - 1]) < model.word_count(run)
}

fn travel(
  now: [Char],
  edit left_out: Set<Size>,
  edit from: List<Version>,
  edit to: List<Version>,
) -> List<Char> {
  next = from.pop() else return copy now
  to.push(Version { text: copy now, moves_from: next.moves_from })
  if next.moves_from is some(moved) { left_out.retain(start => start < moved) }
  next.text
}

// An undo or a redo in the list keeps the chosen spelling, if the selected name has it. With no
// step to take, it changes neither the list nor the place in it.
fn Checker.check_choice(self, before: App, has_step: Bool) {
  :review(was) = before.screen else return
  :review(now) = @driver.app.screen else panic("the list stays open")
  if not has_step { expect now == was }
  chosen = @chosen else return
  if now.group() is some(group) and group.spellings.any(spelling => spelling.letters == chosen) {
    expect group.spellings[now.highlighted()].letters == chosen
  }
}

fn Checker.check_review_key(edit self, review: Review, was: [Char], key: Str) {
  var expected = copy was
  if key == "\r" and review.group() is some(group) {
    readings = model.listed_in(was, @affixes, @ignored)[review.selected]
    picked = readings.filter(reading => not @left_out.has(reading.start))
    expected =
      model.after_pick(was, @affixes, picked, group.spellings[review.highlighted()].letters)
  }

  expect text_of(@driver.app.document.chars) == text_of(expected)

  if key == "s" {
    @affixes.uses_suffixes = not @affixes.uses_suffixes
    expect @driver.app.screen is :review(rebuilt) and rebuilt.selected == 0
  }

  // Just the selected name leaves the list, and the one after it takes its place.
  if key == "i" and review.group() is not none {
    @ignored += model.shown_by_ignoring(was, @affixes, @ignored, review.selected)
    var rest = copy review.groups.value
    _ = rest.remove(review.selected)
    expect @driver.app.screen is :review(shorter)
      and shorter.groups.value == rest
      and shorter.selected == max(min(review.selected, rest.size - 1), 0)
  }

  if key == "r" {
    selected = if @ignored.is_empty() { review.selected } else { 0 }
    expect @driver.app.screen is :review(whole) and whole.selected == selected
    @ignored.clear()
  }

  // Space works only while the words have the focus, which the model doesn't follow.
  if key == " " and review.group() is some(group) and @driver.app.screen is :review(after) {
    reading = group.readings[review.row]
    if after.is_left_out(reading) {
      @left_out.add(reading.start)
    } else {
      _ = @left_out.swap_remove(reading.start)
    }
  }
}

// The list is that of the report as it stands, and the same words are left out.
fn Checker.check_list(edit self) {
  :review(review) = @driver.app.screen else return @left_out.clear()
  now = @driver.app.document.chars
  listed = review.groups.value.map(
    group => group.readings.map(reading => (Int(reading.name_start), review.is_left_out(reading)))
  )
  expect listed == model.listed_in(now, @affixes, @ignored).map(
    group => group.map(
      reading => (reading.start + reading.prefix.size, @left_out.has(reading.start))
    )
  )

  expect review.summary.starts_with(model.summary(now, @affixes, @ignored))
}

const any_keys: List<Text> = [
  "s",
  "H",
  "e",
  "W",
  "`",
  "'",
  ":",
  " ",
  "g",
  "i",
  "r",
  "\r",
  "\t",
  escape,
  f1,
  up,
  down,
  left,
  right,
  end,
  page_down,
  backspace,
  delete,
  names,
  names,
  ctrl('e'),
  ctrl('t'),
  ctrl('q'),
  undo,
  redo,
  pasted("በኀረር 中\u{135f}\x07\t"),
]

type Keys = List<u8> where it.size <= 40
type Cells = Int where 0 <= it <= 90

test "whatever is pressed on any size of screen, each pick, undo and redo is the model's" (
  choices: Keys,
  columns: Cells,
  rows: Cells,
) {
  report = "ሐረር የሀረር\r\n\tሥላሴ ወደስላሴ።\n"
  var checker = Checker { driver: Driver.new(report, (columns, rows)) }
  for choice in choices {
    keys = any_keys[choice % any_keys.size]
    is_picking = checker.driver.app.screen is :review(_) and keys != undo and keys != redo
    sounds_before = checker.driver.app.document.chars.map(char => sound_of(char))
    checker.press(keys)
    if is_picking {
      expect checker.driver.app.document.chars.map(char => sound_of(char)) == sounds_before
    }
  }

  while checker.driver.app.document.undo() is not none {}
  expect text_of(checker.driver.app.document.chars) == report
}

test "wherever the keys lead, a paste lands or warns, unless a question is open" (choices: Keys) {
  var driver = Driver.new("ሐረር የሀረር", (60, 24))
  for choice in choices {
    driver.press(any_keys[choice % any_keys.size])
    if driver.app.has_quit { break }
    var after = copy driver
    after.press(pasted("ጎንደር\r"))
    is_asking = driver.app.question is not none
    lands = driver.app.screen is :report and not is_asking
    expect after.report() == driver.report().replace("|", if lands { "ጎንደር\n|" } else { "|" })
    expect after.shows(not_pasted) == not (lands or is_asking)
    expect after.app.screen == driver.app.screen and after.app.question == driver.app.question
  }
}

// Keys that are drawn evenly seldom leave a word out and then pick, or undo and then redo.
const review_keys: List<Text> = [
  "\r",
  "\r",
  "\t",
  " ",
  " ",
  down,
  down,
  up,
  right,
  right,
  undo,
  undo,
  redo,
  "g",
]

const editing_keys: List<Text> = [
  "s",
  "e",
  "I",
  "`",
  " ",
  "\r",
  right,
  up,
  delete,
  pasted("ሀረር "),
  ctrl('e'),
  names,
  names,
  undo,
  undo,
  redo,
]

test "in a busy session on any report, each pick, undo and redo is the model's" (seed: u64) {
  var checker = Checker { driver: Driver.new(model.report(seed), (40, 12)) }
  var rng = random.new(~seed)
  for _ in 0..50 {
    keys = if checker.driver.app.screen is :review(_) { review_keys } else { editing_keys }
    checker.press(keys[rng.below(keys.size)])
  }
}

test "in a busy session that switches suffixes, each pick, undo and redo is the model's" (
  seed: u64,
) {
  check_session_with_suffixes(seed, review_keys + ["s", "s"])
}

test "in a busy session that ignores names, the list, each pick, undo and redo are the model's" (
  seed: u64,
) {
  check_session_with_suffixes(seed, review_keys + ["s", "s", "i", "i", "i", "r", names])
}

fn check_session_with_suffixes(seed: u64, list_keys: [Text]) {
  (report, affixes) = if seed % 2 == 0 {
    (model.report_with_suffixes(seed), Affixes {})
  } else {
    (model.tangled_report(seed), model.own_affixes)
  }

  var checker = Checker { driver: Driver.new(report, (40, 12), affixes), affixes }
  var rng = random.new(~seed)
  for _ in 0..50 {
    keys = if checker.driver.app.screen is :review(_) { list_keys } else { editing_keys }
    checker.press(keys[rng.below(keys.size)])
  }
}

const edits: List<Text> = ["s", " ", ":", "`", "\r", backspace, delete, pasted("ሀረር ")]

test "wherever the report was edited, undo and redo in the list keep the choices that they can" (
  seed: u64,
) {
  var checker = Checker { driver: Driver.new("ሐረር ሀረር ፀሐይ ኀረር\nጸሀይ የሀረር ሀረር ፀሐይ\n", (40, 12)) }
  var rng = random.new(seed)
  for _ in 0..3 {
    checker.driver.app.document.move_to(rng.below(checker.driver.app.document.chars.size + 1))
    checker.is_mid_word = false
    for _ in 0..=rng.below(2) { checker.press(edits[rng.below(edits.size)]) }
  }

  for key in [names, "\t"] { checker.press(key) }
  for _ in 0..6 {
    (arrow, step) = (if rng.below(3) > 0 { down } else { up }, [undo, redo][rng.below(2)])
    for key in [" ", arrow, right, step] { checker.press(key) }
  }
}
