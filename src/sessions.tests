// Sessions of random keys, in which the editor is compared with the models after each key.
import random
import ./affixes { Affixes }
import ./app { App }
import ./driver {
  Driver, backspace, ctrl, delete, down, end, escape, f1, left, names, not_pasted, page_down,
  pasted, redo, right, undo, up,
}
import ./encoding { text_of }
import ./list_model { ListModel }
import ./model
import ./sounds { sound_of }
import ./undo_model { UndoModel }

data Checker { driver: Driver, steps: UndoModel = UndoModel {}, list: ListModel }

fn Checker.new(report: Str, size: (Int, Int) = (40, 12), affixes: Affixes = Affixes {}) -> Checker {
  Checker { driver: Driver.new(report, size, affixes), list: ListModel { affixes } }
}

fn Checker.press(edit self, key: Str) {
  before = copy @driver.app
  @driver.press(key)
  after = @driver.app
  @steps.begin_key(key)
  if not takes_edits(before) {
    expect after.document.chars == before.document.chars
  } else if key == undo or key == redo {
    was = before.document.chars
    step = if key == undo { @steps.undo(was) } else { @steps.redo(was) }
    expect after.document.chars == (step?.text else was)
    @list.check_undo(step, before, after)
  } else {
    @steps.record(key, before.document, after.document)
    @list.check_key(key, before, after)
  }

  @list.check_list(after)
  @list.follow_choice(key, before, after)
}

fn takes_edits(app: App) -> Bool {
  not app.has_quit and app.question is none and app.screen is not :help
}

const any_keys: List<Text> = [
  "s",
  "H",
  "e",
  "W",
  "`",
  "'",
  ":",
  " ",
  "g",
  "i",
  "r",
  "\r",
  "\t",
  escape,
  f1,
  up,
  down,
  left,
  right,
  end,
  page_down,
  backspace,
  delete,
  names,
  names,
  ctrl('e'),
  ctrl('t'),
  ctrl('q'),
  undo,
  redo,
  pasted("በኀረር 中\u{135f}\x07\t"),
]

type Keys = List<u8> where it.size <= 40
type Cells = Int where 0 <= it <= 90

test "whatever is pressed on any size of screen, each pick, undo and redo is the model's" (
  choices: Keys,
  columns: Cells,
  rows: Cells,
) {
  report = "ሐረር የሀረር\r\n\tሥላሴ ወደስላሴ።\n"
  var checker = Checker.new(report, (columns, rows))
  for choice in choices {
    keys = any_keys[choice % any_keys.size]
    is_picking = checker.driver.app.screen is :review(_) and keys != undo and keys != redo
    sounds_before = checker.driver.app.document.chars.map(char => sound_of(char))
    checker.press(keys)
    if is_picking {
      expect checker.driver.app.document.chars.map(char => sound_of(char)) == sounds_before
    }
  }

  while checker.driver.app.document.undo() is not none {}
  expect text_of(checker.driver.app.document.chars) == report
}

test "wherever the keys lead, a paste lands or warns, unless a question is open" (choices: Keys) {
  var driver = Driver.new("ሐረር የሀረር", (60, 24))
  for choice in choices {
    driver.press(any_keys[choice % any_keys.size])
    if driver.app.has_quit { break }
    var after = copy driver
    after.press(pasted("ጎንደር\r"))
    is_asking = driver.app.question is not none
    lands = driver.app.screen is :report and not is_asking
    expect after.report() == driver.report().replace("|", if lands { "ጎንደር\n|" } else { "|" })
    expect after.shows(not_pasted) == not (lands or is_asking)
    expect after.app.screen == driver.app.screen and after.app.question == driver.app.question
  }
}

// Keys that are drawn evenly seldom leave a word out and then pick, or undo and then redo.
const review_keys: List<Text> = [
  "\r",
  "\r",
  "\t",
  " ",
  " ",
  down,
  down,
  up,
  right,
  right,
  undo,
  undo,
  redo,
  "g",
]

const editing_keys: List<Text> = [
  "s",
  "e",
  "I",
  "`",
  " ",
  "\r",
  right,
  up,
  delete,
  pasted("ሀረር "),
  ctrl('e'),
  names,
  names,
  undo,
  undo,
  redo,
]

test "in a busy session on any report, each pick, undo and redo is the model's" (seed: u64) {
  check_busy_session(Checker.new(model.report(seed)), review_keys, seed)
}

test "in a busy session that switches suffixes, each pick, undo and redo is the model's" (
  seed: u64,
) {
  check_busy_session(with_suffixes(seed), review_keys + ["s", "s"], seed)
}

test "in a busy session that ignores names, the list, each pick, undo and redo are the model's" (
  seed: u64,
) {
  check_busy_session(with_suffixes(seed), review_keys + ["s", "s", "i", "i", "i", "r", names], seed)
}

// Starts on a report that has suffixes, which are the officer's own for half of the seeds.
fn with_suffixes(seed: u64) -> Checker {
  if seed % 2 == 0 { return Checker.new(model.report_with_suffixes(seed)) }
  Checker.new(model.tangled_report(seed), affixes: model.own_affixes)
}

fn check_busy_session(take checker: Checker, list_keys: [Text], seed: u64) {
  var rng = random.new(~seed)
  for _ in 0..50 {
    keys = if checker.driver.app.screen is :review(_) { list_keys } else { editing_keys }
    checker.press(keys[rng.below(keys.size)])
  }
}

const edits: List<Text> = ["s", " ", ":", "`", "\r", backspace, delete, pasted("ሀረር ")]

test "wherever the report was edited, undo and redo in the list keep the choices that they can" (
  seed: u64,
) {
  var checker = Checker.new("ሐረር ሀረር ፀሐይ ኀረር\nጸሀይ የሀረር ሀረር ፀሐይ\n")
  var rng = random.new(seed)
  for _ in 0..3 {
    checker.driver.app.document.move_to(rng.below(checker.driver.app.document.chars.size + 1))
    checker.steps.end_step()
    for _ in 0..=rng.below(2) { checker.press(edits[rng.below(edits.size)]) }
  }

  for key in [names, "\t"] { checker.press(key) }
  for _ in 0..6 {
    (arrow, step) = (if rng.below(3) > 0 { down } else { up }, [undo, redo][rng.below(2)])
    for key in [" ", arrow, right, step] { checker.press(key) }
  }
}
