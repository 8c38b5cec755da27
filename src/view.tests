import ./driver {
  Driver, backspace, ctrl, delete, down, end, left, page_down, pasted, report_after, right, up,
}
import ./encoding { text_of }
import ./sounds { sound_of }

const undo = ctrl('z')
const redo = ctrl('y')

test "typing is undone a word at a time" {
  expect report_after("", "adis abeba" + undo) == "አዲስ|"
  expect report_after("", "adis abeba" + undo + undo) == "|"
  expect report_after("", "adis abeba" + undo + undo + redo) == "አዲስ|"
}

test "a paste, a deletion and a step in the chart are each undone alone" {
  expect report_after("", "ha" + pasted("ረር") + "ge" + undo) == "ሃረር|"
  expect report_after("", "ha" + pasted("ረር") + "ge" + undo + undo) == "ሃ|"
  expect report_after("ሐረር", end + backspace + backspace + undo) == "ሐረ|"
  expect report_after("ሐ", end + ctrl('e') + right + right + undo) == "ሑ|"
}

test "a new change ends what could be redone" {
  var driver = Driver.new("")
  driver.press("ha" + undo + "le" + redo)
  expect driver.report() == "ለ|" and driver.shows("nothing to redo")
}

test "the chart closes if its letter is undone" {
  var driver = Driver.new("")
  driver.press("ha" + ctrl('e') + undo)
  expect driver.report() == "|" and driver.app.screen is :report
}

test "opening and saving say how many names are left" {
  var driver = Driver.new("ሐረር ሀረር ሥላሴ ስላሴ")
  expect driver.shows("2 names are spelled in more than one way")
  driver.press(ctrl('g') + "\r")
  driver.app.mark_saved()
  driver.press("")
  expect driver.shows("Saved. 1 name is spelled in more than one way")
}

test "F1 shows all of the help, and typing there doesn't change the report" {
  var driver = Driver.new("ሐረር")
  driver.press("\x1bOPsa")
  expect driver.shows("s` ሥ") and driver.shows("kWa ኳ") and driver.shows("Ctrl-Q  quit")
  driver.press("\x1b")
  expect driver.report() == "|ሐረር" and driver.app.screen is :report
}

const any_keys: List<Text> = [
  "s",
  "H",
  "e",
  "W",
  "`",
  "'",
  ":",
  " ",
  "g",
  "\r",
  "\t",
  "\x1b",
  "\x1bOP",
  up,
  down,
  left,
  right,
  end,
  page_down,
  backspace,
  delete,
  ctrl('g'),
  ctrl('g'),
  ctrl('e'),
  ctrl('t'),
  ctrl('q'),
  undo,
  redo,
  pasted("በኀረር 中\u{135f}\x07\t"),
]

type Keys = List<u8> where it.size <= 40
type Cells = Int where 0 <= it <= 90

test "whatever is pressed on any size of screen, picking keeps the sounds and undo restores the report" (
  choices: Keys,
  columns: Cells,
  rows: Cells,
) {
  report = "ሐረር የሀረር\r\n\tሥላሴ ወደስላሴ።\n"
  var driver = Driver.new(report, (columns, rows))
  for choice in choices {
    keys = any_keys[choice % any_keys.size]
    is_picking = driver.app.screen is :review(_) and keys != undo and keys != redo
    sounds_before = driver.app.document.chars.map(char => sound_of(char))
    driver.press(keys)
    if is_picking {
      expect driver.app.document.chars.map(char => sound_of(char)) == sounds_before
    }
  }

  while driver.app.document.undo() {}
  expect text_of(driver.app.document.chars) == report
}
