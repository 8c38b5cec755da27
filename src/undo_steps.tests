import ./driver { Driver, backspace, ctrl, end, pasted, redo, report_after, right, undo }
import ./model

test "typing is undone a word at a time" {
  expect report_after("", "adis abeba" + undo) == "አዲስ|"
  expect report_after("", "adis abeba" + undo + undo) == "|"
  expect report_after("", "adis abeba" + undo + undo + redo) == "አዲስ|"
}

test "a space is undone with the word after it, and punctuation with the word before it" {
  expect report_after("", "selam new:Herer" + undo) == "ሰላም ነው፡|"
  expect report_after("", "selam new:Herer" + undo + undo) == "ሰላም|"
}

test "words that punctuation parts are undone one at a time, each with the mark after it" {
  var driver = Driver.new("")
  driver.press("selam:new:Herer:ketema")
  for left_over in ["ሰላም፡ነው፡ሐረር፡", "ሰላም፡ነው፡", "ሰላም፡", ""] {
    driver.press(undo)
    expect driver.report() == "{left_over}|"
  }

  expect report_after("", "selam,new,Herer" + undo) == "ሰላም፣ነው፣|"
}

test "a full stop, a letter's separator and a number are each undone in one piece" {
  var driver = Driver.new("")
  driver.press("selam::mel'ak, 10:30")
  for left_over in ["ሰላም።መልአክ፣", "ሰላም።", ""] {
    driver.press(undo)
    expect driver.report() == "{left_over}|"
  }

  driver.press(redo.repeat(3))
  expect driver.report() == "ሰላም።መልአክ፣ 10:30|"
}

test "what comes between a space and a word is undone with that word" {
  expect report_after("", "selam " + each("(new)", "12Na", "10:30,new") + undo) == "ሰላም|"
}

test "a line break is undone apart from the words on either side of it" {
  expect report_after("", "selam\rnew" + undo) == "ሰላም\n|"
  expect report_after("", "selam\rnew" + undo + undo) == "ሰላም|"
}

// Letters in both scripts, a mark, and all sorts of things that part words.
const typed_keys: List<Char> = "sslmeaW`'::,;.-/(?10 ሀ።\u{135f}\u{a0}\r".char_list()

type Keys = List<u8> where it.size <= 40

test "whatever is typed, one undo takes back one word at most, and never part of one" (
  choices: Keys,
  is_latin: Bool,
) {
  var driver = Driver.new("")
  if is_latin { driver.press(ctrl('t')) }
  for choice in choices { driver.press("{typed_keys[choice % typed_keys.size]}") }
  while not driver.app.document.chars.is_empty() {
    was = copy driver.app.document.chars
    driver.press(undo)
    kept = driver.app.document.chars.size
    expect model.word_count(was[kept..]) <= 1
    expect model.word_count(was[..kept]) + model.word_count(was[kept..]) == model.word_count(was)
  }
}

test "a paste, a deletion and a step in the chart are each undone alone" {
  expect report_after("", "ha" + pasted("ረር") + "ge" + undo) == "ሃረር|"
  expect report_after("", "ha" + pasted("ረር") + "ge" + undo + undo) == "ሃ|"
  expect report_after("ሐረር", end + backspace + backspace + undo) == "ሐረ|"
  expect report_after("ሐ", end + ctrl('e') + right + right + undo) == "ሑ|"
}

test "a new change ends what could be redone" {
  var driver = Driver.new("")
  driver.press("ha" + undo + "le" + redo)
  expect driver.report() == "ለ|" and driver.shows("nothing to redo")
}

test "a key that changes nothing isn't a step to undo, and loses nothing that could be redone" {
  same_vowel = ctrl('e') + "e"
  expect report_after("ረ", end + "ma" + undo + each(same_vowel, pasted("")) + redo) == "ረማ|"
  expect report_after("", "re" + same_vowel + undo) == "|"
}
