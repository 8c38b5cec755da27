// Ignoring a name, by the keys.
import random
import ./driver {
  Driver, after_keys, backspace, ctrl, down, end, escape, names, pasted, redo, right, to_end, undo,
}
import ./model

test "an ignored name isn't listed or counted, though the list is closed or suffixes are switched" {
  var driver = after_keys("ድህነት ሐረር ድኅነት የሀረር", names + "i")
  expect driver.shows("ድህነት / ድኅነት is ignored. Press r to list it again.")
  driver.press(escape)
  driver.save()
  expect driver.shows("Saved. 1 name is spelled in more than one way. Press Ctrl-G to choose.")
  for keys in [names, "s", "s"] {
    driver.press(keys)
    expect driver.listed() == ["ሐረር / ሀረር"]
  }
}

test "a name stays ignored when an edit moves its words" {
  var driver = after_keys("ድህነት ድኅነት", names + "i")
  driver.press(escape)
  driver.press(pasted("ሐረር ሀረር ") + names)
  expect driver.listed() == ["ሐረር / ሀረር"]
  driver.press("\r")
  expect driver.report() == "ሐረር ሐረር |ድህነት ድኅነት"
}

test "a name stays ignored when its spellings gain words, whichever is then the commonest" {
  driver =
    after_keys("ድህነት ድኅነት", names + "i" + names + pasted("የድኅነት ድኅነቱ ") + names + each("", "s"))
  expect driver.listed().is_empty()
}

test "an ignored name is listed while it has a spelling that I haven't been shown" {
  var driver = after_keys("ድህነት ድኅነት", names + "i" + names + pasted("ድሕነት ") + names)
  expect driver.listed() == ["ድሕነት / ድህነት / ድኅነት"]
  driver.press(each("i", undo))
  expect driver.listed().is_empty()
}

test "an ignored name is listed if turning suffixes on finds a spelling that I haven't been shown" {
  expect after_keys("ድህነት ድኅነት ድሕነቱ", names + "is").listed() == ["ድህነት / ድኅነት / ድሕነት"]
}

test "the words of an ignored name don't come back under a reading that it hid" {
  expect after_keys("የድህነት የድኅነት", names + "i").listed().is_empty()
  expect after_keys("ድህነቱ ድኅነቱ", names + "is").listed().is_empty()
}

test "a name that shares a word with an ignored one is listed and picked as before" {
  var driver = after_keys("በከሚሤ ከሚሴ ሚሤ", names + down + "i")
  expect driver.listed() == ["ከሚሤ / ከሚሴ"]
  driver.press("\r")
  expect driver.report() == "|በከሚሤ ከሚሤ ሚሤ"
}

test "i works among the words too, and the next name starts on its own first word and spelling" {
  driver = after_keys("ድህነት ድኅነት ሐረር ሀረር ኀረር", names + right + "\t" + down + "i" + down + " \r")
  expect driver.report() == "|ድህነት ድኅነት ሐረር ሀረር ሐረር"
}

test "i goes on to the next name, or else to the last" {
  var driver = after_keys("ሐረር ሀረር ዓለም አለም ድህነት ድኅነት ፀሐይ ጸሀይ", names + down + "i")
  expect driver.selected() == "ድህነት / ድኅነት"
  driver.press(down + "i")
  expect driver.selected() == "ድህነት / ድኅነት"
}

const three_names = "ሐረር ሀረር ድህነት ድኅነት ፀሐይ ጸሀይ"

test "r lists the ignored names in the report's order, and neither i nor r is a change" {
  var driver = after_keys(three_names, names + down + "i")
  expect driver.selected() == "ፀሐይ / ጸሀይ"
  driver.press("i")
  expect driver.listed() == ["ሐረር / ሀረር"]
  driver.press("r")
  expect driver.listed() == ["ሐረር / ሀረር", "ድህነት / ድኅነት", "ፀሐይ / ጸሀይ"]
  expect driver.selected() == "ሐረር / ሀረር"
  driver.press(undo)
  expect driver.shows("There's nothing to undo.")
  driver.press(ctrl('q'))
  expect driver.app.has_quit
}

test "an undo passes over i, and a redo over r" {
  var driver = after_keys(three_names, names + "\ri")
  expect driver.listed() == ["ፀሐይ / ጸሀይ"]
  driver.press(undo)
  expect driver.report() == "|{three_names}" and driver.listed() == ["ሐረር / ሀረር", "ፀሐይ / ጸሀይ"]
  driver.press("r" + redo)
  expect driver.report().replace("|", "") == "ሐረር ሐረር ድህነት ድኅነት ፀሐይ ጸሀይ"
}

test "r selects the first name, even if the list was empty, and the arrows then go on from it" {
  var driver = after_keys(three_names, names + each("", "\t") + "iii")
  expect driver.listed().is_empty()
  driver.press("r")
  expect driver.selected() == "ሐረር / ሀረር"
  driver.press(down)
  expect driver.selected() == "ድህነት / ድኅነት"
}

test "r does nothing while no name is ignored" {
  var driver = after_keys(three_names, names + each("", "ir") + down + right)
  before = copy driver.app.screen
  driver.press("r")
  expect driver.app.screen == before and driver.selected() == "ድህነት / ድኅነት"
}

test "a word stays left out through i and r" {
  driver = after_keys("ሐረር ሀረር ኀረር", names + "\t" + down + " ir\r")
  expect driver.report() == "|ሐረር ሀረር ሐረር"
}

const every_other = "Every other name is spelled in one way."

test "once only ignored names are left, the list and a save say so" {
  var driver = after_keys("ድህነት ሐረር ድኅነት የሀረር", names)
  expect driver.listed() == ["ድህነት / ድኅነት", "ሐረር / ሀረር"]
  driver.press("i")
  expect driver.listed() == ["ሐረር / ሀረር"]
  expect driver.shows("ድህነት / ድኅነት is ignored. Press r to list it again.")
  driver.press("\r")
  expect driver.report() == "|ድህነት ሐረር ድኅነት የሐረር" and driver.shows(every_other)
  driver.save()
  expect driver.shows("Saved. {every_other}")
  driver.press("r")
  expect driver.listed() == ["ድህነት / ድኅነት"]
}

test "once only ignored names are left, the list hints at s if that would list a name" {
  var driver = after_keys("ድህነት ድኅነት ሐረር ሀረርን", names + "i")
  expect driver.shows("Some names differ before a suffix. Press s in the list of names.")
  driver.press("s")
  expect driver.listed() == ["ሐረር / ሀረር"]
  driver.press("\r")
  expect driver.report() == "|ድህነት ድኅነት ሐረር ሐረርን" and driver.shows(every_other)
}

test "an ignored name that differs only before a suffix brings no hint, and isn't called uniform" {
  var driver = after_keys("ድህነት ድኅነቱ", names + "sis")
  expect driver.shows("Suffixes (s): off") and driver.shows(every_other)
  driver.save()
  expect driver.shows("Saved. {every_other}")
}

test "an ignored name that's now spelled in one way isn't mentioned, and is still ignored" {
  var driver = after_keys("ድህነት ድኅነት", names + "i" + escape)
  driver.press(end + backspace.repeat(4))
  driver.save()
  expect driver.report() == "ድህነት |" and driver.shows("Saved. Every name is spelled in one way.")
  driver.press(names)
  expect driver.shows("Every name is spelled in one way.") and not driver.shows("Saved.")
  before = driver.frame.text()
  driver.press("i")
  expect driver.frame.text() == before
  driver.press(undo.repeat(4))
  expect driver.report() == "ድህነት ድኅነት|" and driver.shows(every_other)
}

test "the list shows the keys i and r at 80 by 24, with or without names, and hides no other" {
  driver = after_keys("ድህነት ድኅነት", names + each("", "\t", "i"))
  expect driver.shows("i ignore") and driver.shows("r list ignored")
  expect driver.shows("s suffixes") and driver.shows("save") and driver.shows("quit")
}

test "the notice that a name is ignored is shown in full, though it has many spellings" {
  report = "ኃይለሥላሴ ሀይለሥላሴ ሃይለሥላሴ ሐይለሥላሴ ኃይለስላሴ ሀይለስላሴ ሃይለስላሴ"
  driver = after_keys(report, names + "i")
  expect driver.frame.text()
    .words()
    .list()
    .join(" ")
    .contains("{report.replace(" ", " / ")} is ignored. Press r to list it again.")
}

test "an ignored name doesn't come back under another reading after an edit" {
  (report, edit_keys, listed_again) = each(
    ("ከሚሴ ከሚሤ የከሚሴ", to_end + backspace.repeat(5), "ሚሴ / ሚሤ"),
    ("ለገሰ ለገሠ", "yelegese ", "ለገሰ / ለገሠ"),
  )
  var driver = after_keys(report, names + "i" + escape)
  driver.press(edit_keys)
  driver.save()
  expect driver.shows("Saved. {every_other}")
  driver.press(names)
  expect driver.listed().is_empty()
  driver.press("r")
  expect driver.listed() == [listed_again]
}

test "an ignored name doesn't come back under another reading when suffixes are turned off" {
  var driver = after_keys("ድህነት ድኅነት ድህነቱ ድኅነቱ", names + "sis")
  expect driver.shows(every_other)
  driver.press("r")
  expect driver.listed() == ["ድህነት / ድኅነት", "ድህነቱ / ድኅነቱ"]
}

test "an ignored name doesn't come back under another reading when suffixes are turned on" {
  var driver = after_keys("ድህነቱ ድኅነቱ ድህነት", names + "i")
  expect driver.shows(every_other)
  driver.press("s")
  expect driver.shows(every_other)
  driver.press("\r")
  expect driver.report() == "|ድህነቱ ድኅነቱ ድህነት"
}

test "another reading of ignored words is listed if it has a spelling that none of them had" {
  var driver = after_keys("ድህነቱ ድኅነቱ ድሕነት", names + "i")
  expect driver.shows("Some names differ before a suffix. Press s in the list of names.")
  driver.press("s")
  expect driver.listed() == ["ድህነት / ድኅነት / ድሕነት"]
}

test "of two listed names that are readings of the same words, i on either leaves the other" {
  var driver = after_keys(each("ከሚሴ ከሚሤ የከሚሴ ሚሴ", "ድህነት ድኅነት ድህነቱ ድኅነቱ"), names)
  (both, ignored) = (driver.listed(), each(0, 1))
  driver.press(down.repeat(ignored) + "i" + each("", "ss", names + names))
  expect both.size == 2 and driver.listed() == [both[1 - ignored]]
}

test "a name that was listed beside an ignored one is listed unless I've dealt with it" {
  var driver = after_keys("ድህነት ድኅነት ድህነቱ ድኅነቱ", names + down + "is")
  expect driver.listed() == ["ድህነት / ድኅነት"]
  driver.press("s\rs")
  expect driver.report() == "|ድህነት ድህነት ድህነቱ ድኅነቱ" and driver.shows(every_other)
  driver.press(undo + each("", "s"))
  expect driver.listed() == ["ድህነት / ድኅነት"]
}

test "a name that suffixes make part of an ignored one is hidden only while they're on" {
  var driver = after_keys("ድህነት ድኅነት ድህነቱ ድኅነቱ", names + "i")
  expect driver.listed() == ["ድህነቱ / ድኅነቱ"]
  driver.press("s")
  expect driver.shows(every_other)
  driver.press("s")
  expect driver.listed() == ["ድህነቱ / ድኅነቱ"]
}

test "once two names are ignored, so is a reading that joins them" {
  driver = after_keys("ድህነት ድኅነት ድህነቱ ድሕነቱ", names + each("", down) + "iis")
  expect driver.shows(every_other)
}

test "a name that a new spelling brought back isn't kept in the list by ignoring another" {
  var driver = after_keys("ድህነት ድኅነት ሐረር ሀረር", names + "i" + names + pasted("ድሕነት ") + names)
  driver.press(down + "i")
  expect driver.listed() == ["ድሕነት / ድህነት / ድኅነት"]
  driver.press(undo)
  expect driver.listed().is_empty()
}

test "after i and any deletions, a name is listed if it has a new spelling, and only then" (
  seed: u64,
) {
  var rng = random.new(~seed)
  (report, own) = match seed % 3 {
    0 => (model.report(seed), Affixes {})
    1 => (model.report_with_suffixes(seed), Affixes {})
    else => (model.tangled_report(seed), model.own_affixes)
  }

  (chars, affixes) = (report.char_list(), Affixes { ..own, uses_suffixes: rng.below(2) == 0 })
  listed = model.groups_in(chars, affixes)
  for index, group in listed {
    var driver = Driver.new(report, (40, 12), affixes)
    driver.press(names + down.repeat(index) + "i")
    shown = model.rereadings(chars, affixes, group).map(reading => reading.name)
    other_sounds = listed.filter(other => other != group).map(other => model.sound(other[0]))

    for _ in 0..6 {
      rest = report.words().filter(_ => rng.below(4) > 0).join(" ").char_list()
      driver.press(escape)
      driver.app.document.splice(0, driver.app.document.chars.size, rest)
      driver.press(names + "s")
      review = driver.review()
      for name in model.groups_in(rest, driver.app.affixes) {
        is_listed = review.groups.value.any(
          one => one.spellings.any(spelling => spelling.letters == name[0].name)
        )

        if name.any(reading => not shown.has(reading.name)) {
          expect is_listed
        } else if not other_sounds.has(model.sound(name[0])) {
          expect not is_listed
        }
      }
    }
  }
}
