import random
import ./driver { Driver, down, left, names, pasted, redo, report_after, right, to_end, undo, up }
import ./model

const report = "ሐረር የሀረር በሐረር። ሥላሴ ወደስላሴ"

test "each name is listed with its spellings, and what picking one would do" {
  var driver = Driver.new(report)
  driver.press(names)
  expect driver.shows("ሐረር / ሀረር") and driver.shows("ሥላሴ / ስላሴ")
  expect driver.shows("ሐረር ×2   ሀረር ×1") and driver.shows("የሀረር → የሐረር")
  driver.press(right)
  expect driver.shows("በሐረር → በሀረር") and driver.report() == "|{report}"
}

test "Enter harmonizes one name after another" {
  var driver = Driver.new(report)
  driver.press(names + right + "\r")
  expect driver.report() == "|ሀረር የሀረር በሀረር። ሥላሴ ወደስላሴ" and driver.shows("2 words respelled")
  driver.press("\r\r")
  expect driver.report() == "|ሀረር የሀረር በሀረር። ሥላሴ ወደሥላሴ"
  expect driver.shows("Every name is spelled in one way.")
}

test "ሀ and ሃ are spellings of one name, and a pick gives each word just the picked letters" {
  var driver = Driver.new("ሐዋሳ የሃዋሳ በሀዋሳ ሐዋሳ")
  driver.press(names)
  expect driver.listed().size == 1 and driver.shows("ሐዋሳ ×2   ሃዋሳ ×1   ሀዋሳ ×1")
  driver.press(right + "\r")
  expect driver.report() == "|ሃዋሳ የሃዋሳ በሃዋሳ ሃዋሳ"
  driver.press(undo)
  expect driver.report() == "|ሐዋሳ የሃዋሳ በሀዋሳ ሐዋሳ"
}

test "አ matches ዓ after a prefix, and ሐ matches ሃ inside a name" {
  var driver = Driver.new("አለም የዓለም ፀሐይ ጸሃይ")
  driver.press(names)
  expect driver.listed().size == 2
  driver.press("\r\r")
  expect driver.report() == "|አለም የአለም ፀሐይ ፀሐይ"
}

test "other vowels, the row of ኸ and lone letters make no name" {
  var driver = Driver.new("ሰላም ሳላም ሀገር ሁገር ኻገር አለም እለም ሀ ሃ")
  driver.press(names)
  expect driver.listed().is_empty()
}

test "Down passes over a name, and Enter then picks only for the next" {
  expect report_after(report, names + down + "\r") == "|ሐረር የሀረር በሐረር። ሥላሴ ወደሥላሴ"
}

test "a word that's left out stays as it is, however often Enter is pressed" {
  keys = names + "\t" + down + down + " " + "\r".repeat(each(1, 3))
  expect report_after("ሐረር ሐረር ሀረር የኀረር", keys) == "|ሐረር ሐረር ሀረር የሐረር"
}

test "one undo takes back a whole name, which is then listed again" {
  var driver = Driver.new(report)
  driver.press(names + right + "\r" + undo)
  expect driver.report() == "|{report}" and driver.shows("ሐረር / ሀረር")
}

test "the list follows an undo that moves the words" {
  keys = "ye " + names + undo + undo + "\r"
  expect report_after("ሐረር ሀረር", keys) == "|ሐረር ሐረር"
}

test "g goes to the selected word, and typing carries on there" {
  expect report_after("ሐረር የሀረር ደሴ", names + "\t" + down + "gn") == "ሐረር የሀረርን| ደሴ"
}

test "Space puts back a word that was left out" {
  expect report_after("ሐረር ሀረር", names + "\t" + down + "  \r") == "|ሐረር ሐረር"
}

test "an undo or a redo that moves the words doesn't leave out the one that takes another's place" {
  leave_out_second = names + "\t" + down + " "
  expect report_after("ሐረር ሀረር", pasted("ኀረር ") + leave_out_second + undo + "\r") == "|ሐረር ሐረር"
  expect report_after("ሐረር ሀረር", pasted("ኀረር ") + undo + leave_out_second + redo + "\r")
    == "ኀረር |ኀረር ኀረር"
}

test "a word stays left out when a pick is undone, but not once the list is closed" {
  leave_out_second = names + "\t" + down + " "
  expect report_after("ሐረር ሀረር ኀረር", leave_out_second + "\r" + undo + "\r") == "|ሐረር ሀረር ሐረር"
  expect report_after("ሐረር ሀረር ኀረር", leave_out_second + names + names + "\r") == "|ሐረር ሐረር ሐረር"
}

test "a word stays left out when typing on a later line is undone or redone" {
  (keys, last_line) = each((undo, "|"), (undo + redo, "ሰላም|"))
  leave_out_second = names + "\t" + down + " "
  expect report_after("ሐረር ሀረር ኀረር\n", to_end + "selam" + leave_out_second + keys + "\r")
    == "ሐረር ሀረር ሐረር\n{last_line}"
}

// The step first adds ሐ at the start, and last adds ፡ after the word that's left out.
test "undoing a typed word that's left out doesn't leave out the word that takes its place" {
  var driver = Driver.new("ሀረር ሐረር ሐረር")
  driver.press("Herer:")
  expect driver.report() == "ሐረር፡|ሀረር ሐረር ሐረር"
  driver.press(names + "\t " + undo + "\r")
  expect driver.report() == "|ሐረር ሐረር ሐረር"
}

test "the chosen spelling stays if there's nothing to undo or redo" {
  expect report_after("ሐረር ሀረር\n", names + right + each(redo, undo) + "\r") == "|ሀረር ሀረር\n"
}

test "the chosen spelling stays when typing is undone" {
  keys = to_end + "selam" + names + right + undo + "\r"
  expect report_after("ሐረር ሀረር\n", keys) == "ሀረር ሀረር\n|"
}

test "the chosen spelling stays if an undo reorders the spellings, and goes if no word has it" {
  keys = pasted("ኀረር ኀረር ") + names + right + right + undo
  expect report_after("ሐረር ሀረር", keys + "\r") == "|ሀረር ሀረር"
  expect report_after("ሐረር ሀረር", keys + redo + "\r") == "ሀረር ሀረር |ሀረር ሀረር"
  expect report_after("ሐረር ሀረር", to_end + pasted(" ኀረር") + names + left + undo + "\r") == "ሐረር ሐረር|"
}

test "a chosen spelling that an undo took away isn't chosen again after the redo" {
  keys = to_end + pasted(" ኀረር") + names + left + undo + redo
  expect report_after("ሐረር ሀረር", keys + "\r") == "ሐረር ሐረር ሐረር|"
}

test "selecting another name drops the chosen spelling, and an undo doesn't bring it back" {
  var driver = Driver.new("ሐረር ሀረር ፀሐይ ጸሀይ\n")
  driver.press(to_end + "selam" + names + right + down + up)
  expect driver.shows("ሀረር → ሐረር")
  driver.press(undo + "\r")
  expect driver.report() == "ሐረር ሐረር ፀሐይ ጸሀይ\n|"
}

test "s and r drop the chosen spelling when they rebuild the list" {
  expect report_after("ሐረር ሀረር", names + right + "s\r") == "|ሐረር ሐረር"
  expect report_after("ሐረር ሀረር ፀሐይ ጸሀይ", names + down + "i" + right + "r\r") == "|ሐረር ሐረር ፀሐይ ጸሀይ"
}

test "two names that share a word reverse each other's picks, until their spellings agree" {
  var driver = Driver.new("በሀይሉ የበሀይሉ የበሀይሉ ኃይሉ ኃይሉ")
  driver.press(names + "\r")
  expect driver.report() == "|በኃይሉ የበሀይሉ የበሀይሉ ኃይሉ ኃይሉ"
  var reversed = copy driver
  reversed.press("\r")
  expect reversed.report() == "|በሀይሉ የበሀይሉ የበሀይሉ ኃይሉ ኃይሉ"
  driver.press(right + "\r")
  expect driver.report() == "|በኃይሉ የበኃይሉ የበኃይሉ ኃይሉ ኃይሉ"
  expect driver.shows("Every name is spelled in one way.")
}

test "a prefix counts as part of a name that would otherwise have one letter" {
  var driver = Driver.new("በሀ እና በሐ")
  driver.press(names)
  expect driver.shows("በሀ / በሐ")
  driver.press("\r")
  expect driver.report() == "|በሀ እና በሀ"
}

test "Enter goes on to the next name, though a word that's left out keeps the picked one listed" {
  expect report_after("ሐረር ሀረር ሥላሴ ስላሴ", names + "\t" + down + " \r\r") == "|ሐረር ሀረር ሥላሴ ሥላሴ"
}

// ከሚሴ is in both of the first two groups, so a pick for ሚሴ can settle or unsettle the name ከሚሴ.
test "Enter goes on to the next name when the pick takes an earlier one off the list, or adds one" {
  rest = "ሐረር ሀረር ፀሐይ ጸሐይ"
  expect report_after("በከሚሤ ከሚሴ ሚሤ {rest}", names + down + right + "\r\r")
    == "|በከሚሤ ከሚሤ ሚሤ ሐረር ሐረር ፀሐይ ጸሐይ"
  expect report_after("በከሚሴ ከሚሴ ሚሤ {rest}", names + right + "\r\r")
    == "|በከሚሴ ከሚሤ ሚሤ ሐረር ሐረር ፀሐይ ጸሐይ"
}

test "a listed prefix stays in a word that's grouped whole, as the screen says" {
  var driver = Driver.new("ስለሐረር ሥለሀረር ሐረር")
  driver.press(names + right)
  expect driver.shows("ስለሐረር → ስለሀረር")
  driver.press("\r")
  expect driver.report() == "|ስለሀረር ሥለሀረር ሐረር"
  expect driver.shows("1 word respelled. Ctrl-Z undoes it. 1 word keeps a listed prefix.")
}

test "a pick that changes nothing doesn't offer an undo" {
  var driver = Driver.new("እንደርታ ዕንደርታ")
  driver.press(names + right + "\r")
  expect driver.report() == "|እንደርታ ዕንደርታ"
  expect driver.shows("0 words respelled. 1 word keeps a listed prefix.")
}

test "Left and Right go round the spellings in opposite ways" {
  expect report_after("ሐረር ሀረር ኀረር", names + left + "\r") == "|ኀረር ኀረር ኀረር"
  expect report_after("ሐረር ሀረር ኀረር", names + right.repeat(4) + "\r") == "|ሀረር ሀረር ሀረር"
}

test "the preview shows no change for a word that's left out, or already has the spelling" {
  var driver = Driver.new("ሐረር ሀረር ኀረር")
  driver.press(names + "\t" + down + " ")
  expect driver.shows("ኀረር → ሐረር") and not driver.shows("ሀረር →") and not driver.shows("ሐረር →")
}

test "a name is found after an emoji bullet, or beside an invisible joiner" {
  (before, after) = each(("▪\u{fe0f}", ""), ("1\u{fe0f}\u{20e3}", ""), ("\u{2060}", "\u{200c}"))
  expect report_after("ሐረር {before}ሀረር{after}", names + "\r") == "|ሐረር {before}ሐረር{after}"
}

test "a pick leaves a longer word alone, though it has an invisible character after the name" {
  inside = each('\u{200e}', '\u{feff}')
  expect report_after("ሐረር ኀረር ሀረር{inside}ጌ", names + "\r") == "|ሐረር ሐረር ሀረር{inside}ጌ"
}

test "another Enter doesn't reverse a pick whose name is still listed" {
  leave_out_two = names + "\t " + down + " "
  expect report_after("ሀረር ሀረር ሐረር ኀረር", leave_out_two + right + "\r\r") == "|ሀረር ሀረር ሐረር ሐረር"
  expect report_after("እንደርታ እንደርታ በእንደርታ ዕንደርታ ሥላሴ ስላሴ", names + right + "\r\r\r")
    == "|እንደርታ እንደርታ በዕንደርታ ዕንደርታ ሥላሴ ሥላሴ"
}

test "whatever was left out, Enter changes nothing on coming back to a name that was picked" (
  seed: u64,
) {
  pick_each_name_twice(model.report(seed), names, seed)
  pick_each_name_twice(model.report_with_suffixes(seed), names + "s", seed)
}

fn pick_each_name_twice(text: Str, opening_keys: Str, seed: u64) {
  var opened = Driver.new(text + " ሐዋሳ ሀዋሳ ሀዋሳ", (40, 16)), rng = random.new(~seed)
  opened.press(opening_keys)
  for index, group in opened.review().groups.value {
    var driver = copy opened
    driver.press(down.repeat(index) + "\t")
    for _ in group.readings {
      driver.press(if rng.below(2) == 0 { " " + down } else { down })
    }

    driver.press(right.repeat(rng.below(3)) + "\t\r")
    (picked, review) = (driver.report(), driver.review())
    still_at = review.groups.value.find_where(listed => listed.sound == group.sound) else continue
    distance = still_at - review.selected
    driver.press((if distance < 0 { up } else { down }).repeat(distance.abs()) + "\r")
    expect driver.report() == picked
  }
}

test "s turns suffixes on, and an undo leaves them on" {
  text = "ሐይቅ በሀይቅና ሃይቅንም የሐይቁ ሀይቅነት"
  var driver = Driver.new(text)
  driver.press(names)
  expect driver.listed().is_empty() and driver.shows("Suffixes (s): off")
  expect driver.shows("Some names differ before a suffix. Press s in the list of names.")
  driver.press("s")
  expect driver.listed().size == 1 and driver.shows("ሐይቅ ×2   ሀይቅ ×1   ሃይቅ ×1")
  expect driver.shows("Suffixes (s): ን ና ም") and driver.shows("ኦችና ኦችም") and driver.shows("quit")
  (keys, picked) =
    each((right + "\r", "|ሀይቅ በሀይቅና ሀይቅንም የሀይቁ ሀይቅነት"), ("\r", "|ሐይቅ በሐይቅና ሐይቅንም የሐይቁ ሀይቅነት"))
  driver.press(keys)
  expect driver.report() == picked and not driver.shows("a listed")
  driver.press(undo)
  expect driver.report() == "|{text}" and driver.shows("ሐይቅ / ሀይቅ / ሃይቅ")
}

test "a merged suffix keeps its vowel, and the preview shows the whole word" {
  var driver = Driver.new("ንጉሥ ንጉሱን የንጉሶች ንጉሳ")
  driver.press(names + "s")
  expect driver.listed().size == 1 and driver.shows("ንጉስ ×2   ንጉሥ ×1")
  driver.press(right)
  expect driver.shows("ንጉሱን → ንጉሡን") and driver.shows("የንጉሶች → የንጉሦች")
  driver.press("\r")
  expect driver.report() == "|ንጉሥ ንጉሡን የንጉሦች ንጉሳ"
}

test "a name that never stands alone is shown in the sixth form" {
  var driver = Driver.new("ንጉሡ ንጉሶች")
  driver.press(names + "s")
  expect driver.shows("ንጉሥ ×1   ንጉስ ×1")
  driver.press("\r")
  expect driver.report() == "|ንጉሡ ንጉሦች" and driver.shows("1 word respelled")
}

test "names that only end like a suffix are shown whole, with suffixes on or off" {
  var driver = Driver.new("ሆሳዕና በሆሣዕና ዓለም አለም አለ ደሴ ደሤን")
  driver.press(names + each("", "s"))
  expect driver.listed().size == 2
  expect driver.shows("ሆሳዕና / ሆሣዕና") and driver.shows("ዓለም / አለም")
  driver.press("\r\r")
  expect driver.report() == "|ሆሳዕና በሆሳዕና ዓለም ዓለም አለ ደሴ ደሤን"
}

test "a word stays left out when suffixes are switched, even if no name is listed in between" {
  expect report_after("ሐረር ሀረር ሐረር ኀረርን", names + "\t" + down + " s\r") == "|ሐረር ሀረር ሐረር ሐረርን"
  expect report_after("ሐረር ሀረርም ኀረርን", names + "s\t" + down + " ss\r") == "|ሐረር ሀረርም ሐረርን"
}

test "Enter goes on to the next name, though it starts at the same letter as the picked one" {
  var driver = Driver.new("ሐረሩን ሀረሩው ኀረር ፀሐይ ጸሐይ")
  driver.press(names + "s\r\r")
  expect driver.report() == "|ሐረሩን ሐረሩው ሐረር ፀሐይ ጸሐይ"
}

test "a pick's notice tells of both a prefix and a suffix that were kept" {
  var driver = Driver.new("ስለዮሐንስ ሥለዮሀንሥ", affixes: Affixes { suffixes: [['ስ']] })
  driver.press(names + "s" + right)
  expect driver.shows("ስለዮሐንስ → ስለዮሀንስ")
  driver.press("\r")
  expect driver.shows("1 word keeps a listed prefix.") and driver.shows("a listed suffix.")
}

test "after the last pick, the list says whether names still differ before a suffix" {
  var driver = Driver.new("ሐረር ሀረር ሐይቅ ሃይቅን በኃይቅና")
  driver.press(names + "\r")
  expect driver.shows("Some names differ before a suffix.")
  driver.press("s\r" + each("", "s"))
  expect driver.shows("Every name is spelled in one way.")
}
