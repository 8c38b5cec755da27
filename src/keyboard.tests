import ./driver { Driver, backspace, ctrl, left, report_after, right }

fn typed(keys: Str) -> Text { report_after("", keys).trim_suffix("|") }

test typed {
  "selam"             => "ሰላም"
  "adis abeba"        => "አዲስ አበባ"
  "ityoPya"           => "ኢትዮጵያ"
  "TEna Tabiya"       => "ጤና ጣቢያ"
  "Herer, Gonder::"   => "ሐረር፣ ጎንደር።"
  "bexta Cerqos"      => "በሽታ ጨርቆስ"
  "mel'ak rIIs"       => "መልአክ ርእስ"
  "esma'El esmaEl"    => "እስማ'ኤል እስማኤል"
  "qWanqWa lWa gWe"   => "ቋንቋ ሏ ጐ"
  "kWekWikWakWEkWI"   => "ኰኲኳኴኵ"
  "a u i A E e o"     => "አ ኡ ኢ ኣ ኤ እ ኦ"
  "1,200 10:30 2.5::" => "1,200 10:30 2.5።"
  "s`Ila s`a sa`"     => "ሥላ ሣ ሣ"
  "he` he`` he```"    => "ሐ ኀ ሀ"
  "a` A` S`e h``Wa"   => "ዐ ዓ ፀ ኋ"
  "ha; le:me"         => "ሃ፤ ለ፡መ"
  "'sa'"              => "'ሳ'"
}

test "a vowel doesn't change a letter that was there before" {
  expect report_after("ስ", right + "a") == "ስአ|"
  expect report_after("", "s" + left + right + "a") == "ስአ|"
  expect report_after("", "sl" + backspace + "a") == "ስአ|"
}

test "a letter that doesn't exist is refused, and another vowel can follow" {
  var driver = Driver.new("")
  driver.press("yW")
  expect driver.report() == "ይ|" and driver.shows("has no letter with")
  driver.press("a")
  expect driver.report() == "ያ|" and not driver.shows("has no letter with")
}

test "hW keys the consonant of ኀ" {
  expect typed("behWala hW hWe hWi hWE hWI HWa ha") == "በኋላ ኋ ኈ ኊ ኌ ኍ ሗ ሃ"
}

test "any key does after hW what it does after H`W" {
  key = Char(u8(each(32..=126)))
  expect typed("hW{key}") == typed("H`W{key}")
}

test "W leaves a ህ alone unless it's waiting for its vowel" {
  expect report_after("ህ", right + "W") == "ህኧ|"
  expect typed("h" + each("I", "'", left + right, "l" + backspace) + "W") == "ህኧ"
  expect typed("h" + ctrl('t') + "W") == "ህW"
}

test "Ctrl-T switches to Latin and back" {
  expect typed("y" + ctrl('t') + "HIV, a" + ctrl('t') + "a") == "ይHIV, aአ"
}

test "no Latin letter is left in the report" {
  key = Char(u8(each(65..=90) + each(0, 32)))
  expect press(key, none, :nothing).0 is :insert(char) and letter_of(char) is not none
}

test "the backtick leaves a letter alone if no other sounds like it" {
  var driver = Driver.new("")
  driver.press("`le`")
  expect driver.report() == "ለ|" and driver.shows("No other letter sounds like this one")
}

test "the backtick keeps the vowel, though ሃ matches ሀ in a name" {
  expect [0, 1, 2, 3].map(count => typed("ha" + "`".repeat(count))) == ["ሃ", "ሓ", "ኃ", "ሃ"]
  expect [0, 1, 2].map(count => typed("ha``` a" + "`".repeat(count))) == ["ሃ አ", "ሃ ዐ", "ሃ አ"]
}

test "the keys that the screen lists type their letters" {
  letter = Letter { consonant: each(Consonant.all), vowel: each(Vowel.all) }
  if letter.char() is some(char) and letter.consonant is not :glottal | :pharyngeal {
    expect typed(consonant_keys(letter.consonant) + vowel_keys(letter.vowel)) == "{char}"
  }
}
