import ./driver { Driver, ctrl, down, end, left, report_after, right, up }

// Opens the chart on the ረ of ሐረር, presses the keys and returns the report.
fn changed(keys: Str) -> Text { report_after("ሐረር", right + right + ctrl('e') + keys) }

test "Left and Right change only the vowel" {
  expect changed(right) == "ሐሩ|ር"
  expect changed(left) == "ሐሯ|ር"
  expect changed(right.repeat(8)) == "ሐረ|ር"
}

test "Up and Down change only the consonant, and pass over rows without the vowel" {
  expect changed("o" + down) == "ሐሶ|ር"
  expect changed(up) == "ሐሠ|ር"
  expect changed("kWe" + up) == "ሐኈ|ር"
}

test "a Latin key changes the half that it stands for" {
  expect changed("E") == "ሐሬ|ር"
  expect changed("Es`") == "ሐሤ|ር"
  expect changed("'") == "ሐአ|ር"
  expect changed("yW") == "ሐየ|ር"
  expect changed("Wy") == "ሐሯ|ር"
}

test "W is refused on the row of ሀ, even if the letter has just been typed" {
  (report, keys) = each(("ህ", right), ("", "h"))
  var driver = Driver.new(report)
  driver.press(keys + ctrl('e') + each("W", "hW"))
  expect driver.report() == "ህ|" and driver.shows("Amharic has no letter with")
}

test "each row is reached by the keys that the chart lists" {
  consonant = each(Consonant.all)
  expect changed(keyboard.consonant_keys(consonant)) == "ሐ{consonant.first}|ር"
}

test "the backtick visits each letter that sounds the same, and comes back" {
  ring = each("ሆሖኆ", "ሗኋ", "ሢሲ", "እዕ", "ጹፁ").char_list()
  for presses in 0..=ring.size {
    expect report_after("{ring[0]}", right + ctrl('e') + "`".repeat(presses))
      == "{ring[presses % ring.size]}|"
  }
}

test "Enter in the chart goes back to typing" { expect changed("u\rma") == "ሐሩማ|ር" }

test "the chart opens only if the cursor is after a letter" {
  var driver = Driver.new("ሐረር።")
  driver.press(each("", end) + ctrl('e'))
  expect driver.shows("Put the cursor just after") and driver.app.screen is :report
}

test "the screen shows the letter's row, and the letters that sound like it" {
  var driver = Driver.new("ሐረር")
  driver.press(right)
  expect driver.shows("H    ሐ   ሑ   ሒ   ሓ   ሔ   ሕ   ሖ   ሗ    ` same sound  ሀ  ሐ  ኀ")
  driver.press(ctrl('e'))
  expect ui.highlighted_text(driver.frame).lines()[1..].map(line => copy line.trim()) == ["ሐ", "ሐ"]
}
