import ./driver { Driver, ctrl, end, escape, f1, names, not_pasted, pasted, undo }

test "the chart closes if its letter is undone" {
  var driver = Driver.new("")
  driver.press("ha" + ctrl('e') + undo)
  expect driver.report() == "|" and driver.app.screen is :report
}

test "opening and saving say how many names are left" {
  var driver = Driver.new("ሐረር ሀረር ሥላሴ ስላሴ")
  expect driver.shows("2 names are spelled in more than one way")
  driver.press(names + "\r")
  driver.save()
  expect driver.shows("Saved. 1 name is spelled in more than one way")
}

test "F1 shows all of the help, and typing there doesn't change the report" {
  var driver = Driver.new("ሐረር")
  driver.press(f1 + "sa")
  expect driver.shows("s` ሥ") and driver.shows("kWa ኳ") and driver.shows("Ctrl-Q  quit")
  expect driver.shows("hWa is ኋ") and driver.shows("s there turns suffixes on or off")
  expect driver.shows("i there ignores a name that's right, and r lists the ignored again")
  driver.press(escape)
  expect driver.report() == "|ሐረር" and driver.app.screen is :report
}

test "a paste in the list, the chart or the help changes nothing, and warns" {
  (keys, heading) = each((names, "ሐረር / ሀረር"), (ctrl('e'), "← → vowel"), (f1, "Commands"))
  var driver = Driver.new("ሐረር ሀረር")
  driver.press(end + keys + pasted("ጎንደር\r"))
  expect driver.report() == "ሐረር ሀረር|" and driver.shows(heading) and driver.shows(not_pasted)
}
