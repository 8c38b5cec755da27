import ./driver { Driver, backspace, pasted }

// A question can appear while the officer is typing, with her eyes on the keyboard.
test "nothing that's typed or pasted answers a question" {
  question: Question = each(
    :quit_unsaved,
    :file_changed(Save { overwrites: true }),
    :file_changed(Save { overwrites: true, quits: true }),
    :save_failed("The disk is full."),
  )
  var driver = Driver.new("ሐረር")
  driver.press("be")
  driver.app.question = question
  driver.press("")
  printable = List.filled_by(95, n => "{Char(u8(32 + n))}")
  for key in printable + ["ደ", "\r", "\n", "\t", backspace, pasted(printable.join(""))] {
    driver.press(key)
    expect driver.app.question == question and driver.app.request is none
    expect not driver.session.has_quit() and driver.report() == "በ|ሐረር"
  }
}

test "an overwrite that will quit says so, beside the other answers" {
  is_quitting = each(false, true)
  var driver = Driver.new("ሐረር")
  driver.app.question = :file_changed(Save { overwrites: true, quits: is_quitting })
  driver.press("")
  expect driver.shows("overwrite and quit") == is_quitting
  expect driver.frame.text()
    .lines()
    .any(
      line => line.contains("│ ctrl+o overwrite") and line.contains("keep a copy  escape go back")
    )
}
