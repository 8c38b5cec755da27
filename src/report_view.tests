import ./driver {
  Driver, down, end, home, left, page_down, report_after, right, to_end, to_start, up,
}

test "the cursor stops at both ends of the report" {
  expect report_after("ሀለ", left + up) == "|ሀለ"
  expect report_after("ሀለ", right.repeat(3) + down) == "ሀለ|"
}

test "the cursor keeps its column across a short row" {
  expect report_after("ሐረር\nሀ\nጎንደር", end + down) == "ሐረር\nሀ|\nጎንደር"
  expect report_after("ሐረር\nሀ\nጎንደር", end + down + down) == "ሐረር\nሀ\nጎንደ|ር"
  expect report_after("ሐረር\nሀ\nጎንደር", to_end + home) == "ሐረር\nሀ\n|ጎንደር"
}

test "a long paragraph wraps, and Down goes to its next row" {
  var driver = Driver.new("ሐረር ጎንደር ደሴ", (10, 12))
  driver.press(right + down)
  expect driver.shows("ሐረር ጎንደር\nደሴ") and driver.report() == "ሐረር ጎንደር ደ|ሴ"
}

test "the page follows the cursor" {
  var driver = Driver.new(List.filled_by(100, n => "line {n}.").join("\n"))
  driver.press(page_down)
  expect not driver.shows("line 0.")
  driver.press(to_end)
  expect driver.shows("line 98.\nline 99.")
  driver.press(to_start)
  expect driver.shows("line 0.\nline 1.")
}
