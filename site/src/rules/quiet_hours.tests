test "a night's quiet hours include their first minute, and not their last" {
  night = quiet(22, 7)
  expect not night.has(21 * 60 + 59) and night.has(22 * 60)
  expect night.has(0)
  expect night.has(6 * 60 + 59) and not night.has(7 * 60)
}

test "someone on the night shift is quiet by day" {
  day = quiet(9, 17)
  expect day.has(12 * 60) and not day.has(0) and not day.has(17 * 60)
}

test "someone with no quiet hours is never quiet" (time: Minute) {
  expect not never_quiet.has(time)
}

expect clock_text(0) == "00:00"
expect clock_text(14 * 60 + 5) == "14:05"
