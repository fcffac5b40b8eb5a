// Send now, when the clock has jumped since the page last read it. It's 09:00 UTC on 1 March 2027.
import test_tabs { css, wait }
import ../state/clock { WallClock }
import ./steps { JumpingClock, open_empty, receipts, schedule, times }

with WallClock = JumpingClock {}
with test_tabs

test "Send now leaves a message that has gone out unseen as it is, and says so" {
  tab = open_empty()
  tab.type("Message", "@Priya Nair")
  tab.type("Time to send", "1")
  tab.click("Send at 09:30")
  saved = tab.stored(:local, "history")
  WallClock.ahead = 40m
  tab.click("Send now")
  expect tab.has_text(css(".toast"), "That message has already gone out.")
  expect times(tab) == ["9:30 AM"] and receipts(tab) == ["Notified 1 person: Priya Nair"]
  expect tab.stored(:local, "history") == saved and not tab.is_visible("Send now")
}

test "Send now doesn't wake someone whose quiet hours have begun unseen" {
  tab = open_empty()
  schedule(tab, "@Priya Nair", hour: 24 + 2)
  WallClock.ahead = 8h
  tab.click("Send now")
  expect times(tab) == ["5:00 PM"]
  expect receipts(tab) == ["Notified nobody", "1 person waiting: Priya Nair until 01:30 tomorrow"]
}

test "setting the clock back doesn't give Send now to a message that she has sent" {
  tab = open_empty()
  hour = each(9, 15)
  schedule(tab, "@Priya Nair", hour: hour)
  WallClock.ahead = 10m
  if hour > 9 { tab.click("Send now") }
  WallClock.ahead = -1h
  wait(1m)
  expect receipts(tab) == ["Scheduled to notify 1 person: Priya Nair"]
  expect not tab.is_visible("Send now")
}
