// Send, when the clock has jumped since the page last read it.
import clock { FakeClock }
import test_tabs { css }
import ../state/clock as page_clock { WallClock }
import ./steps { listed, message, open_empty, receipts }

// It's 21:50 in Bengaluru, and 03:20 in Sydney.
with Clock = FakeClock { ms: FakeClock().ms + (7h + 20m).ms() }
with WallClock = JumpingClock {}
with test_tabs

// The date can move on while the page's timers stand still, as when a laptop sleeps.
shared type JumpingClock { ahead: Duration = 0s }

JumpingClock is WallClock {
  fn now(self) -> Moment { Clock.now() + @ahead }
}

test "Send waits for another press if quiet hours have begun unseen" {
  tab = open_empty()
  tab.type("Message", "@Priya Nair")
  WallClock.ahead = 20m
  expect listed(tab, :notified) == ["Priya Nair"] and tab.is_visible("It's 21:50 in Bengaluru.")
  tab.click("Send and notify 1")
  expect receipts(tab).is_empty() and message(tab) == "@Priya Nair"
  expect listed(tab, :quiet) == ["Priya Nair"] and tab.has_text(css(".toast"), "Not sent yet.")
  expect tab.is_visible("It's 22:10 in Bengaluru, and quiet until 07:00.")
  tab.click("Send")
  expect receipts(tab) == ["Notified nobody"] and message(tab) == ""
}

test "after any jump of the clock, Send notifies just those who were shown" {
  (time, is_held, receipt) = each(
    (5m, false, "1 person: Priya Nair"),
    (4h, true, "1 person: Mei Tanaka"),
    (10h, true, "2 people: Priya Nair, Mei Tanaka"),
  )
  tab = open_empty()
  tab.type("Message", "@Priya Nair @Mei Tanaka ")
  WallClock.ahead = time
  expect listed(tab, :notified) == ["Priya Nair"]
  tab.press("ctrl+enter")
  expect receipts(tab).is_empty() == is_held
  if is_held { tab.press("ctrl+enter") }
  expect receipts(tab) == ["Notified {receipt}"]
}
