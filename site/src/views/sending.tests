// Send, when the clock has jumped since the page last read it.
import clock { FakeClock }
import test_tabs { css, wait }
import ../state/clock as page_clock { WallClock }
import ./steps {
  JumpingClock, chosen, listed, message, open_empty, open_with, receipts, send_button,
}

// It's 21:50 in Bengaluru, and 03:20 in Sydney.
with Clock = FakeClock { ms: FakeClock().ms + (7h + 20m).ms() }
with WallClock = JumpingClock {}
with test_tabs

test "Send waits for another press if quiet hours have begun unseen" {
  tab = open_empty()
  tab.type("Message", "@Priya Nair")
  WallClock.ahead = 20m
  expect listed(tab, :notified) == ["Priya Nair"] and tab.is_visible("It's 21:50 in Bengaluru.")
  tab.click("Send and notify 1")
  expect receipts(tab).is_empty() and message(tab) == "@Priya Nair"
  expect listed(tab, :quiet) == ["Priya Nair"] and tab.has_text(css(".toast"), "Not sent yet.")
  expect tab.is_visible("It's 22:10 in Bengaluru, and quiet until 07:00.")
  tab.click("Send")
  expect receipts(tab) == ["Notified nobody"] and message(tab) == ""
}

test "after any jump of the clock, Send notifies just those who were shown" {
  (time, is_held, receipt) = each(
    (5m, false, "1 person: Priya Nair"),
    (4h, true, "1 person: Mei Tanaka"),
    (10h, true, "2 people: Priya Nair, Mei Tanaka"),
  )
  tab = open_empty()
  tab.type("Message", "@Priya Nair @Mei Tanaka ")
  WallClock.ahead = time
  expect listed(tab, :notified) == ["Priya Nair"]
  tab.press("ctrl+enter")
  expect receipts(tab).is_empty() == is_held
  if is_held { tab.press("ctrl+enter") }
  expect receipts(tab) == ["Notified {receipt}"]
}

test "someone who has come to be woken is shown so first, and then asked about" {
  tab = open_with("@Priya Nair", "Urgent")
  WallClock.ahead = 20m
  expect listed(tab, :notified) == ["Priya Nair"]
  tab.click("Send and notify 1")
  expect listed(tab, :woken) == ["Priya Nair"] and tab.has_text(css(".toast"), "Not sent yet.")
  expect receipts(tab).is_empty() and tab.count(css("dialog")) == 0
  tab.click("Send and notify 1")
  expect receipts(tab).is_empty() and tab.count(css("dialog")) == 1
  tab.click("Wake and send")
  expect receipts(tab) == ["Notified 1 person: Priya Nair", "Woke 1 of them: Priya Nair"]
}

test "Send waits for another press if someone has come to be notified later" {
  tab = open_with("@Priya Nair", "Notify later")
  WallClock.ahead = 20m
  tab.press_in("Message", "ctrl+enter")
  expect receipts(tab).is_empty() and listed(tab, :later) == ["Priya Nair"]
  tab.press("ctrl+enter")
  expect receipts(tab).last() == "1 person waiting: Priya Nair until 01:30 tomorrow"
}

test "a yes counts only for those who were named, whether the clock jumps or runs on meanwhile" {
  tab = open_with("@Priya Nair @Mei Tanaka", "Urgent")
  tab.click(send_button)
  expect tab.has_text(css("dialog"), "Sending now wakes Mei Tanaka (03:20 in Sydney).")
  if each(true, false) { WallClock.ahead = 11m } else { wait(11m) }
  tab.click("Wake and send")
  expect receipts(tab).is_empty() and tab.has_text(css(".toast"), "Not sent yet.")
  expect listed(tab, :woken) == ["Priya Nair", "Mei Tanaka"] and chosen(tab) == "Urgent"
  tab.click(send_button)
  tab.click("Wake and send")
  expect receipts(tab).last() == "Woke 2 of them: Priya Nair, Mei Tanaka"
}
