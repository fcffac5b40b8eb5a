// Stopping those who wait or deleting the message, and undoing either.
// It's 09:00 UTC on 1 March 2027.
import test_tabs { css }
import ../state/clock { WallClock }
import ./steps { JumpingClock, keys, open_empty, receipts, send_later, undo }

with WallClock = JumpingClock {}
with test_tabs

test "someone whose time came unseen isn't stopped" {
  (time, expected) = each(
    (3h, "Notified 1 person: Lucas Ferreira. Stopped for 1 person: Mei Tanaka"),
    (12h, "Notified 2 people: Lucas Ferreira, Mei Tanaka"),
  )
  tab = send_later("@Lucas Ferreira @Mei Tanaka")
  WallClock.ahead = time
  tab.click("Stop the rest")
  expect receipts(tab).join(". ") == expected
}

// By 02:00 on 2 March, Lucas is back in his quiet hours, and Mei isn't.
test "undoing a stop or a deletion after someone's time notifies nobody in quiet hours" {
  tab = send_later("@Lucas Ferreira @Mei Tanaka")
  tab.click(each("Stop the rest", "Delete message"))
  WallClock.ahead = 17h
  undo(tab)
  expect receipts(tab)
    == ["Notified 1 person: Mei Tanaka", "1 person waiting: Lucas Ferreira until 11:00"]
}

test "a stop and a deletion can be undone in either order" {
  tab = send_later("@Mei Tanaka")
  tab.click("Stop the rest")
  tab.click("Delete message")
  place = each(1, 2)
  undo(tab, place: place)
  expect receipts(tab).last()
    == if place == 1 { some("Stopped for 1 person: Mei Tanaka") } else { none }
  undo(tab)
  expect receipts(tab) == ["Notified nobody", "1 person waiting: Mei Tanaka until 20:00"]
}

test "a stop in one tab holds in another, and leaves other messages alone" {
  (first, second) = (send_later("@Mei Tanaka"), send_later("@Owen Price"))
  first.click(css("article:last-of-type button", text: "Stop the rest"))
  expect receipts(second) == [
    "Notified nobody",
    "1 person waiting: Mei Tanaka until 20:00",
    "Notified nobody",
    "Stopped for 1 person: Owen Price",
  ]
}

test "deleting a message and undoing that leaves those who were notified as they were" {
  tab = send_later("@Lucas Ferreira @Mei Tanaka")
  WallClock.ahead = 3h
  tab.click("Delete message")
  WallClock.ahead = 17h + 3h
  undo(tab)
  expect receipts(tab) == ["Notified 2 people: Lucas Ferreira, Mei Tanaka"]
}

test "a deleted message can be brought back" {
  tab = open_empty()
  keys(tab, "hi")
  tab.click("Send")
  tab.click("Delete message")
  expect tab.count(css(".sent")) == 0
  tab.click("Undo")
  expect tab.texts(css(".sent")) == ["hi"]
}
