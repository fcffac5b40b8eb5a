// Stopping those who wait, and undoing that. It's 09:00 UTC on 1 March 2027.
import test_tabs { BrowserTab, css, role, wait }
import ../state/clock { WallClock }
import ./steps { JumpingClock, open_empty, receipts, send_later, undo }

with WallClock = JumpingClock {}
with test_tabs

test "someone whose time came unseen isn't stopped" {
  (time, expected) = each(
    (3h, "Notified 1 person: Lucas Ferreira. Stopped for 1 person: Mei Tanaka"),
    (12h, "Notified 2 people: Lucas Ferreira, Mei Tanaka"),
  )
  tab = send_later("@Lucas Ferreira @Mei Tanaka")
  WallClock.ahead = time
  tab.click("Stop the rest")
  expect receipts(tab).join(". ") == expected
}

// By 02:00 on 2 March, Lucas is back in his quiet hours, and Mei isn't.
test "an Undo that comes after their time notifies nobody in quiet hours" {
  tab = send_later("@Lucas Ferreira @Mei Tanaka")
  tab.click(each("Stop the rest", "Delete message"))
  WallClock.ahead = 17h
  undo(tab)
  expect receipts(tab)
    == ["Notified 1 person: Mei Tanaka", "1 person waiting: Lucas Ferreira until 11:00"]
}

test "a stop and a deletion can be undone in either order" {
  tab = send_later("@Mei Tanaka")
  tab.click("Stop the rest")
  tab.click("Delete message")
  place = each(1, 2)
  undo(tab, place: place)
  expect receipts(tab).last()
    == if place == 1 { some("Stopped for 1 person: Mei Tanaka") } else { none }
  undo(tab)
  expect receipts(tab) == ["Notified nobody", "1 person waiting: Mei Tanaka until 20:00"]
}

test "a stop in one tab holds in another, and leaves other messages alone" {
  (first, second) = (send_later("@Mei Tanaka"), send_later("@Owen Price"))
  first.click(css("article:last-of-type button", text: "Stop the rest"))
  expect receipts(second) == [
    "Notified nobody",
    "1 person waiting: Mei Tanaka until 20:00",
    "Notified nobody",
    "Stopped for 1 person: Owen Price",
  ]
}

test "deleting a message and undoing that leaves those who were notified as they were" {
  tab = send_later("@Lucas Ferreira @Mei Tanaka")
  WallClock.ahead = 3h
  tab.click("Delete message")
  WallClock.ahead = 17h + 3h
  undo(tab)
  expect receipts(tab) == ["Notified 2 people: Lucas Ferreira, Mei Tanaka"]
}

fn add_marcus(tab: BrowserTab) {
  tab.type("Message", "@Marcus Bell @Priya Nair!")
  tab.click("Add Marcus Bell to the channel")
}

fn send_to_marcus() -> BrowserTab {
  tab = open_empty()
  tab.click(role(:tab, "incidents"))
  add_marcus(tab)
  tab.click("Notify later")
  tab.click("Send and notify 1 now, 1 later")
  expect receipts(tab)
    == ["Notified 1 person: Priya Nair", "1 person waiting: Marcus Bell until 11:00"]
  tab
}

test "undoing an adding takes them out of what they're waiting for, though they're added again" {
  tab = send_to_marcus()
  undo(tab)
  WallClock.ahead = 1h
  if each(false, true) { add_marcus(tab) }
  WallClock.ahead = 3h
  wait(1m)
  tab.type("Message", "@Marcus Bell @Priya Nair!")
  expect tab.has_text(css("aside"), "It's 17:3")  // In Bengaluru, so the page has seen the jump.
  expect receipts(tab) == ["Notified 1 person: Priya Nair"]
}

test "it's for good even if the message was stopped or deleted just then" {
  tab = send_to_marcus()
  tab.click(each("Stop the rest", "Delete message"))
  undo(tab, place: 2)
  add_marcus(tab)
  undo(tab, place: 2)
  expect receipts(tab) == ["Notified 1 person: Priya Nair"]
}

test "an adding that was undone before the message was written doesn't count against them" {
  earlier = open_empty()
  earlier.click(role(:tab, "incidents"))
  add_marcus(earlier)
  undo(earlier)
  tab = send_to_marcus()
  tab.click("Delete message")
  undo(tab)
  expect receipts(tab).last() == "1 person waiting: Marcus Bell until 11:00"
}

test "someone whose time came unseen stays notified when their adding is undone" {
  tab = send_to_marcus()
  WallClock.ahead = 3h
  undo(tab)
  expect receipts(tab) == ["Notified 2 people: Priya Nair, Marcus Bell"]
}

test "a message that's brought back after Start over loses someone whose adding was erased" {
  tab = send_to_marcus()
  undo(tab)
  tab.type("Message", "@Marcus Bell!")
  tab.click("Add Marcus Bell to the channel")
  tab.click("Notify later")
  tab.click("Send and notify 0 now, 1 later")
  expect receipts(tab).last() == "1 person waiting: Marcus Bell until 11:00"
  tab.click(css("article:last-of-type [aria-label='Delete message']"))
  tab.click("Start over")
  tab.click("Erase")
  undo(tab)
  tab.click(role(:tab, "incidents"))
  expect tab.texts(css(".sent .mention")) == ["@Marcus Bell"]
    and receipts(tab) == ["Notified nobody"]
}
