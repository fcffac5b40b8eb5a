// Adding someone to a channel, and undoing that. It's 09:00 UTC on 1 March 2027.
import test_tabs { BrowserTab, css, role, wait }
import ../state/clock { WallClock }
import ./steps { JumpingClock, keys, listed, open_empty, receipts, undo }

with test_tabs

test "adding someone lets them hear in that channel alone, until it's undone" {
  tab = open_empty()
  keys(tab, "@otto\n")
  tab.click("Add Otto Brandt to the channel")
  expect tab.is_visible("Public · 33 members · Shipping the new checkout")
  expect listed(tab, :notified) == ["Otto Brandt"]
  tab.click(role(:tab, "general"))
  expect listed(tab, :no_access) == ["Otto Brandt"]
  tab.click("Undo")
  tab.click(role(:tab, "launch"))
  expect listed(tab, :no_access) == ["Otto Brandt"]
}

fn write_to_marcus_and_hank() -> BrowserTab {
  tab = open_empty()
  tab.click(role(:tab, "incidents"))
  tab.focus("Message")
  keys(tab, "@marcus\n@hank\n")
  tab
}

fn send_at_best_time(tab: BrowserTab) {
  tab.click("Best: 2 at 11:00")
  tab.click("Send at 11:00")
  expect receipts(tab) == ["Scheduled to notify 2 people: Hank Morrow, Marcus Bell"]
}

test "undoing an adding takes that person out of a scheduled message, and nobody else" {
  tab = write_to_marcus_and_hank()
  tab.click("Add Marcus Bell to the channel")
  send_at_best_time(tab)
  tab.click("Undo")
  expect receipts(tab) == ["Scheduled to notify 1 person: Hank Morrow"]
  wait(2h)
  expect receipts(tab) == ["Notified 1 person: Hank Morrow"]
}

test "undoing an adding takes that person out of a message that another tab scheduled" {
  (first, second) = (write_to_marcus_and_hank(), write_to_marcus_and_hank())
  first.click("Add Marcus Bell to the channel")
  send_at_best_time(second)
  first.click("Undo")
  expect receipts(second) == ["Scheduled to notify 1 person: Hank Morrow"]
}

test "undoing an adding takes that person out of a deleted message that's then brought back" {
  tab = write_to_marcus_and_hank()
  tab.click("Add Marcus Bell to the channel")
  send_at_best_time(tab)
  tab.click("Delete message")
  tab.click(css(".toast:last-child button", text: "Undo"))  // The older toast is the adding's.
  wait(1s)
  expect receipts(tab).is_empty()
  tab.click("Undo")
  expect receipts(tab) == ["Scheduled to notify 1 person: Hank Morrow"]
}

test "someone who's added after a message is scheduled doesn't hear it" {
  tab = write_to_marcus_and_hank()
  tab.type("Time to send", "4")
  tab.click("Send at 11:00")
  keys(tab, "@marcus\n")
  tab.click("Add Marcus Bell to the channel")
  wait(2h)
  expect listed(tab, :notified) == ["Marcus Bell"]
  expect receipts(tab) == ["Notified 1 person: Hank Morrow"]
}

test "undoing an adding leaves the receipt of a message that has gone out" {
  tab = write_to_marcus_and_hank()
  wait(2h)
  tab.click("Add Marcus Bell to the channel")
  tab.click("Send and notify 2")
  tab.click("Undo")
  tab.reload()
  keys(tab, "@marcus\n")
  expect listed(tab, :no_access) == ["Marcus Bell"]
  expect receipts(tab) == ["Notified 2 people: Hank Morrow, Marcus Bell"]
}

fn add_marcus(tab: BrowserTab) {
  tab.type("Message", "@Marcus Bell @Priya Nair!")
  tab.click("Add Marcus Bell to the channel")
}

fn send_to_marcus() -> BrowserTab {
  tab = open_empty()
  tab.click(role(:tab, "incidents"))
  add_marcus(tab)
  tab.click("Notify later")
  tab.click("Send and notify 1 now, 1 later")
  expect receipts(tab)
    == ["Notified 1 person: Priya Nair", "1 person waiting: Marcus Bell until 11:00"]
  tab
}

test "undoing an adding takes them out of what they're waiting for, though they're added again"
    with WallClock = JumpingClock {} {
  tab = send_to_marcus()
  undo(tab)
  WallClock.ahead = 1h
  if each(false, true) { add_marcus(tab) }
  WallClock.ahead = 3h
  wait(1m)
  tab.type("Message", "@Marcus Bell @Priya Nair!")
  expect tab.has_text(css("aside"), "It's 17:3")  // In Bengaluru, so the page has seen the jump.
  expect receipts(tab) == ["Notified 1 person: Priya Nair"]
}

test "undoing an adding is for good, even if the message was stopped or deleted just then" {
  tab = send_to_marcus()
  tab.click(each("Stop the rest", "Delete message"))
  undo(tab, place: 2)
  add_marcus(tab)
  undo(tab, place: 2)
  expect receipts(tab) == ["Notified 1 person: Priya Nair"]
}

test "an adding that was undone before the message was written doesn't count against them" {
  earlier = open_empty()
  earlier.click(role(:tab, "incidents"))
  add_marcus(earlier)
  undo(earlier)
  tab = send_to_marcus()
  tab.click("Delete message")
  undo(tab)
  expect receipts(tab).last() == "1 person waiting: Marcus Bell until 11:00"
}

test "someone whose time came unseen stays notified when their adding is undone"
    with WallClock = JumpingClock {} {
  tab = send_to_marcus()
  WallClock.ahead = 3h
  undo(tab)
  expect receipts(tab) == ["Notified 2 people: Priya Nair, Marcus Bell"]
}

test "a message that's brought back after Start over loses someone whose adding was erased" {
  tab = send_to_marcus()
  undo(tab)
  tab.type("Message", "@Marcus Bell!")
  tab.click("Add Marcus Bell to the channel")
  tab.click("Notify later")
  tab.click("Send and notify 0 now, 1 later")
  expect receipts(tab).last() == "1 person waiting: Marcus Bell until 11:00"
  tab.click(css("article:last-of-type [aria-label='Delete message']"))
  tab.click("Start over")
  tab.click("Erase")
  undo(tab)
  tab.click(role(:tab, "incidents"))
  expect tab.texts(css(".sent .mention")) == ["@Marcus Bell"]
    and receipts(tab) == ["Notified nobody"]
}
