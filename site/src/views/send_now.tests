// Send now. It's 09:00 UTC on 1 March 2027. Priya is quiet from 16:30 to 01:30, and Mei from 09:00
// to 20:00.
import test_tabs { BrowserTab, css, open_tab, role, wait }
import ./steps { chosen, message, open_empty, receipts, schedule, send_button, times, write }

with test_tabs

const priya_and_tomas = "2 people: Priya Nair, Tomás Rocha"

fn has_button(tab: BrowserTab) -> Bool { tab.is_visible("Send now") }

test "Send now gives a message the present time, and it doesn't go out again" {
  set_time_limit(120s)
  tab = open_empty()
  schedule(tab, "@Priya Nair @Tomás Rocha", hour: 15)
  expect has_button(tab) and receipts(tab) == ["Scheduled to notify {priya_and_tomas}"]
  words = tab.texts(css(".sent, .sent .mention"))
  wait(10m)
  tab.click("Send now")
  expect tab.count(css(".toast")) == 0
  for pause in [0m, 1m, 6h + 19m] {
    wait(pause)
    expect times(tab) == ["9:10 AM"] and receipts(tab) == ["Notified {priya_and_tomas}"]
    expect not has_button(tab) and tab.texts(css(".sent, .sent .mention")) == words
    tab.reload()
  }
}

test "Send now is offered until a message goes out, and never for one that's sent at once" {
  tab = open_empty()
  tab.type("Message", "@Priya Nair")
  tab.click("Send and notify 1")
  expect not has_button(tab)
  schedule(tab, "@Priya Nair", hour: 10)
  wait(59m)
  expect tab.count(role(:button, "Send now")) == 1
  wait(1m)
  expect not has_button(tab)
}

test "Send now notifies someone who was to wait at once, and not again" {
  set_time_limit(120s)
  tab = open_empty()
  schedule(tab, "@Priya Nair @Tomás Rocha", hour: 18, choice: "Notify later")
  expect receipts(tab).last() == "1 person waiting: Priya Nair until 01:30 tomorrow"
  wait(10m)
  tab.click("Send now")
  expect receipts(tab) == ["Notified {priya_and_tomas}"] and not tab.is_visible("Stop the rest")
  wait(16h + 50m)
  expect receipts(tab) == ["Notified {priya_and_tomas}"]
}

test "Send now says that someone was woken only if they're quiet at the press" {
  set_time_limit(120s)
  (pause, woken) = each<(Duration, List<Text>)>((10m, []), (8h, ["Woke 1 of them: Priya Nair"]))
  tab = open_empty()
  schedule(tab, "@Priya Nair", hour: 18, choice: "Urgent")
  tab.click("Wake and send")
  expect receipts(tab).last() == "Will wake 1 of them: Priya Nair"
  wait(pause)
  tab.click("Send now")
  expect receipts(tab) == ["Notified 1 person: Priya Nair"] + woken
}

test "someone who's quiet at Send now waits, whatever the choice, if nobody said to wake them" {
  set_time_limit(120s)
  tab = open_empty()
  choice = each("Don't notify", "Notify later", "Urgent")
  schedule(tab, "@Tomás Rocha @Mei Tanaka", hour: 21, choice: choice)
  expect receipts(tab) == ["Scheduled to notify 2 people: Tomás Rocha, Mei Tanaka"]
  tab.click("Send now")
  expect receipts(tab)
    == ["Notified 1 person: Tomás Rocha", "1 person waiting: Mei Tanaka until 20:00"]
  expect tab.is_visible("Stop the rest") and not has_button(tab)
  wait(11h)
  expect receipts(tab) == ["Notified 2 people: Tomás Rocha, Mei Tanaka"]
}

test "Send now moves a message in the thread, and leaves other messages and the draft alone" {
  tab = open_empty()
  schedule(tab, "@Chloé Martin", hour: 12)
  schedule(tab, "@Priya Nair", hour: 15)
  write(tab, "a third", "Notify later")
  tab.type("Time to send", "16")
  tab.click(css("article:last-of-type button", text: "Send now"))
  expect times(tab) == ["9:00 AM", "12:00 PM"]
  expect receipts(tab)
    == ["Notified 1 person: Priya Nair", "Scheduled to notify 1 person: Chloé Martin"]
  expect message(tab) == "a third" and chosen(tab) == "Notify later"
  expect tab.texts(css(".timeline strong")) == ["Sending at 17:00"]
}

test "Send now doesn't notify someone who was added since the message was scheduled" {
  tab = open_empty()
  schedule(tab, "@Femi Balogun @Priya Nair", hour: 15)
  tab.type("Message", "@Femi Balogun!")
  tab.click("Add Femi Balogun to the channel")
  tab.click("Send now")
  expect receipts(tab) == ["Notified 1 person: Priya Nair"]
}

test "Send now says so, and changes nothing, if another tab has sent or deleted the message" {
  (button, notice, shown) = each<(Text, Text, List<Text>)>(
    ("Send now", "That message has already gone out.", ["Notified 1 person: Priya Nair"]),
    ("Delete message", "That message has been deleted.", []),
  )
  (tab, other) = (open_empty(), open_tab("/", browser: "other"))
  schedule(tab, "@Priya Nair", hour: 15)
  other.store(:local, "history", tab.stored(:local, "history"))
  other.click(button)
  saved = other.stored(:local, "history")
  tab.store(:local, "history", saved, is_heard: false)
  wait(10m)
  tab.click("Send now")
  expect tab.has_text(css(".toast"), notice) and tab.stored(:local, "history") == saved
  expect receipts(tab) == shown and not has_button(tab)
}

test "Send now keeps what another tab has saved unheard" {
  (tab, other) = (open_empty(), open_tab("/", browser: "other"))
  schedule(tab, "@Priya Nair", hour: 15)
  other.store(:local, "history", tab.stored(:local, "history"))
  schedule(other, "@Chloé Martin", hour: 12)
  tab.store(:local, "history", other.stored(:local, "history"), is_heard: false)
  tab.click("Send now")
  expect times(tab) == ["9:00 AM", "12:00 PM"]
}

test "a double click on Send now sends one message, though another moves under the pointer" {
  tab = open_empty()
  schedule(tab, "@Chloé Martin", hour: 12)
  schedule(tab, "@Priya Nair", hour: 15)
  tab.double_click(css("article:last-of-type button", text: "Send now"))
  expect receipts(tab)
    == ["Notified 1 person: Priya Nair", "Scheduled to notify 1 person: Chloé Martin"]
}

test "a double click on Send now doesn't stop those who are left waiting" {
  tab = open_empty()
  schedule(tab, "@Mei Tanaka", hour: 21)
  tab.double_click("Send now")
  expect receipts(tab) == ["Notified nobody", "1 person waiting: Mei Tanaka until 20:00"]
}

test "Send now loses nobody from a message of 5,000 characters to the whole channel" {
  set_time_limit(120s)
  tab = open_empty()
  line = "It's for @channel, and @Priya Nair said \"ask @design\" about the rollout of it all next week.\n"
  tab.paste("Message", line.repeat(55))
  tab.click("Notify later")
  tab.type("Time to send", "18")
  tab.click(send_button)
  tab.click("Send now")
  expect tab.count(css(".sent .mention")) == 165
  expect receipts(tab).map(receipt => Text(receipt.cut(':').0))
    == ["Notified 21 people", "8 people waiting"]
}
