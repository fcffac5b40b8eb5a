// Notify later. A test's clock starts at 09:00 UTC on 1 March 2027.
import test_tabs { BrowserTab, css, open_tab, role, wait }
import ./steps {
  chosen, listed, open_at, open_empty, open_with, receipts, send_button, send_later, undo, write,
}

with test_tabs

fn due(tab: BrowserTab) -> List<Text> { tab.texts(css(".due")) }

test "those in quiet hours are listed soonest first, and nobody else's outcome changes" {
  tab = open_empty()
  tab.type("Message", "@engineering")
  notified = listed(tab, :notified)
  expect chosen(tab) == "Don't notify" and notified.size == 12 and listed(tab, :quiet).size == 4
  expect tab.is_visible("Best: 13 at 11:00")
  tab.click("Notify later")
  expect listed(tab, :notified) == notified and listed(tab, :quiet).is_empty()
  expect listed(tab, :later) == ["Lucas Ferreira", "Tess Walker", "Owen Price", "Mei Tanaka"]
  expect due(tab) == [
    "At 08:00 there, 11:00 by your clock",
    "At 07:00 there, 15:00 by your clock",
    "At 07:00 there, 20:00 by your clock",
    "At 07:00 there, 20:00 by your clock",
  ]
  expect tab.texts(css(".pane.is-later")) == ["OP", "LF", "TW", "MT"]
  expect listed(tab, :muted) == ["Greta Lindqvist", "Yusuf Demir", "Dev Malhotra"]
  expect listed(tab, :not_joined) == ["Femi Balogun"] and listed(tab, :no_access) == ["Ruth Abara"]
  expect tab.texts(css(".timeline p")) == ["Sending now finds 12 of 16 outside quiet hours"]
  expect tab.is_visible("Best: 13 at 11:00")
}

test "the choice follows the draft between channels and over a reload, until it's sent" {
  (tab, other) = (open_empty(), open_empty())
  write(tab, "@Mei Tanaka", "Notify later")
  tab.click(role(:tab, "incidents"))
  tab.reload()
  expect chosen(tab) == "Notify later" and chosen(other) == "Don't notify"
  tab.press("ctrl+enter")
  expect receipts(tab) == ["Notified nobody", "1 person waiting: Mei Tanaka until 20:00"]
  expect chosen(tab) == "Don't notify"
}

test "someone waits from the first minute of their quiet hours to the last" {
  (moment, receipt) = each(
    ("2027-03-01T16:00:00Z", "Notified 1 person: Priya Nair"),
    ("2027-03-01T16:30:00Z", "1 person waiting: Priya Nair until 01:30 tomorrow"),
    ("2027-03-02T01:00:00Z", "1 person waiting: Priya Nair until 01:30"),
    ("2027-03-02T01:29:50Z", "1 person waiting: Priya Nair until 01:30"),
    ("2027-03-02T01:30:00Z", "Notified 1 person: Priya Nair"),
  )
  tab = open_at(moment)
  write(tab, "@Priya Nair", "Notify later")
  tab.click(send_button)
  expect receipts(tab).last() == receipt
}

test "a wait ends by their own clock on a night when it changes" {
  (moment, name, until) = each(
    ("2027-03-14T06:00:00Z", "Tess Walker", "14:00"),
    ("2027-04-03T09:00:00Z", "Owen Price", "21:00"),
  )
  tab = open_at(moment)
  write(tab, "@{name}", "Notify later")
  expect due(tab) == ["At 07:00 there, {until} by your clock"]
  tab.click(send_button)
  expect receipts(tab) == ["Notified nobody", "1 person waiting: {name} until {until}"]
}

// It's 23:45 in Kathmandu. The last slot is 23:15 there tomorrow, and 23:00 in Bengaluru.
test "a scheduled message's waits go by its time of sending, and by the writer's own clock" {
  tab = open_at("2027-03-01T18:00:00Z", zone: "Asia/Kathmandu")
  write(tab, "@Priya Nair", "Notify later")
  expect due(tab) == ["At 07:00 there, 07:15 tomorrow by your clock"]
  tab.type("Time to send", "47")
  expect due(tab) == ["At 07:00 there, 07:15 in two days by your clock"]
}

test "everyone's wait ends just as their quiet hours do, in March and in July" {
  set_time_limit(120s)
  tab = open_at(each("2027-03-01T09:07:00Z", "2027-07-01T09:07:00Z"))
  tab.click(role(:tab, "general"))
  write(tab, "@channel", "Notify later")
  for slot in [0, 16, 28, 36] {
    tab.type("Time to send", "{slot}")
    ends =
      tab.texts(css(".is-later .reason")).map(reason => Text(reason.cut_text("until ").1 else ""))
    expect not ends.is_empty() and due(tab).map(text => "{text[3..8]}.") == ends
  }
}

// The receipt, without the names of those who are notified.
fn summary(tab: BrowserTab) -> List<Text> {
  receipts(tab).map(line => if line.starts_with("Notified") { Text(line.cut(':').0) } else { line })
}

test "each wait ends on time, even with the page closed, until the rest are stopped" {
  set_time_limit(120s)
  first = send_later("@engineering")
  wait(119m)
  expect summary(first) == [
    "Notified 12 people",
    "4 people waiting: Lucas Ferreira until 11:00, Tess Walker until 15:00, Owen Price until 20:00, Mei Tanaka until 20:00",
  ]
  wait(1m)
  expect summary(first)[0] == "Notified 13 people" and summary(first)[1].starts_with("3 people")
  first.close()
  wait(4h + 30m)
  tab = open_tab("/")
  waiting = "2 people waiting: Owen Price until 20:00, Mei Tanaka until 20:00"
  expect summary(tab) == ["Notified 14 people", waiting]
  expect receipts(tab)[0].ends_with("Lucas Ferreira, Tess Walker")

  tab.click("Stop the rest")
  stopped: List<Text> = ["Notified 14 people", "Stopped for 2 people: Owen Price, Mei Tanaka"]
  expect summary(tab) == stopped and not tab.is_visible("Stop the rest")
  is_undone = each(false, true)
  if is_undone {
    undo(tab)
    expect summary(tab) == ["Notified 14 people", waiting] and tab.is_visible("Stop the rest")
  }

  tab.close()
  wait(5h + 30m)
  last = open_tab("/")
  expect if is_undone { summary(last) == ["Notified 16 people"] } else { summary(last) == stopped }
  expect not last.is_visible("Stop the rest")
}

test "a scheduled message has no Stop the rest until it goes out" {
  tab = open_with("@Mei Tanaka", "Notify later")
  tab.type("Time to send", "1")
  tab.click(send_button)
  expect receipts(tab).size == 2 and not tab.is_visible("Stop the rest")
  wait(30m)
  expect tab.is_visible("Stop the rest")
}
