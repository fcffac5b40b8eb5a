// Urgent. A test's clock starts at 09:00 UTC on 1 March 2027.
import test_tabs { css, role }
import ./steps { chosen, listed, message, open_with, receipts, send_button, write }

with test_tabs

test "under Urgent a group wakes nobody, so Send asks nothing" {
  tab = open_with("@engineering", "Urgent")
  expect listed(tab, :notified).size == 12 and listed(tab, :woken).is_empty()
  expect listed(tab, :later) == ["Lucas Ferreira", "Tess Walker", "Owen Price", "Mei Tanaka"]
  expect tab.is_visible("Best: 13 at 11:00")
  tab.click(send_button)
  expect tab.count(css("dialog")) == 0 and receipts(tab)[1].starts_with("4 people waiting")
}

test "Send and Ctrl+Enter name those who'd be woken, and a no keeps everything as it was" {
  tab = open_with(
    `@oncall @infra @Priya Nair @Jonas Weber @Marcus Bell "@Greta Lindqvist"`,
    "Urgent",
  )
  tab.click(role(:tab, "incidents"))
  tab.type("Time to send", "32")
  expect listed(tab, :notified) == ["Alex Kim (Infra)", "Hank Morrow"]
  expect listed(tab, :woken) == ["Yusuf Demir", "Priya Nair", "Tomás Rocha"]
  expect tab.texts(css(".pane.is-woken")) == ["YD", "PN", "TR"]
  expect listed(tab, :later) == ["Bola Adeyemi", "Greta Lindqvist"]
  expect listed(tab, :muted) == ["Jonas Weber"] and listed(tab, :no_access) == ["Marcus Bell"]
  expect tab.texts(css(".timeline p"))
    == ["Sending at 01:00 tomorrow finds 2 of 7 outside quiet hours"]

  draft = message(tab)
  if each(true, false) { tab.click(send_button) } else { tab.press_in("Message", "ctrl+enter") }

  expect tab.texts(css("dialog h2, dialog p")) == [
    "Wake 3 people?",
    "Sending at 01:00 tomorrow wakes Yusuf Demir (02:00 in Berlin), Priya Nair (06:30 in Bengaluru), Tomás Rocha (01:00 in Lisbon).",
  ]

  // So a key that's held down wakes nobody.
  expect tab.is_focused("Cancel")
  tab.click("Cancel")
  expect receipts(tab).is_empty() and message(tab) == draft
  expect chosen(tab) == "Urgent" and tab.value("Time to send") == "32"

  tab.click(send_button)
  tab.click("Wake and send")
  expect receipts(tab) == [
    "Scheduled to notify 5 people: Alex Kim (Infra), Hank Morrow, Yusuf Demir, Priya Nair, Tomás Rocha",
    "Will wake 3 of them: Yusuf Demir, Priya Nair, Tomás Rocha",
    "2 people waiting: Bola Adeyemi until 06:00 tomorrow, Greta Lindqvist until 07:00 tomorrow",
  ]
  expect chosen(tab) == "Don't notify" and message(tab) == "" and tab.is_focused("Message")
}

test "a yes doesn't cover someone whom another tab has added meanwhile" {
  tab = open_with("@Mei Tanaka @Carmen Ortiz", "Urgent")
  tab.click(send_button)
  open_with("@Carmen Ortiz", "Urgent").click("Add Carmen Ortiz to the channel")
  tab.click("Wake and send")
  expect receipts(tab).is_empty() and listed(tab, :woken) == ["Mei Tanaka", "Carmen Ortiz"]
}

test "a yes doesn't send another draft, which an Undo has brought back meanwhile" {
  tab = open_with("lunch, @Mei Tanaka?", "Urgent")
  tab.click("Clear")
  write(tab, "fire, @Mei Tanaka!", "Urgent")
  tab.click(send_button)
  tab.click("Undo")
  tab.click("Wake and send")
  expect receipts(tab).is_empty() and message(tab).starts_with("lunch")
}
