import test_tabs { css, open_tab, role, wait }
import ../directory/examples { Example }
import ./steps { chosen, headline, keys, listed, message, open_empty, open_with, receipts }

with test_tabs

test "a message is sent once, to the open channel, with a receipt for those who were shown" {
  tab = open_empty()
  keys(tab, " ")
  expect tab.is_disabled("Send")
  keys(tab, "@payments\n")
  tab.click("Send and notify 3")
  tab.press("ctrl+enter")
  expect receipts(tab) == ["Notified 3 people: Priya Nair, Tomás Rocha, Jonas Weber"]
  expect message(tab) == "" and headline(tab) == "Nobody will be notified"
  tab.click(role(:tab, "general"))
  expect receipts(tab).is_empty()
}

test "Ctrl+Enter sends what's shown, and doesn't pick an offer on the way" {
  tab = open_empty()
  keys(tab, "@priya")
  tab.press("ctrl+enter")
  expect receipts(tab) == ["Notified nobody"]
}

test "whoever was last written to is offered first, unless they were only quoted" {
  tab = open_empty()
  keys(tab, "@alex kim i\n")
  tab.press("ctrl+enter")
  keys(tab, "@alex kim u\n")
  tab.press("ctrl+enter")
  keys(tab, "> @alex kim i\n")
  tab.press("ctrl+enter")
  keys(tab, "@alex")
  expect tab.texts(css(".offer strong")) == ["Alex Kim (UX)", "Alex Kim (Infra)"]
}

test "a reload keeps what was sent, and leaves the draft in its private channel" {
  tab = open_empty()
  tab.click(role(:tab, "incidents"))
  tab.type("Message", "first")
  tab.click("Send")
  keys(tab, "@alex kim u\n")
  tab.reload()
  expect tab.texts(css(".sent")) == ["first"] and listed(tab, :no_access) == ["Alex Kim (UX)"]
}

test "two tabs share what's sent, and each keeps its own draft" {
  (first, second) = (open_tab("/"), open_tab("/"))
  first.type("Message", "one")
  second.type("Message", "two")
  first.click("Send")
  second.click("Send")
  expect first.texts(css(".sent")) == ["one", "two"]
}

test "the browser asks before a tab goes with a draft in it" {
  tab = open_empty()
  keys(tab, "mine")
  tab.reload()
  expect tab.browser_messages() == ["Leave site?"]
}

test "nothing is asked or offered when none of her words would be lost" {
  tab = open_tab("/")
  tab.click(each("Which Alex Kim?", "Clear", "Send and notify 12"))
  expect tab.count(css(".toast")) == 0
  tab.reload()
  expect tab.browser_messages().is_empty()
}

// A phone has no Ctrl+Z.
test "whichever button replaces her draft, another brings it back, in its own channel" {
  set_time_limit(120s)
  tab = open_empty()
  tab.click(role(:tab, "design-critique"))
  tab.type("Message", "mine")
  for button in Example.all.map(example => example.title) + ["Clear"] {
    tab.click(button)
    tab.click(css(".toast button", text: "Undo"))
    wait(1s)
    expect message(tab) == "mine" and tab.texts(css("main h2")) == ["design-critique"]
  }
}

test "a reload keeps the time that was chosen for the draft" {
  tab = open_tab("/")
  tab.type("Time to send", "4")
  tab.reload()
  expect tab.is_visible("Send at 11:00")
}

test "Clear and the examples reset the choice, and either kind of Undo brings it back" {
  set_time_limit(120s)
  tab = open_with("mine", "Urgent")
  for (button, choice) in [
    ("Clear", "Don't notify"), ("Which Alex Kim?", "Don't notify"), ("It can wait", "Notify later"),
  ] {
    tab.click(button)
    expect chosen(tab) == choice
    tab.press("ctrl+z")
    expect chosen(tab) == "Urgent" and message(tab) == "mine"
    tab.press("ctrl+shift+z")
    expect chosen(tab) == choice
    tab.click(css(".toast button", text: "Undo"))
    wait(1s)
    expect chosen(tab) == "Urgent" and message(tab) == "mine"
  }
}

test "her own choice can be brought back, even if the words were an example's" {
  tab = open_tab("/")
  tab.click("Notify later")
  tab.click("Clear")
  tab.click("Undo")
  expect chosen(tab) == "Notify later"
}

test "neither taking a suggestion nor undoing her typing changes the choice" {
  tab = open_empty()
  tab.click("Urgent")
  tab.type("Message", "@engineering ask @Mei Tanaka!")
  tab.click("Use @payments")
  expect chosen(tab) == "Urgent"
  tab.click("Notify later")
  tab.press_in("Message", "ctrl+z")
  expect message(tab).contains("@engineering") and chosen(tab) == "Notify later"
}
