// A test's clock starts at 09:00 UTC on 1 March. That's 01:00 in Seattle, 04:00 in New York, 06:00
// in São Paulo, 10:00 in Lagos and Berlin, 14:30 in Bengaluru, 18:00 in Seoul and 20:00 in Sydney.
import test_tabs { css, role, wait }
import ./steps { headline, keys, listed, open_empty }

with test_tabs

test "each person is listed once, with how they're reached and why they do or don't hear" {
  tab = open_empty()
  expect headline(tab) == "Nobody will be notified"
  keys(tab, "@checkout\n@priya\n@otto\n@edith\n")
  expect headline(tab) == "3 people will be notified"
  expect tab.texts(css(".tally li"))
    == ["1 can't see it", "1 not in the channel", "2 in quiet hours", "1 muted"]
  expect listed(tab, :notified) == ["Chloé Martin", "Priya Nair", "Tomás Rocha"]
  expect listed(tab, :quiet) == ["Mei Tanaka", "Alex Kim (UX)"]
  expect tab.texts(css(".is-notified .route"))
    == ["@checkout", "@checkout › payments", "by name", "@checkout › payments"]
  expect tab.texts(css(".reason")) == [
    "Guests see only the channels that they're added to.",
    "Could open this channel, but hasn't joined it.",
    "It's 10:00 in Berlin.",
    "It's 14:30 in Bengaluru.",
    "It's 09:00 in Lisbon.",
    "It's 20:00 in Sydney, and quiet until 07:00.",
    "It's 04:00 in New York, and quiet until 08:00.",
    "Has muted @checkout, but not their own name.",
  ]
}

test "the same draft has another audience in a private channel" {
  tab = open_empty()
  keys(tab, "@amara\n@bola\n")
  expect listed(tab, :notified) == ["Bola Adeyemi", "Amara Eze"]
  expect tab.is_visible("2 people you didn't mention can't see it")
  tab.click(role(:tab, "incidents"))
  expect listed(tab, :notified) == ["Bola Adeyemi"] and listed(tab, :no_access) == ["Amara Eze"]
  expect tab.is_visible("26 people you didn't mention can't see it")
}

test "quiet hours begin while the page is left open" {
  tab = open_empty()
  keys(tab, "@isla\n")
  wait(119m)
  expect listed(tab, :notified) == ["Isla Murray"]
  wait(1m)
  expect listed(tab, :quiet) == ["Isla Murray"]
}

test "Tab reaches a long audience that has no button in it, so that the keys can scroll it" {
  tab = open_empty()
  tab.type("Message", "@channel see \"@security @brand\" ok")
  tab.press_in("Time to send", "tab")
  expect tab.is_focused(css("aside"))
}
