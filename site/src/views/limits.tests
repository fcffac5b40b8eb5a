// Known limits that README.md gives. These are today's answers and not rules, so whoever mends one
// should change its test and README.md together. It's 09:00 UTC on 1 March 2027.
import test_tabs { css, role }
import ./steps { listed, message, open_empty, receipts }

with test_tabs

const web_by_day: List<Text> = ["Chloé Martin", "Dev Malhotra", "Sam Okafor"]

test "a bullet isn't a list marker, and tildes after a list marker open no block" {
  tab = open_empty()
  tab.paste("Message", each("• > @web", "- ~~~\n  @web\n  ~~~\n@Priya Nair look"))
  expect listed(tab, :notified) == web_by_day and tab.count(css(".loose")) == 0
}

test "a wide at sign, a name like a link's, and one after a hugging fence list nobody, unwarned" {
  tab = open_empty()
  tab.paste("Message", each("\u{ff20}web", "Node.js/@web", "```\nx``` @web look"))
  expect tab.count(css("aside .person")) == 0 and tab.count(css(".loose")) == 0
}

test "a line that begins with a comparison, and an unclosed mark that hugs a word, are quotations" {
  tab = open_empty()
  tab.paste(
    "Message",
    each(">50% of carts fail, @web", "He said \"no\n\n@web please read \"the doc\""),
  )
  expect listed(tab, :only_quoted) == ["Chloé Martin", "Dev Malhotra", "Owen Price", "Sam Okafor"]
  expect tab.count(css("aside .person")) == 4 and tab.count(css(".loose")) == 0
}

test "Ctrl+Z after an example brings a private draft back in the example's channel" {
  tab = open_empty()
  tab.click(role(:tab, "incidents"))
  tab.type("Message", "secret")
  tab.click("Groups that overlap")
  tab.press("ctrl+z")
  expect message(tab) == "secret" and tab.texts(css("main h2")) == ["launch"]
}

test "the Undo of Clear replaces what's been typed since, which Ctrl+Z brings back" {
  tab = open_empty()
  tab.type("Message", "first")
  tab.click("Clear")
  tab.type("Message", "second")
  tab.click("Undo")
  expect message(tab) == "first"
  tab.press("ctrl+z")
  expect message(tab) == "second"
}

test "a damaged history opens empty with no notice, and is kept aside at the next save" {
  tab = open_empty()
  tab.type("Message", "first")
  tab.click("Send")
  saved = tab.stored(:local, "history") else panic("it has been saved")
  damaged = saved[..saved.size - 5]
  tab.store(:local, "history", damaged)
  tab.reload()
  expect receipts(tab).is_empty() and tab.count(css(".toast, [role=alert]:not(:empty)")) == 0
  tab.type("Message", "second")
  tab.click("Send")
  expect tab.stored(:local, "history.unread") == damaged
}
