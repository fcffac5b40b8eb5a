// Now and later are counted separately. It's 09:00 UTC, when Mei is quiet and Priya isn't.
import test_tabs { BrowserTab, css, role }
import ./steps { headline, keys, listed, open_empty, open_with, send_button }

with test_tabs

fn counts(tab: BrowserTab) -> List<Text> { [headline(tab)] + tab.texts(send_button) }

fn notes(tab: BrowserTab) -> List<Text> { tab.texts(css(".smaller p")) }

test "the headline and Send count now and later, with the woken among now" {
  tab = open_with("@engineering", "Notify later")
  expect counts(tab)
    == ["12 people will be notified now, and 4 later", "Send and notify 12 now, 4 later"]
  tab.type("Message", "@Mei Tanaka!")
  expect counts(tab)
    == ["Nobody will be notified now, and 1 later", "Send and notify 0 now, 1 later"]
  tab.click("Urgent")
  expect counts(tab) == ["1 person will be notified now, and nobody later", "Send and notify 1"]
  tab.type("Time to send", "1")
  expect counts(tab)
    == ["1 person will be notified at 09:30, and nobody later", "Send at 09:30 and notify 1"]
  tab.click(role(:tab, "incidents"))
  tab.type("Message", `@oncall @infra @Priya Nair @Jonas Weber @Marcus Bell "@Greta Lindqvist"`)
  tab.type("Time to send", "32")
  expect counts(tab) == [
    "5 people will be notified at 01:00 tomorrow, and 2 later",
    "Send at 01:00 tomorrow and notify 5 then, 2 later",
  ]
  expect tab.texts(css(".tally li")) == ["1 can't see it", "3 woken", "2 notified later", "1 muted"]
}

test "each offer counts now and later, against the rest of the message" {
  set_time_limit(120s)
  tab = open_empty()
  for (choice, text, effect) in [
    ("Notify later", "@paymen", "+3 now, +1 later"),
    ("Notify later", "@tanak", "+0 now, +1 later"),
    ("Notify later", "@priy", "+1 notified"),
    ("Notify later", "@payments @tanak", "Already notified later"),
    ("Urgent", "@paymen", "+3 now, +1 later"),
    ("Urgent", "@tanak", "+1 notified (1 woken)"),
    ("Urgent", "@payments @tanak", "+1 now (1 woken), −1 later"),
    ("Urgent", "@Mei Tanaka @paymen", "+3 notified"),
    ("Urgent", "@Mei Tanaka @tanak", "Already woken"),
  ] {
    tab.click(choice)
    tab.type("Message", text)
    expect tab.texts(css(".effect")).first() == effect
    keys(tab, "!")
  }
}

test "a group is offered in place of names with Notify later, and not with Urgent" {
  tab = open_with("@Priya Nair @Mei Tanaka", "Notify later")
  expect notes(tab) == [
    "@payments covers everyone you named. In place of their names, it would notify 3 people now and 1 later, not 1 and 1. That adds Tomás Rocha, Jonas Weber.",
  ]
  tab.click("Urgent")
  expect notes(tab).is_empty()
}

test "a suggestion says whom its group adds later" {
  tab = open_with("@Priya Nair @Tomás Rocha", "Notify later")
  expect notes(tab)[0]
    .ends_with("3 people now and 1 later, not 2 and 0. That adds Jonas Weber, Mei Tanaka (later).")
}

test "with Urgent a wide group still gives way, and whoever is named is woken either way" {
  tab = open_with("@engineering ask @Mei Tanaka!", "Urgent")
  expect notes(tab)[0].ends_with("it would notify 4 people now and 0 later, not 13 and 3.")
  expect listed(tab, :woken) == ["Mei Tanaka"]
  tab.click("Use @payments")
  expect listed(tab, :woken) == ["Mei Tanaka"]
    and headline(tab) == "4 people will be notified now, and nobody later"
}

test "@oncall isn't offered at a time when it would wake someone new" {
  tab = open_with("@engineering ask @Hank Morrow @Tomás Rocha!", "Notify later")
  tab.type("Time to send", "12")
  expect tab.texts(css(".smaller button")) == ["Use @oncall"]
  tab.click("Urgent")
  expect notes(tab).is_empty()
  tab.click("Back to now")
  expect tab.texts(css(".smaller button")) == ["Use @oncall"]
}

test "@security is offered in place of @oncall with Notify later, and not with Urgent" {
  tab = open_with("@oncall @Yusuf Demir", "Notify later")
  tab.click(role(:tab, "incidents"))
  tab.type("Time to send", "32")
  expect tab.texts(css(".smaller button")) == ["Use @security"]
  tab.click("Urgent")
  expect notes(tab).is_empty()
}

test "the longest counts fit a phone" {
  tab = open_with("@channel @oncall @pri", "Urgent")
  tab.type("Time to send", "32")
  tab.resize(320, 800)
  send = tab.bounding_box(send_button)
  expect send.x > 0.0 and send.x + send.width < 320.0
  tab.type("Message", "@channel @pri")
  expect tab.texts(css(".effect"))[0] == "+1 then (1 woken), −1 later"
  expect not tab.overflows_horizontally(css("html, main, aside, .effect"))
}

test "a suggestion says when its group would leave both counts as they are" {
  tab = open_with("@Priya Nair @Tomás Rocha @Jonas Weber @Mei Tanaka!", "Notify later")
  expect notes(tab)[0].ends_with("it would notify 3 people now and 1 later, the same as before.")
}
