import test_tabs { css, open_tab, wait }
import ./views/steps { headline, keys, open_empty, receipts }

with test_tabs

test "the example in README.md runs as shown, at any time of day" {
  set_time_limit(120s)
  wait(each(0h, 6h, 12h, 18h))
  tab = open_tab("/")
  tab.click("Clear")
  keys(tab, `@Hank Morrow, is staging down? @Otto Brandt says "ask @Priya Nair".`)
  expect headline(tab) == "1 person will be notified"
  expect tab.texts(css("aside h3")) == ["Can't see it · 1", "Notified · 1", "Only quoted · 1"]
  expect tab.texts(css("aside .person strong")) == ["Otto Brandt", "Hank Morrow", "Priya Nair"]
  tab.click("Send and notify 1")
  expect receipts(tab) == ["Notified 1 person: Hank Morrow"]
}

test "the page fits a phone, a tablet and a laptop, and the field covers its drawing" {
  tab = open_tab("/")
  for width in [320, 390, 800, 1280] {
    tab.resize(width, 800)
    expect not tab.overflows_horizontally(css("html, main, aside"))
    expect tab.bounding_box(css("textarea")) == tab.bounding_box(css(".field"))
  }
}

test "a message of 5,000 characters and 150 mentions still counts each person once" {
  set_time_limit(120s)
  tab = open_empty()
  tab.paste(
    "Message",
    "It's for @engineering, and @Priya Nair said \"ask @design\" about the `rollout` of it all next week.\n".repeat(
      50
    ),
  )
  keys(tab, "@tom\nok")
  expect headline(tab) == "12 people will be notified"
}

test "150 names that are all still text are drawn in place, counted and sent" {
  set_time_limit(120s)
  tab = open_empty()
  line = "It's for @engineering, and @Priya Nair said \"ask @design\" about the rollout of it all next week. "
  tab.paste("Message", "```{line.repeat(50)}")
  tab.press("ctrl+home")
  tab.press("delete")
  expect tab.count(css(".drawing .typed")) == 150
  expect tab.texts(css(".drawing")) == [tab.value("Message").trim()]
  tab.click("Send and notify 12")
  expect tab.count(css(".sent .mention")) == 150
}

test "clicking and typing at random breaks nothing" {
  set_time_limit(120s)
  open_tab("/").run_random_steps(60)
}
