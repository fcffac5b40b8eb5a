// The building's windows, and what a click on one does.
import test_tabs { css }
import ../directory/groups { Group }
import ../rules/completion { offers_for }
import ./steps { hearers, keys, listed, message, on_call_and_priya, open_empty, open_incident }

with test_tabs

test "the windows show each person's outcome" {
  tab = open_empty()
  expect tab.count(css(".pane")) == 40 and tab.count(css(".pane.is-notified")) == 0
  keys(tab, "@checkout\n@otto\n")
  expect tab.texts(css(".pane.is-notified")) == ["CM", "PN", "TR"]
  expect tab.texts(css(".pane.is-quiet")) == ["MT", "AK"]
  expect tab.texts(css(".pane.is-no_access")) == ["OB"]
  expect tab.texts(css(".pane.shuttered")) == ["RA", "OB"]
}

test "an offer's people are ringed until it's picked or dropped" {
  tab = open_empty()
  keys(tab, "@oncall")
  expect tab.texts(css(".pane.ringed")) == ["AK", "HM", "YD", "TR"]
  tab.press("escape")
  expect tab.count(css(".pane.ringed")) == 0
}

test "a click on a window mentions its person, and finishes a name that was begun" {
  tab = open_empty()
  keys(tab, "hi")
  tab.click("Mention Maria Silva (São Paulo)")
  keys(tab, "and @pr")
  tab.click("Mention Priya Nair")
  expect message(tab) == "hi _@Maria_Silva_(São_Paulo)_ and _@Priya_Nair_ "
  expect listed(tab, :quiet) == ["Maria Silva (São Paulo)"]
}

test "a click on a window doesn't type over the selection" {
  tab = open_empty()
  keys(tab, "hi")
  tab.press("ctrl+a")
  tab.click("Mention web")
  expect message(tab) == "hi _@web_ "
}

test "a click on a window keeps a whole name that's just been typed" {
  tab = open_empty()
  keys(tab, "cc @web")
  tab.click("Mention Jonas Weber")
  expect listed(tab, :notified) == ["Chloé Martin", "Dev Malhotra", "Sam Okafor", "Jonas Weber"]
}

test "a window only adds, whichever name fits its person and wherever the caret is in it" {
  set_time_limit(120s)
  (mark, steps_back) = each(("", 0), (".", 0), ("", 1))
  tab = open_empty()
  for group in Group.all {
    for offer in offers_for(group.name, []) {
      :person(person) = offer.mention else continue
      tab.type("Message", "@{group.name}{mark}")
      for _ in 0..steps_back { tab.press("left") }
      tab.click("Mention {person.label()}")
      expect tab.texts(css(".drawing .mention")) == ["@{group.name}", "@{person.label()}"]
    }
  }
}

test "a suggestion's people aren't left ringed when it goes from under the pointer" {
  tab = open_empty()
  keys(tab, "@engineering\n@priya\n")
  tab.hover("Use @payments")
  expect tab.count(css(".pane.ringed")) == 4
  for key in each(["ctrl+a", "delete"], ["end", "ctrl+enter"]) { tab.press(key) }
  expect tab.count(css(".pane.ringed")) == 0
}

test "a window only adds with the caret after a closing mark, before or after the rest is written" {
  (first, rest) = (`The bank says "try again."`, ` @oncall please check the "refunds" queue`)
  is_written = each(true, false)
  tab = open_incident()
  tab.paste("Message", if is_written { first + rest } else { first })
  if is_written {
    tab.press("home")
    for _ in first.chars { tab.press("right") }
  }

  tab.click("Mention Priya Nair")
  if not is_written { tab.paste("Message", rest) }
  expect hearers(tab) == on_call_and_priya
}

test "a window or a row that would bring a mention out of a quotation is declined, and says why" {
  tab = open_incident()
  tab.paste("Message", "> @oncall said so")
  tab.press("home")
  if each(true, false) {
    tab.click("Mention Alex Kim (UX)")
  } else {
    tab.click("Directory")
    tab.hover(css("[role=treeitem]", showing: "Alex Kim (UX)"))
    tab.click(css("[role=treeitem]:hover button"))
  }

  expect tab.has_text(
    css(".toast"),
    "@Alex Kim (UX) wasn't added. A mention there would change who else hears",
  )
  expect message(tab) == "> _@oncall_ said so" and hearers(tab) == ([], [])
  expect tab.is_focused("Message")
}
