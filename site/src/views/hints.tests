import test_tabs { css, role }
import ./steps { headline, keys, listed, message, open_empty, send_button }

with test_tabs

test "a name that two people have notifies neither, until the writer says which" {
  tab = open_empty()
  tab.paste("Message", "ask @Maria Silva about it")
  expect headline(tab) == "Nobody will be notified"
  expect tab.texts(css(".loose p"))
    == ["@Maria Silva is only text, so it notifies no one. Which one do you mean?"]
  tab.click("@Maria Silva (Lisbon)")
  keys(tab, "!")
  expect message(tab) == "ask _@Maria_Silva_(Lisbon)_ about it!"
  expect listed(tab, :notified) == ["Maria Silva (Lisbon)"] and tab.count(css(".loose")) == 0
}

test "a name that's abandoned half way gets a warning" {
  tab = open_empty()
  keys(tab, "@priya")
  tab.press("escape")
  expect tab.texts(css(".loose button")) == ["@Priya Nair"]
  tab.type("Message", "")
  expect tab.count(css(".loose")) == 0
}

test "a smaller group notifies as many as it said it would, and Undo takes it back" {
  tab = open_empty()
  tab.paste("Message", "@engineering, ask @Priya Nair and @Tomas Rocha!")
  expect tab.texts(css(".smaller p")) == [
    "@payments covers everyone you named. In place of @engineering, it would notify 3 people, not 12.",
  ]
  tab.click("Use @payments")
  expect listed(tab, :notified) == ["Priya Nair", "Tomás Rocha", "Jonas Weber"]
  expect tab.count(css(".smaller")) == 0 and tab.count(css(".ringed")) == 0
  tab.press("ctrl+z")
  expect headline(tab) == "12 people will be notified"
}

test "a group in place of names on different lines keeps the lines, and the names as text" {
  tab = open_empty()
  tab.paste("Message", "Thanks for the fix, @Priya Nair\n\n@Tomás Rocha please roll it back.")
  tab.click("Use @payments")
  expect message(tab)
    == "Thanks for the fix, Priya Nair (_@payments_)\n\nTomás Rocha please roll it back."
  tab.type("Message", "@Priya Nair and @Tomás Rocha please look")
  tab.click("Use @payments")
  expect message(tab) == "_@payments_ please look"
}

test "a group in place of names says whom it adds" {
  tab = open_empty()
  keys(tab, "@priya\n@tomas\n")
  expect tab.has_text(css(".smaller"), "it would notify 3 people, not 2. That adds Jonas Weber.")
}

test "an outsider's name isn't traded for a group that she has muted" {
  tab = open_empty()
  tab.click(role(:tab, "incidents"))
  tab.type("Message", "@Femi Balogun @Arjun Rao")
  expect tab.texts(css(".smaller button")) == ["Use @android"]
  tab.type("Message", "@Zoë Becker @Arjun Rao")
  expect tab.texts(css(".smaller button")).is_empty()
  tab.click("Add Zoë Becker to the channel")
  expect listed(tab, :notified) == ["Zoë Becker"]
}

test "one name alone is offered no group, except in place of a wider one" {
  tab = open_empty()
  tab.type("Message", "@engineering ask @Priya Nair")
  expect tab.texts(css(".smaller p")) == [
    "@payments covers everyone you named. In place of @engineering, it would notify 3 people, not 12.",
  ]
  tab.click(role(:tab, "general"))
  tab.type("Message", "@Edith Novak")
  expect listed(tab, :notified) == ["Edith Novak"] and tab.count(css(".smaller")) == 0
}

test "a word that's nobody's name doesn't hide the question about a namesake" {
  tab = open_empty()
  tab.paste("Message", "meet @3pm, @Alex Kim ok")
  expect tab.texts(css(".loose button")) == ["@Alex Kim (Infra)", "@Alex Kim (UX)"]
}

test "each name that's left as text gets its own warning, in any order" {
  set_time_limit(120s)
  names = ["@3pm", "w/@ios", "@priya", "@Alex Kim"]
  tab = open_empty()
  for first in names {
    for second in names {
      tab.type("Message", "{first} and {second}, not \"@tess\", please")
      expect tab.texts(css(".loose strong")) == [first, second].map(
        name => "{name.replace("w/", "")} is only text, so it notifies no one."
      )
    }
  }
}

test "many warnings leave the suggestion and Send on the screen" {
  tab = open_empty()
  tab.resize(1280, 800)
  tab.paste("Message", "@engineering @Priya Nair {"@sam ".repeat(20)}please")
  expect tab.is_visible("20 names are only text.")
  expect tab.bounding_box(css(".smaller")).y > 0.0
  expect tab.bounding_box(send_button).y < 760.0
}

test "a group that notifies as many as a list of names says so, and Ctrl+Z and Ctrl+Y swap them" {
  tab = open_empty()
  tab.type("Message", "@Priya Nair, @Tomás Rocha, and @Jonas Weber please look")
  expect tab.texts(css(".smaller p"))[0]
    .ends_with("In place of their names, it would notify 3 people, as now.")
  tab.click("Use @payments")
  expect message(tab) == "_@payments_ please look"
  tab.press("ctrl+z")
  expect message(tab) == "_@Priya_Nair_, _@Tomás_Rocha_, and _@Jonas_Weber_ please look"
  tab.press("ctrl+y")
  expect message(tab) == "_@payments_ please look"
}

test "a warning offers the owner of a first name, and says when nobody has the name" {
  tab = open_empty()
  tab.type("Message", "@priya and @zzzz please look")
  expect headline(tab) == "Nobody will be notified"
  expect tab.texts(css(".loose p")) == [
    "@priya is only text, so it notifies no one. Did you mean to mention them?",
    "@zzzz is only text, so it notifies no one. Nobody in the directory has that name.",
  ]
  expect tab.texts(css(".loose:first-child button")) == ["@Priya Nair"]
  expect tab.count(css(".loose button")) == 1
}
