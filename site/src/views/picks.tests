// The offers that an at sign opens, and what picking one does.
import test_tabs { css }
import ./steps {
  headline, hearers, keys, listed, message, on_call, on_call_and_priya, open_empty, open_incident,
  receipt_from_ctrl_enter,
}

with test_tabs

test "an at sign offers people, and Enter makes the chosen one a chip" {
  tab = open_empty()
  keys(tab, "hi @alex")
  expect tab.texts(css(".offer strong")) == ["Alex Kim (Infra)", "Alex Kim (UX)"]
  tab.press("down")
  keys(tab, "\nok")
  expect message(tab) == "hi _@Alex_Kim_(UX)_ ok"
  expect tab.count(css(".offer")) == 0
}

test "a click picks an offer, and the caret stays in the middle of the message" {
  tab = open_empty()
  tab.paste("Message", "🎉  ok")
  for _ in 0..3 { tab.press("left") }
  keys(tab, "@pay")
  tab.click(css(".offer strong", text: "payments"))
  keys(tab, "is ")
  expect message(tab) == "🎉 _@payments_ is ok"
}

test "Escape closes the offers, and Enter then begins a line" {
  tab = open_empty()
  keys(tab, "@pri")
  tab.press("escape")
  tab.press("enter")
  expect message(tab) == "@pri\n"
}

test "picking a name that's already whole leaves one chip" {
  tab = open_empty()
  keys(tab, "@Priya Nair\n")
  expect message(tab) == "_@Priya_Nair_ " and headline(tab) == "1 person will be notified"
}

test "picking an offer keeps the full stop after the name" {
  tab = open_empty()
  keys(tab, "thanks @Priya Nair.")
  tab.press(each("enter", "tab"))
  keys(tab, " ok")
  expect message(tab) == "thanks _@Priya_Nair_. ok"
}

test "an offer takes the place of a whole name, which may be the start of its own" {
  tab = open_empty()
  keys(tab, "@web")
  tab.click(css(".offer strong", text: "Jonas Weber"))
  expect message(tab) == "_@Jonas_Weber_ "
}

test "an offer tells who or what it is" {
  tab = open_empty()
  tab.type("Message", "@apps")
  expect tab.texts(css(".offer small")) == ["10 people, with @web, @mobile"]
  tab.type("Message", "@sam")
  expect tab.texts(css(".offer small"))
    == ["Content designer · Seattle · recent", "Web engineer · Lagos"]
}

test "each offer says what picking it would do" {
  tab = open_empty()
  keys(tab, "@alex")
  expect tab.texts(css(".effect")) == ["+1 notified", "In quiet hours"]
  keys(tab, "\n@infra")
  expect tab.texts(css(".offer strong")) == ["infra", "Alex Kim (Infra)"]
  expect tab.texts(css(".effect")) == ["+3 notified", "Already notified"]
  tab.type("Message", "> @priya")
  expect tab.texts(css(".effect")) == ["Only quoted"]
}

test "the offer of a group whose people are all mentioned already adds nobody" {
  tab = open_empty()
  keys(tab, "@engineering @paym")
  expect tab.texts(css(".offer strong"))[0] == "payments"
  expect tab.texts(css(".effect"))[0] == "+0 notified"
}

test "an offer's effect leaves out the name that it would replace, and no other" {
  tab = open_empty()
  keys(tab, " @Jonas Weber")
  tab.press("escape")
  tab.press("home")
  keys(tab, "@web")
  expect tab.texts(css(".offer strong")) == ["web", "Jonas Weber"]
  expect tab.texts(css(".effect")) == ["+3 notified", "Already notified"]
}

test "a name that's picked just before a closing mark is only quoted, as its offer said" {
  tab = open_empty()
  tab.paste("Message", "»ask «")
  tab.press("left")
  keys(tab, "@priya")
  expect tab.texts(css(".effect")) == ["Only quoted"]
  tab.press("enter")
  expect receipt_from_ctrl_enter(tab) == "Notified nobody"
}

test "a mark that's typed after a pick closes its quotation, whatever punctuation follows" {
  set_time_limit(120s)
  (open, close) = each(("\"", "\""), ("'", "'"), ("“", "”"), ("‘", "’"))
  tab = open_incident()
  for pause in ["...", "…", "—"] {
    tab.type("Message", "The runbook says {open}ask @pri")
    keys(tab, "\n{close}{pause}")
    tab.paste("Message", " @oncall please check the {open}refunds{close} queue")
    expect (pause, hearers(tab)) == (pause, on_call)
    expect listed(tab, :only_quoted) == ["Priya Nair"]
  }
}

test "a mark that's typed after a pick can still open a quotation" {
  tab = open_incident()
  keys(tab, "@pri\n\"{each("", "...")}page @oncall\" is wrong")
  expect hearers(tab) == ([], ["Priya Nair"])
}

test "a name that's picked before a closing mark and an ellipsis is only quoted, as its offer said" {
  tab = open_incident()
  tab.paste("Message", "The runbook says »page «... but not yet")
  for _ in "«... but not yet".chars { tab.press("left") }
  keys(tab, "@onc")
  expect tab.texts(css(".effect")) == ["Only quoted"]
  tab.press("enter")
  expect hearers(tab) == ([], []) and listed(tab, :only_quoted).size == 4
}

test "an offer counts the other mentions that its chip would silence, or would let through" {
  (before, after, effect, expected) = each(
    (`"again."`, ` @oncall see "it"`, "−4 notified", (List<Text>(), List<Text>())),
    ("", "/@oncall", "+5 notified (3 woken)", on_call_and_priya),
  )
  tab = open_incident()
  tab.paste("Message", after)
  tab.press("home")
  keys(tab, "{before}@pr")
  expect tab.texts(css(".effect"))[0] == effect
  tab.press("enter")
  expect hearers(tab) == expected
}
