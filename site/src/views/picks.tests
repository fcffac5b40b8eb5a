// Putting in a chip beside a quotation mark, by an offer, a window or a row of the directory.
import test_tabs { css }
import ./steps { hearers, keys, listed, message, on_call, open_incident }

with test_tabs

const with_priya: List<Text> = ["Yusuf Demir", "Priya Nair", "Tomás Rocha"]

test "a mark that's typed after a pick closes its quotation, whatever punctuation follows" {
  set_time_limit(120s)
  (open, close) = each(("\"", "\""), ("'", "'"), ("“", "”"), ("‘", "’"))
  tab = open_incident()
  for pause in ["...", "…", "—"] {
    tab.type("Message", "The runbook says {open}ask @pri")
    keys(tab, "\n{close}{pause}")
    tab.paste("Message", " @oncall please check the {open}refunds{close} queue")
    expect (pause, hearers(tab)) == (pause, on_call)
    expect listed(tab, :only_quoted) == ["Priya Nair"]
  }
}

test "one that's typed after a pick can still open a quotation" {
  tab = open_incident()
  keys(tab, "@pri\n\"{each("", "...")}page @oncall\" is wrong")
  expect hearers(tab) == ([], ["Priya Nair"])
}

test "a name that's picked before a closing mark and an ellipsis is only quoted, as its offer said" {
  tab = open_incident()
  tab.paste("Message", "The runbook says »page «... but not yet")
  for _ in "«... but not yet".chars { tab.press("left") }
  keys(tab, "@onc")
  expect tab.texts(css(".effect")) == ["Only quoted"]
  tab.press("enter")
  expect hearers(tab) == ([], []) and listed(tab, :only_quoted).size == 4
}

test "a window only adds with the caret after a closing mark, before or after the rest is written" {
  (first, rest) = (`The bank says "try again."`, ` @oncall please check the "refunds" queue`)
  is_written = each(true, false)
  tab = open_incident()
  tab.paste("Message", if is_written { first + rest } else { first })
  if is_written {
    tab.press("home")
    for _ in first.chars { tab.press("right") }
  }

  tab.click("Mention Priya Nair")
  if not is_written { tab.paste("Message", rest) }
  expect hearers(tab) == (on_call.0, with_priya)
}

test "a window or a row that would bring a mention out of a quotation is declined, and says why" {
  tab = open_incident()
  tab.paste("Message", "> @oncall said so")
  tab.press("home")
  if each(true, false) {
    tab.click("Mention Alex Kim (UX)")
  } else {
    tab.click("Directory")
    tab.hover(css("[role=treeitem]", showing: "Alex Kim (UX)"))
    tab.click(css("[role=treeitem]:hover button"))
  }

  expect tab.has_text(
    css(".toast"),
    "@Alex Kim (UX) wasn't added. A mention there would change who else hears",
  )
  expect message(tab) == "> _@oncall_ said so" and hearers(tab) == ([], [])
  expect tab.is_focused("Message")
}

test "an offer counts the other mentions that its chip would silence, or would let through" {
  (before, after, effect, expected) = each(
    (`"again."`, ` @oncall see "it"`, "−4 notified", (List<Text>(), List<Text>())),
    ("", "/@oncall", "+5 notified (3 woken)", (on_call.0, with_priya)),
  )
  tab = open_incident()
  tab.paste("Message", after)
  tab.press("home")
  keys(tab, "{before}@pr")
  expect tab.texts(css(".effect"))[0] == effect
  tab.press("enter")
  expect hearers(tab) == expected
}
