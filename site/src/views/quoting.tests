// Who is shown as notified when code or a quotation is written.
import test_tabs
import ../rules/field_text { chip_text }
import ./steps {
  headline, hearers, keys, listed, message, on_call, open_empty, open_incident, receipts,
}

with test_tabs

fn notified_by(text: Str) -> List<Text> {
  tab = open_empty()
  tab.paste("Message", text)
  listed(tab, :notified)
}

test "code between lines of tildes notifies no one" {
  expect notified_by("~~~sh\npage @oncall\n~~~\n@Priya Nair look") == ["Priya Nair"]
  expect notified_by("~~~sh\npage @oncall\n@Priya Nair look").is_empty()
  expect notified_by("thanks~~~ @Priya Nair") == ["Priya Nair"]
}

test "a fence of one kind is only code in a block of the other" {
  text = each("~~~\n```\n@web\n~~~\n@Priya Nair", "```\n~~~\n@web\n```\n@Priya Nair")
  expect notified_by(text) == ["Priya Nair"]
}

test "a block that's closed on its last line of code doesn't take the next one's fence" {
  expect notified_by("```\nfirst()```\n@Priya Nair look\n```\npage @oncall\n```") == ["Priya Nair"]
}

test "a quotation in a list notifies no one" {
  tab = open_empty()
  tab.paste("Message", "- > @web please fix\n1. > @ios too\n- @Priya Nair can you answer?")
  expect listed(tab, :notified) == ["Priya Nair"]
  expect listed(tab, :only_quoted) == [
    "Chloé Martin", "Dev Malhotra", "Owen Price", "Sam Okafor", "Jiwoo Park", "Lucas Ferreira",
    "Tess Walker",
  ]
}

test "a comparison in a list, or an arrow, is no quotation" {
  expect notified_by(each("- 5 > 3, @Priya Nair", "-> @Priya Nair")) == ["Priya Nair"]
}

// A test's clock is simulated, so it's the time limit that would notice a freeze.
test "thousands of unclosed marks don't freeze the page" {
  tab = open_empty()
  tab.paste("Message", "{"“a ".repeat(5000)}@Priya Nair ")
  keys(tab, "abc")
  expect listed(tab, :notified) == ["Priya Nair"] and message(tab).ends_with("_@Priya_Nair_ abc")
}

test "a stray mark in a sentence silences no later mention" {
  tab = open_incident()
  for text in [
    "Wrap it in ``` next time. @oncall look",
    "Use ``a ``` b`` here. @oncall look",
    `oops " stray. @oncall please read "the doc"`,
  ] {
    tab.type("Message", text)
    expect (text, hearers(tab)) == (text, on_call)
  }
}

test "a padded quotation silences a mention, as does an unclosed fence on its own line" {
  tab = open_incident()
  tab.type("Message", each(`He wrote " page @oncall " twice`, "Run this:\n```\n@oncall look"))
  expect hearers(tab) == ([], [])
}

test "closing a quotation silences its chip, and opening it again brings the chip back" {
  tab = open_empty()
  keys(tab, "\"@alex\n")
  expect listed(tab, :notified) == ["Alex Kim (Infra)"]
  keys(tab, "\"")
  expect headline(tab) == "Nobody will be notified"
  expect listed(tab, :only_quoted) == ["Alex Kim (Infra)"]
  tab.press("backspace")
  expect headline(tab) == "1 person will be notified"
}

test "inches, apostrophes and stray backticks don't change who's in the receipt" {
  set_time_limit(120s)
  tab = open_empty()
  for text in [
    `“the 27" screen is with #”`,
    `He said"# go"`,
    "»#«",
    "a ` b\n\nrun `page #`",
    "```\nuse ``` for code\n#\n```",
    "Back 'til Friday. # please check the teams' plans",
  ] {
    for name in [chip_text(:person(:priya)), "@Priya Nair"] {
      tab.paste("Message", text.replace("#", name))
      tab.press("ctrl+enter")
    }
  }

  expect receipts(tab)[..10].all(receipt => receipt == "Notified nobody")
  expect receipts(tab)[10..] == ["Notified 1 person: Priya Nair", "Notified 1 person: Priya Nair"]
}
