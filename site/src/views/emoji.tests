// An emoji is no part of a word, even if it has a letter, a digit or a combining mark in it.
import test_tabs { css }
import ./steps { hearers, keys, listed, on_call, open_incident }

with test_tabs

const emoji: List<Text> = [
  "🚨",
  "⚠\u{fe0f}",
  "‼\u{fe0f}",
  "❤\u{fe0f}",
  "ℹ\u{fe0f}",
  "1\u{fe0f}\u{20e3}",
]

test "a mention counts straight after an emoji" {
  tab = open_incident()
  for sign in emoji {
    tab.type("Message", "{sign}@oncall checkout is down")
    expect (sign, hearers(tab)) == (sign, on_call)
  }
}

test "an at sign after an emoji opens the offers" {
  tab = open_incident()
  tab.paste("Message", "⚠\u{fe0f}")
  keys(tab, "@onc")
  expect tab.texts(css(".offer strong")) == ["oncall"]
}

test "an at sign after a letter with an accent is still in an email address" {
  tab = open_incident()
  tab.paste("Message", "jos{each("é", "e\u{301}")}@web ")
  expect hearers(tab) == ([], [])
  expect tab.count(css(".drawing .mention")) == 0 and tab.count(css(".loose")) == 0
}

test "a single quotation mark opens a quotation after an emoji" {
  tab = open_incident()
  for sign in emoji {
    tab.type("Message", "{sign}'page @oncall first' says the runbook")
    expect (sign, hearers(tab)) == (sign, ([], []))
    expect listed(tab, :only_quoted).size == 4
  }
}
