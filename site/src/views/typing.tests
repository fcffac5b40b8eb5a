// Names that are typed or pasted, and never picked from the offers.
import test_tabs { css }
import ./steps { headline, keys, message, open_empty }

with test_tabs

test "an underscore carries a word on" {
  tab = open_empty()
  keys(tab, "ask @web_team today")
  expect headline(tab) == "Nobody will be notified"
  expect message(tab) == "ask @web_team today" and tab.count(css(".drawing .mention")) == 0
}
