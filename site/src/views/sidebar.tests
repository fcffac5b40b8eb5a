import test_tabs { css, open_tab }
import ./steps { chosen, headline, keys, listed, message, open_empty }

with test_tabs

test "a first visit opens on a draft that could be quieter" {
  tab = open_tab("/")
  expect headline(tab) == "12 people will be notified" and tab.is_visible("Use @payments")
}

test "each example shows what its title says" {
  tab = open_tab("/")
  tab.click("Groups that overlap")
  expect listed(tab, :notified).count(name => name == "Priya Nair") == 1
  expect headline(tab) == "7 people will be notified"
  tab.click("Which Alex Kim?")
  expect tab.texts(css(".loose button")) == ["@Alex Kim (Infra)", "@Alex Kim (UX)"]
  tab.click("Quotes and code")
  expect listed(tab, :notified) == ["Hank Morrow"]
  tab.click("Behind a closed door")
  expect listed(tab, :no_access)
    == ["Marcus Bell", "Maria Silva (Lisbon)", "Maria Silva (São Paulo)", "Isla Murray"]
}

test "each example sets its own choice" {
  tab = open_tab("/")
  tab.click("It can wait")
  expect chosen(tab) == "Notify later" and listed(tab, :later).size == 4
  tab.click("It can't wait")
  expect chosen(tab) == "Urgent" and listed(tab, :woken) == ["Mei Tanaka"]
  tab.click("Quotes and code")
  expect chosen(tab) == "Don't notify" and tab.count(css(".toast")) == 0
}

test "Undo brings back a draft that an example replaced" {
  tab = open_empty()
  keys(tab, "mine")
  tab.click("Which Alex Kim?")
  tab.press("ctrl+z")
  expect message(tab) == "mine"
}

test "someone who's found in the directory is mentioned, and the writer types on" {
  tab = open_empty()
  tab.click("Directory")
  expect tab.has_text(css("[role=treeitem]", showing: "@engineering"), "21 people")
  tab.hover(css("[role=treeitem]", showing: "Alex Kim (UX)"))
  tab.click(css("[role=treeitem]:hover button"))
  keys(tab, "hi")
  expect message(tab) == "_@Alex_Kim_(UX)_ hi"
}

test "starting over asks first, and then forgets messages and newcomers" {
  tab = open_tab("/")
  tab.click("Add Femi Balogun to the channel")
  tab.click("Send and notify 13")
  tab.click("Start over")
  tab.press("escape")
  expect tab.count(css(".sent")) == 1
  tab.click("Urgent")
  tab.click("Start over")
  tab.click("Erase")
  expect chosen(tab) == "Don't notify"
  expect tab.count(css(".sent")) == 0 and headline(tab) == "12 people will be notified"
}
