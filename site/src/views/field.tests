// Moving, selecting and editing in the field, where a chip is one thing.
import test_tabs { BrowserTab, css, wait }
import ../rules/field_text { chip_text }
import ../rules/mention { Mention, all_mentions }
import ./steps { keys, message, open_empty }

with test_tabs

test "the arrows step over a chip, and Backspace and Delete remove all of one" {
  tab = open_empty()
  keys(tab, "@priya\n@web\n")
  tab.press("left")
  tab.press("left")
  keys(tab, "x")
  expect message(tab) == "_@Priya_Nair_ x_@web_ "
  tab.press("delete")
  expect message(tab) == "_@Priya_Nair_ x "
  for _ in 0..3 { tab.press("backspace") }
  keys(tab, "y")
  expect message(tab) == "y "
}

// A drawing has a size only in Chromium, and it's the browser that says where a word ends.
fn open_in_chromium() -> BrowserTab {
  tab = open_empty()
  expect tab.bounding_box(css(".drawing")).width > 0.0
  tab
}

test "moving by words gets past a chip, either way and with Shift" {
  (start, key, expected) = each(
    ("home", "ctrl+right", "one two _@Priya_Nair_ three four!"),
    ("end", "ctrl+left", "!one two _@Priya_Nair_ three four"),
    ("home", "ctrl+shift+right", "!"),
    ("end", "ctrl+shift+left", "!"),
  )
  tab = open_in_chromium()
  keys(tab, "one two @Priya Nair three four")
  tab.press(start)
  for _ in 0..8 { tab.press(key) }
  keys(tab, "!")
  expect message(tab) == expected
}

test "every chip is one word to the keys that move by words" {
  set_time_limit(120s)
  (start, key, is_forward) =
    each(("ctrl+home", "ctrl+right", true), ("ctrl+end", "ctrl+left", false))
  tab = open_in_chromium()
  tab.type("Message", "one {all_mentions.map(mention => "@{mention.label()}").join(" ")} two")
  tab.press(start)
  for _ in 0..=all_mentions.size { tab.press(key) }
  keys(tab, "!")
  chips = all_mentions.map(mention => chip_text(mention)).join(" ")
  expect tab.value("Message") == if is_forward { "one {chips}! two" } else { "one !{chips} two" }
}

// Presses the keys in "one two # three four", where # is a chip or else a word, and then types "!".
fn after_moves(tab: BrowserTab, mention: Mention?, moves: [Text]) -> Text {
  tab.type("Message", "one two {mention.map(it => "@{it.label()}") else "word"} three four")
  for key in moves { tab.press(key) }
  keys(tab, "!")
  tab.value("Message").replace(mention.map(it => chip_text(it)) else "word", "#")
}

test "a selection by words takes in a chip, lets it go, and turns round, as it would with a word" {
  set_time_limit(120s)
  (forth, back) = ("ctrl+shift+right", "ctrl+shift+left")
  moves: List<Text> = each(
    ["home", forth, forth, forth],
    ["home", forth, forth, forth, back],
    ["home", forth, forth, forth, forth, back, back],
    ["end", back, back, back, back, forth, forth],
    ["end", "ctrl+left", "ctrl+left", forth, back, back],
    ["home", "ctrl+right", "ctrl+right", "right", "ctrl+right", "ctrl+left"],
  )
  tab = open_in_chromium()
  expected = after_moves(tab, none, moves)
  for mention in [Mention.group(:ux), :person(:priya), :person(:alex_infra)] {
    expect (mention, after_moves(tab, mention, moves)) == (mention, expected)
  }
}

test "Undo takes back a word or a chip at a time, and Redo brings it again" {
  tab = open_empty()
  keys(tab, "@priya\nhello")
  tab.press("ctrl+z")
  expect message(tab) == "_@Priya_Nair_ "
  tab.press("ctrl+z")
  expect message(tab) == "@priya"
  tab.press("ctrl+shift+z")
  expect message(tab) == "_@Priya_Nair_ "
}

test "a drag that begins and ends inside chips selects whole ones" {
  tab = open_empty()
  keys(tab, "@engineering\nand @engineering\nok")
  tab.point_at("Message", 250.0, 28.0)
  tab.pointer_down()
  for x in [200.0, 100.0, 40.0] {
    tab.point_at("Message", x, 28.0)
    wait(50ms)
  }

  tab.pointer_up()
  keys(tab, "all")
  expect message(tab) == "all ok"
}

test "a click in a chip goes to its nearer edge, even after a move by words" {
  tab = open_empty()
  keys(tab, "@engineering\nok")
  tab.press("ctrl+left")
  tab.point_at("Message", 105.0, 28.0)
  tab.pointer_down()
  tab.pointer_up()
  keys(tab, "!")
  expect message(tab) == "_@engineering_! ok"
}

test "a long message scrolls to the line that's being typed" {
  tab = open_empty()
  keys(tab, "a\n".repeat(14))
  (field, window) = (tab.bounding_box(css(".field")), tab.bounding_box(css(".scroller")))
  expect field.height > window.height
  expect field.y + field.height - (window.y + window.height) < 14.0
}

test "a chip that's cut and pasted is still the same person" {
  tab = open_empty()
  keys(tab, "@alex kim u\n")
  for key in ["ctrl+a", "ctrl+x"] { tab.press(key) }
  expect message(tab) == ""
  for _ in 0..2 { tab.press("ctrl+v") }
  expect message(tab) == "_@Alex_Kim_(UX)_ _@Alex_Kim_(UX)_ "
  expect tab.texts(css(".person strong")) == ["Alex Kim (UX)"]
}
