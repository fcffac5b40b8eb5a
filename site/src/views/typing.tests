// Names that are typed or pasted, and never picked from the offers.
import test_tabs { BrowserTab, css, role }
import ../rules/field_text { cells_of, chip_text }
import ../rules/mention { Mention }
import ../rules/zones { zones_of }
import ./steps {
  headline, keys, listed, message, open_empty, receipt_from_ctrl_enter, receipts, send_button,
}

with test_tabs

test "an underscore carries a word on" {
  tab = open_empty()
  keys(tab, "ask @web")
  expect headline(tab) == "3 people will be notified"
  keys(tab, "_team today")
  expect headline(tab) == "Nobody will be notified"
  expect message(tab) == "ask @web_team today" and tab.count(css(".drawing .mention")) == 0
}

test "a link notifies no one, and a name after a slash either counts or gets a warning" {
  tab = open_empty()
  keys(tab, "https://x.com/?u=@web hi")
  expect headline(tab) == "Nobody will be notified" and tab.count(css(".loose")) == 0
  keys(tab, " @web/@ios w/@Priya Nair")
  expect message(tab) == "https://x.com/?u=@web hi _@web_/_@ios_ w/@Priya Nair"
  expect tab.texts(css(".loose strong")) == ["@Priya Nair is only text, so it notifies no one."]
  tab.click("@Priya Nair")
  expect receipt_from_ctrl_enter(tab)
    == "Notified 5 people: Chloé Martin, Dev Malhotra, Sam Okafor, Jiwoo Park, Priya Nair"
}

test "a name after an equals sign stays text, and the page asks about it" {
  text = "{each("localhost:3000", "x.com:8080", "10.0.0.1")}/a?u=@web"
  tab = open_empty()
  tab.paste("Message", text)
  expect headline(tab) == "Nobody will be notified" and tab.texts(css(".offer")).is_empty()
  expect tab.texts(css(".loose strong")) == ["@web is only text, so it notifies no one."]
  tab.click("@web")
  expect listed(tab, :notified) == ["Chloé Martin", "Dev Malhotra", "Sam Okafor"]
}

test "a hyphen that doesn't break carries a word on, and a dash doesn't" {
  tab = open_empty()
  tab.type("Message", "@web\u{2011}team")
  expect headline(tab) == "Nobody will be notified"
  tab.type("Message", "@web—please look")
  expect listed(tab, :notified) == ["Chloé Martin", "Dev Malhotra", "Sam Okafor"]
}

test "a name that ends the message notifies its owner, and is sent as a chip" {
  (ending, is_pasted) = (each(".", ""), each(false, true))
  tab = open_empty()
  text = "thanks @Priya Nair{ending}"
  if is_pasted { tab.paste("Message", text) } else { keys(tab, text) }
  expect headline(tab) == "1 person will be notified" and tab.is_visible("Send and notify 1")
  expect tab.texts(css(".drawing .mention")) == ["@Priya Nair"]
  expect receipt_from_ctrl_enter(tab) == "Notified 1 person: Priya Nair"
  expect tab.texts(css(".sent .mention")) == ["@Priya Nair"]
  expect tab.texts(css(".sent .mention + span")).join("") == ending
}

test "a group that ends the message is sent by the button, and becomes a recent contact" {
  tab = open_empty()
  keys(tab, "cc @payments")
  expect listed(tab, :notified) == ["Priya Nair", "Tomás Rocha", "Jonas Weber"]
  expect listed(tab, :quiet) == ["Mei Tanaka"]
  expect tab.texts(css(".pane.is-notified")) == ["PN", "TR", "JW"]
  tab.click("Send and notify 3")
  expect receipts(tab) == ["Notified 3 people: Priya Nair, Tomás Rocha, Jonas Weber"]
  keys(tab, "@")
  expect tab.texts(css(".offer strong"))[0] == "payments"
}

test "a name that's typed ahead of the rest counts too" {
  tab = open_empty()
  keys(tab, ", please look")
  tab.press("home")
  keys(tab, "@Hank Morrow")
  expect receipt_from_ctrl_enter(tab) == "Notified 1 person: Hank Morrow"
}

test "sending doesn't guess at a shared name or a first name" {
  tab = open_empty()
  keys(tab, each("thanks @Alex Kim.", "thanks @priya"))
  expect tab.count(css(".drawing .mention")) == 0
  expect receipt_from_ctrl_enter(tab) == "Notified nobody"
}

test "a name that ends a quotation is only quoted" {
  tab = open_empty()
  keys(tab, "> ask @Priya Nair")
  expect listed(tab, :only_quoted) == ["Priya Nair"]
  expect receipt_from_ctrl_enter(tab) == "Notified nobody"
}

test "a name in code stays text, and counts once the code is opened up" {
  tab = open_empty()
  tab.paste("Message", "`@web`")
  expect headline(tab) == "Nobody will be notified" and tab.count(css(".drawing .mention")) == 0
  tab.press("backspace")
  expect headline(tab) == "3 people will be notified"
}

test "an outsider whose name ends the message can't see it" {
  tab = open_empty()
  tab.click(role(:tab, "incidents"))
  tab.focus("Message")
  keys(tab, "cc @Marcus Bell")
  expect listed(tab, :no_access) == ["Marcus Bell"]
  expect receipt_from_ctrl_enter(tab) == "Notified nobody"
}

// What can stand on either side of a name without making a longer word of it.
table Piece   | spelling: Str {
  word        | " ok "
  chip        | "\u{a0}@oncall\u{a0}"
  full_stop   | "."
  underscore  | "_"
  possessive  | "'s "
  single_mark | "'"
  double_mark | "\""
  backtick    | "`"
  quoted_line | "\n> "
}

type Pieces = List<Piece> where it.size <= 3

// The edit that makes a name whole.
type Way = pasted | last_letter_typed | extra_letter_deleted | at_sign_typed

fn write_name(tab: BrowserTab, before: Str, name: Str, after: Str, way: Way) {
  (left, right, key) = match way {
    :pasted => ("{before}@{name}{after}", "", "end")
    :last_letter_typed => ("{before}@{name[..name.size - 1]}", "{after}", "{name[name.size - 1..]}")
    :extra_letter_deleted => ("{before}@{name}x", "{after}", "backspace")
    :at_sign_typed => ("{before}", "{name}{after}", "@")
  }

  tab.paste("Message", left + right)
  for _ in cells_of(right) { tab.press("left") }
  tab.press(key)
}

// The lists, the building, the chart, the advice and the Send button.
fn forecast(tab: BrowserTab) -> List<Text> {
  tab.texts(css("aside h2, aside section, .pane.is-notified, .timeline header, .hint"))
    + tab.texts(send_button)
}

test "a whole name does all that its chip would, and the receipt has those who were shown" (
  before_pieces: Pieces,
  mention: Mention,
  after_pieces: Pieces,
  way: Way,
) {
  set_time_limit(120s)
  before = before_pieces.map(piece => piece.spelling).join("")
  after = after_pieces.map(piece => piece.spelling).join("")

  // In code, a name is a word like any other.
  zone = zones_of(cells_of(before + chip_text(mention) + after))[cells_of(before).size]
  stand_in = if zone == :code { "word" } else { chip_text(mention) }
  tab = open_empty()
  tab.paste("Message", before + stand_in + after)
  expected = forecast(tab)
  receipt = receipt_from_ctrl_enter(tab)

  write_name(tab, before, mention.label(), after, way)
  expect forecast(tab) == expected
  expect listed(tab, :notified).join(", ") == (receipt.cut_text(": ").1 else "")
  tab.press("ctrl+enter")
  expect receipts(tab) == [receipt, receipt]
}

test "the suggestion and the chart include a name that ends the message" {
  tab = open_empty()
  keys(tab, "@engineering ask @Mei Tanaka")
  tab.press("escape")
  expect tab.count(css(".loose")) == 0
  tab.click("Use @payments")
  expect message(tab) == "_@payments_ ask _@Mei_Tanaka_"

  tab.type("Message", "")
  keys(tab, "ask @Mei Tanaka")
  tab.click("Best: 1 at 20:00")
  tab.click("Send at 20:00")
  expect receipts(tab) == ["Scheduled to notify 1 person: Mei Tanaka"]
  expect tab.texts(css(".sent .mention")) == ["@Mei Tanaka"]
}

test "a name stops counting when it grows, and counts again when it's cut back" {
  rest = each("s", "-team", ".dev", "_team")
  tab = open_empty()
  keys(tab, "@web{rest}")
  expect message(tab) == "@web{rest}" and headline(tab) == "Nobody will be notified"
  for _ in rest.chars { tab.press("backspace") }
  expect message(tab) == "@web" and headline(tab) == "3 people will be notified"
}

test "a typed name still counts after a reload or Undo, and can still grow" {
  tab = open_empty()
  keys(tab, "cc @web")
  tab.reload()
  expect headline(tab) == "3 people will be notified"
  tab.click("Clear")
  tab.press("ctrl+z")
  expect headline(tab) == "3 people will be notified"
  keys(tab, "s")
  expect message(tab) == "cc @webs" and headline(tab) == "Nobody will be notified"
}

test "a whole name that's typed becomes a chip by itself" {
  tab = open_empty()
  keys(tab, "@priya n")
  expect tab.count(css(".loose")) == 0
  keys(tab, "air, hi")
  expect message(tab) == "_@Priya_Nair_, hi"
}
