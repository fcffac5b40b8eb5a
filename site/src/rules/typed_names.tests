import unicode
import ./draft { Edit }
import ./helpers { written }
import ./outgoing { Outgoing }
import ./zones { Zone }

fn pasted(text: Str) -> List<Cell> { with_finished_names(Draft(written(text)), 0).cells }

fn typed(text: Str) -> List<Cell> {
  var draft = Draft {}
  for cell in written(text) {
    caret = draft.end
    draft =
      with_finished_names(draft.after(Edit { start: caret, end: caret, inserted: [cell] }), caret)
  }

  draft.cells
}

fn sent(cells: [Cell]) -> List<Cell> { with_chips(cells, typed_names(cells)) }

test "a whole name with one owner becomes a chip once it's finished" {
  expect pasted("@ines carvalho, @Web. @alex kim (ux)!") == written("[ines], [web]. [alex_ux]!")
}

test "typing makes no chip of a name that would have to be guessed" {
  text = each("@Alex Kim ", "@priya ", "@web", "@web-", "@web.dev ", "@webs ", "a@web ", "`@web `")
  expect pasted(text) == written(text)
}

test "sending makes no chip of a name that would have to be guessed" {
  text = each(
    "@Alex Kim",
    "@Maria Silva.",
    "@priya",
    "@Priya Nai",
    "@webs",
    "a@web",
    "`@web`",
    "```@web",
    "@",
  )
  expect sent(written(text)) == written(text)
}

test "no name is taken out of a link, and one after the link still counts" {
  link = each("https://x.com/", "ftp://host", "www.x.com", "x.com/a", "x.com?a", "localhost:80/?a")
  for joint in ["", "/", "?u=", "&", "#", ":", ",", "-", "_", ".", "(", "/é="] {
    text = "see {link}{joint}@web @ios hi"
    expected = written("see {link}{joint}@web [ios] hi")
    expect typed(text) == expected and pasted(text) == expected and typed_names(expected).is_empty()
  }
}

test "a word that's no link doesn't hide a name" {
  text = each("cc:", "done.", "e.g.", "x.com,", "and/or,", "awww.", "seen x.com?", "https://x.com—")
  expect sent(written("{text}@web/@ios")) == written("{text}[web]/[ios]")
}

test "names with slashes between them all count" {
  text = "@web/@ios/@Priya Nair please look"
  expect each(typed(text), pasted(text)) == written("[web]/[ios]/[priya] please look")
  expect sent(written("@Alex Kim/@ios")) == written("@Alex Kim/[ios]")
}

test "a name after a slash that follows no other name is only asked about" {
  text = each("w/@ios", "src/@ios", "../@ios", "[web] /@ios", "@web/docs/@ios")
  expect sent(written(text)) == written(text)
  expect typed_names(written(text)).last()?.matches == [:group(:ios)]
  expect typed_names(written("node_modules/@types")).is_empty()
}

test "any name after an equals sign is only asked about, whatever comes before that" {
  before = each("", "u", "a =", "10.0.0.1/a?b=c&d", "[ux]", "[ux]/", "@ux", "@Alex Kim (UX)")
  for mention in all_mentions {
    name = "=@{mention.label()} ok"
    for cells in [typed(before + name), pasted(before + name)] {
      expect sent(cells) == sent(written(before)) + written(name)
      expect typed_names(cells).last()?.matches == [mention]
    }
  }
}

test "a second at sign leaves a name whole, and one after a Chinese word begins none" {
  expect sent(written("@support@vendor.com")) == written("[support]@vendor.com")
  expect typed_names(written("请问@web")).is_empty()
}

// What can stand between two names without joining them, or making code of them.
table Gap     | spelling: Str {
  nothing     | ""
  space       | " "
  full_stop   | "."
  slash       | "/"
  bracket     | "("
  single_mark | "'"
  double_mark | "\""
  quoted_line | "\n> "
  shared_name | " @Alex Kim, "
}

type Parts = List<(Mention, Gap)> where it.size <= 5

test "whole names are sent as their chips, however they got into the draft" (parts: Parts) {
  var text = "", expected = List<Cell>()
  for (mention, gap) in parts {
    text.add("@{mention.label()}{gap.spelling}")
    expected += [Cell.chip(mention)] + written(gap.spelling)
  }

  for cells in [written(text), typed(text), pasted(text)] { expect sent(cells) == expected }

  // Each letter of a name is in the zone that its chip is.
  var zones = List<Zone>()
  for at, zone in zones_of(expected) {
    width = if expected[at] is :chip(mention) { 1 + mention.label().char_count() } else { 1 }
    zones += List.filled(width, zone)
  }

  expect Outgoing(written(text)).draft_zones() == zones
}

test "every name counts when its accents are characters of their own" {
  for mention in all_mentions {
    expect sent(written("@{unicode.nfd(mention.label())}")) == [Cell.chip(mention)]
  }
}

test "no name is taken out of a longer word" {
  joint =
    each("", "-", "\u{2010}", "\u{2011}", "_\u{2011}", ".", "/", "_", "__", "_-", "._", "/_", "_._")
  for mention in all_mentions {
    for rest in ["team", "2", "é"] {
      text = "ask @{mention.label()}{joint}{rest} today"
      expect text_of(sent(typed(text))) == text and text_of(sent(pasted(text))) == text
    }
  }
}

test "a mark that joins no word to a name leaves it whole" {
  mark = each(
    "-",
    "\u{2010}",
    "\u{2011}",
    ".",
    "/",
    "_",
    "__",
    "._",
    "_.",
    "...and",
    "--and",
    "\u{2012}and",
    "–and",
    "—and",
    "'s",
  )
  for mention in all_mentions {
    text = "_@{mention.label()}{mark} ok"
    expected = written("_") + [Cell.chip(mention)] + written("{mark} ok")
    expect typed(text) == expected and pasted(text) == expected
  }
}

test "a name that's left as text knows whom it could mean" {
  names = typed_names(written("@Alex Kim, @priya and @nobody @ noon"))
  expect names.map(name => (name.start, name.end)) == [(0, 9), (11, 17), (22, 29)]
  expect names[0].matches == [:person(:alex_infra), :person(:alex_ux)]
  expect names[1].matches == [:person(:priya)] and names[2].matches.is_empty()
}

test "typing elsewhere leaves an older name alone" {
  draft = Draft(written("@web ok"))
  expect with_finished_names(draft, 6) == draft
}
