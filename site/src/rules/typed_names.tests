import ./draft { Edit }
import ./helpers { written }

fn pasted(text: Str) -> List<Cell> { with_finished_names(Draft(written(text)), 0).cells }

fn typed(text: Str) -> List<Cell> {
  var draft = Draft {}
  for cell in written(text) {
    caret = draft.end
    draft =
      with_finished_names(draft.after(Edit { start: caret, end: caret, inserted: [cell] }), caret)
  }

  draft.cells
}

test "a whole name with one owner becomes a chip once it's finished" {
  expect pasted("@ines carvalho, @Web. @alex kim (ux)!") == written("[ines], [web]. [alex_ux]!")
}

test "nothing is guessed" {
  text = each("@Alex Kim ", "@priya ", "@web", "@web-", "@web.dev ", "@webs ", "a@web ", "`@web `")
  expect pasted(text) == written(text)
}

test "no name is taken out of a longer word" {
  joint = each("", "-", ".", "/", "_", "__", "_-", "._", "/_", "_._")
  for mention in all_mentions {
    for rest in ["team", "2", "é"] {
      text = "ask @{mention.label()}{joint}{rest} today"
      expect text_of(typed(text)) == text and text_of(pasted(text)) == text
    }
  }
}

test "a mark that joins no word to a name leaves it whole" {
  mark = each("-", ".", "/", "_", "__", "._", "_.", "...and", "--and", "'s")
  for mention in all_mentions {
    text = "_@{mention.label()}{mark} ok"
    expected = written("_") + [Cell.chip(mention)] + written("{mark} ok")
    expect typed(text) == expected and pasted(text) == expected
  }
}

test "a name that's left as text knows whom it could mean" {
  names = typed_names(written("@Alex Kim, @priya and @nobody @ noon"))
  expect names.map(name => (name.start, name.end)) == [(0, 9), (11, 17), (22, 29)]
  expect names[0].matches == [:person(:alex_infra), :person(:alex_ux)]
  expect names[1].matches == [:person(:priya)] and names[2].matches.is_empty()
}

test "typing elsewhere leaves an older name alone" {
  draft = Draft(written("@web ok"))
  expect with_finished_names(draft, 6) == draft
}

test "a pick in the middle of a name replaces all of it, but no other word" {
  expect with_mention(Draft(written("@Priya Nair ok")).selecting(4, 4), :person(:priya)).cells
    == written("[priya] ok")
  expect with_mention(Draft(written("@prihello")).selecting(4, 4), :person(:priya)).cells
    == written("[priya] hello")
}
