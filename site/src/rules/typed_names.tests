import ./helpers { written }

fn pasted(text: Str) -> List<Cell> { with_finished_names(Draft(written(text)), 0).cells }

test "a whole name with one owner becomes a chip once it's finished" {
  expect pasted("@ines carvalho, @Web. @alex kim (ux)!") == written("[ines], [web]. [alex_ux]!")
}

test "nothing is guessed" {
  text = each("@Alex Kim ", "@priya ", "@web", "@web-", "@web.dev ", "@webs ", "a@web ", "`@web `")
  expect pasted(text) == written(text)
}

test "a name that's left as text knows whom it could mean" {
  names = typed_names(written("@Alex Kim, @priya and @nobody @ noon"))
  expect names.map(name => (name.start, name.end)) == [(0, 9), (11, 17), (22, 29)]
  expect names[0].matches == [:person(:alex_infra), :person(:alex_ux)]
  expect names[1].matches == [:person(:priya)] and names[2].matches.is_empty()
}

test "typing elsewhere leaves an older name alone" {
  draft = Draft(written("@web ok"))
  expect with_finished_names(draft, 6) == draft
}

test "a pick in the middle of a name replaces all of it, but no other word" {
  expect with_mention(Draft(written("@Priya Nair ok")).selecting(4, 4), :person(:priya)).cells
    == written("[priya] ok")
  expect with_mention(Draft(written("@prihello")).selecting(4, 4), :person(:priya)).cells
    == written("[priya] hello")
}
