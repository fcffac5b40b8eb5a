import ./helpers { written }

// Has the field replace the characters from one offset to another, as a browser does.
fn edited(cells: [Cell], from: Size, to: Size, typed: Str) -> List<Cell> {
  field = letters(text_of(cells))
  text = text_of(field[..from]) + typed + text_of(field[to..])
  Draft(cells).after(edit_between(cells, text, from, from + typed.char_count())).cells
}

test "deleting any character of a chip deletes the chip" {
  at = each(1..6)
  expect edited(written("a[ux]b"), at, at + 1, "") == written("ab")
}

test "typing inside a chip types after it" {
  expect edited(written("a[ux]b"), 3, 3, "🎉") == written("a[ux]🎉b")
}

test "deleting one of two namesakes leaves the other" {
  cells = written("[alex_ux][alex_infra]")
  expect edited(cells, 15, 16, "") == written("[alex_infra]")
  expect edited(cells, 16, 17, "") == written("[alex_ux]")
}

test "pasting one namesake over the other swaps them" {
  pasted = written("[alex_infra]")
  expect edited(written("[alex_ux]"), 0, 16, text_of(pasted)) == pasted
}

test "an edit of the text is the same edit of the cells" (
  before: List<Cell>,
  removed: List<Cell>,
  inserted: List<Cell>,
  after: List<Cell>,
) {
  cells = before + removed + after
  (from, to) = (offset_of(cells, before.size), offset_of(cells, before.size + removed.size))
  expect edited(cells, from, to, text_of(inserted)) == before + inserted + after
}

test "an arrow steps over a chip, and a click goes to its nearer edge" {
  draft = Draft(written("a[design]b"))
  expect draft.selecting(1, 1).selecting(2, 2).start == 2
  expect draft.selecting(10, 10).selecting(9, 9).start == 1
  expect draft.selecting(2, 2).start == 1 and draft.selecting(8, 8).start == 2
}

test "Shift and an arrow take in a whole chip, and let it go again" {
  grown = Draft(written("a[design]b")).selecting(0, 1).selecting(0, 2)
  expect (grown.start, grown.end) == (0, 2)
  expect grown.selecting(0, 9).end == 1
}

test "a step by a word stops before a chip if it has only reached the padding" {
  draft = Draft(written("ab [design] cd"))
  expect draft.selecting(4, 4, stepped_from: 0).start == 3
  expect draft.selecting(5, 5, stepped_from: 0).start == 4
  expect draft.selecting(11, 11, stepped_from: 7).start == 4
  expect draft.selecting(10, 10, stepped_from: 7).start == 3
}
