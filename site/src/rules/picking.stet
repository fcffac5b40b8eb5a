// What happens to a draft when an offer, a window or a row of the directory is picked.
import ./completion { fit_of, query_in }
import ./draft { Draft }
import ./mention { Mention }
import ./message { Cell, cell_at, is_in_word, last_in_word }
import ./typed_names { name_at, typed_names, with_name_as }
import ./zones { zones_of }

// A window or a row of the directory answers no query, so it mustn't replace or split a name that
// counts for someone else. Those become chips first.
pub fn with_extra_mention(draft: Draft, mention: Mention) -> Draft {
  var settled = draft
  for name in reverse typed_names(draft.cells) {
    if name.mention() is some(other) and other != mention {
      settled = with_name_as(settled, name, other)
    }
  }

  with_mention(settled, mention)
}

// Puts a chip at the caret. If the caret is in that mention's name, or only punctuation has been
// typed since, the chip takes the name's place.
pub fn with_mention(draft: Draft, mention: Mention) -> Draft {
  // All that's before and after the name stays, and only spaces are added beside the chip.
  spec span = replaced_span(draft, mention)
  spec rest = result.cells.size - (draft.cells.size - span.1)
  spec chip_at = if is_in_word(draft.cells, span.0 - 1) { span.0 + 1 } else { span.0 }
  claim chip_at < rest and result.cells[..span.0] == draft.cells[..span.0]
  claim result.cells[rest..] == draft.cells[span.1..]
  claim every at in span.0..rest {
    result.cells[at] == if at == chip_at { Cell.chip(mention) } else { Cell.letter(' ') }
  }

  (start, end) = replaced_span(draft, mention)
  if end >= draft.end { return Draft { ..draft, end }.with_chip(mention, start) }
  caret = start + 1 + draft.end - end
  Draft {
    cells: draft.cells[..start] + [Cell.chip(mention)] + draft.cells[end..],
    start: caret,
    end: caret,
  }
}

// The at sign and the name that the chip is to replace. If there's none, it's empty, at the caret.
pub fn replaced_span(draft: Draft, mention: Mention) -> (Size, Size) {
  claim result.0 <= result.1 <= draft.cells.size and result.0 <= draft.end
  claim result == (draft.end, draft.end)
    or (draft.cells[result.0].is_letter('@') and not is_in_word(draft.cells, result.0 - 1))

  // Up to the caret, it takes no chip, no line break, and no last mark that isn't a bracket.
  claim every at in result.0 + 1..draft.end {
    draft.cells[at] is not :chip(_) | :letter('\n' | '@')
  }

  claim if result.0 < result.1 <= draft.end {
    is_in_word(draft.cells, result.1 - 1) or draft.cells[result.1 - 1] is :letter('@' | '(' | ')')
  }

  // Past the caret, it takes only the rest of this mention's own name.
  claim if result.1 > draft.end {
    name_at(draft.cells, result.0) is some(name)
      and name.end == result.1
      and name.matches.has(mention)
  }

  at_caret = (draft.end, draft.end)
  query = query_in(draft, zones_of(draft.cells)) else return at_caret
  if fit_of(query.text, mention) is none { return at_caret }
  if name_at(draft.cells, query.start) is some(name)
      and name.end > draft.end
      and name.matches.has(mention) {
    return (query.start, name.end)
  }

  (query.start, query.start + name_size(draft.cells[query.start..draft.end], mention))
}

// How much of `typed`, which begins with an at sign, spells the name. That's up to its last letter,
// and then a bracket of the name's own, as in "@Alex Kim (" or "@Alex Kim (UX)".
fn name_size(typed: [Cell], mention: Mention) -> Size {
  size = 1 + (last_in_word(typed) else 0)
  (next, second) = (cell_at(typed, size), cell_at(typed, size + 1))
  if typed[..size].has(:letter('(')) {
    return if next.is_letter(')') { size + 1 } else { size }
  }

  if next.is_letter(' ') and second.is_letter('(') and mention.label().has('(') {
    size + 2
  } else {
    size
  }
}
