// What happens to a draft when an offer, a window or a row of the directory is picked. A chip or a
// space beside a mark can change what the mark does, so each way of putting one in is read back.
import ./completion { fit_of, query_in }
import ./draft { Draft, Span, Spacing, has_chip_for }
import ./marks { is_quotation_mark }
import ./mention { Mention }
import ./message { Cell, cell_at, has_gap_before, is_in_word, last_in_word }
import ./outgoing { Outgoing, Placed }
import ./typed_names { name_at }
import ./zones { Mentions, Zone }

// A window or a row of the directory only adds. Returns none if no chip at the caret would.
pub fn with_window_clicked(draft: Draft, mention: Mention) -> Draft? {
  claim if result is some(next) {
    only_adds(Outgoing(draft.cells).chips(), Outgoing(next.cells).chips(), mention)
  }

  // It answers no query, so it mustn't replace or split a name that counts for someone else. Those
  // become chips first.
  outgoing = Outgoing(draft.cells)
  var settled = draft
  for name in reverse outgoing.names {
    if name.mention() is some(other) and other != mention {
      settled = settled.with_chip(other, name.span())
    }
  }

  (before, zones) = (outgoing.chips(), Outgoing(settled.cells).draft_zones())
  span = replaced_span(settled, zones, mention)
  is_apart = is_in_word(settled.cells, span.start - 1)
    or follows_closing_mark(settled.cells, zones, span.start)
  for space_after in [true, false] {
    for space_before in [is_apart, not is_apart] {
      next = settled.with_chip(mention, span, Spacing { before: space_before, after: space_after })
      if adds_just(before, Outgoing(next.cells).chips(), mention) { return next }
    }
  }

  none
}

// A chip that hugged such a mark would turn it into an opening one, for whatever is typed later.
fn follows_closing_mark(cells: [Cell], zones: [Zone], at: Size) -> Bool {
  previous = cell_at(cells, at - 1)
  if not is_quotation_mark(previous) and not previous.is_letter('`') { return false }
  ends_silence = zones[at - 1] != :plain and (at == zones.size or zones[at] == :plain)
  ends_silence or not has_gap_before(cells, at - 1)
}

// There's one more of the mention, or its typed name has become its chip. All else is as it was.
spec fn only_adds(before: [Placed], after: [Placed], mention: Mention) -> Bool {
  after == before or any at in 0..after.size {
    after[at].mention == mention and after[..at] + after[at + 1..] == before
  }
}

fn adds_just(before: [Placed], after: [Placed], mention: Mention) -> Bool {
  if after.size != before.size + 1 { return after == before }
  var at = 0
  while at < before.size and after[at] == before[at] { at += 1 }
  after[at].mention == mention and after[..at] + after[at + 1..] == before
}

// An offer replaces the name at the caret. Its chip gets a space after it, if that changes nothing.
pub fn with_offer_picked(draft: Draft, mention: Mention) -> Draft {
  spec replaced = replaced_span(draft, Outgoing(draft.cells).draft_zones(), mention)

  // Every mention counts as it would with just the chip in the name's place.
  claim Outgoing(result.cells).chips() == Outgoing(draft.with_chip(mention, replaced).cells).chips()
  claim has_chip_for(result.cells, draft.cells, replaced, mention)

  span = replaced_span(draft, Outgoing(draft.cells).draft_zones(), mention)
  spaced = draft.with_chip(mention, span, Spacing { after: true })
  bare = draft.with_chip(mention, span)
  if Outgoing(spaced.cells).chips() == Outgoing(bare.cells).chips() { spaced } else { bare }
}

// The mentions that a message would have once an offer is picked, and whether its own is silent.
pub data Prospect { mentions: Mentions, is_quoted: Bool }

// Whom a chip stands for makes no difference to the marks around it, so the draft is read once for
// each stretch that an offer would replace, and not once for each offer.
pub fn prospects_of(draft: Draft, zones: [Zone], offered: [Mention]) -> Map<Mention, Prospect> {
  var readings = Map<Span, (List<Placed>, Size)>(), prospects = Map<Mention, Prospect>()
  for mention in offered {
    span = replaced_span(draft, zones, mention)
    if not readings.has(span) {
      cells = draft.with_chip(mention, span).cells
      outgoing = Outgoing(cells)
      place = cells[..span.start].count(cell => cell is :chip(_))
        + outgoing.names.count(name => name.start < span.start and name.mention() is not none)
      readings[span] = (outgoing.chips(), place)
    }

    (placed, own) = readings[span]
    var mentions = Mentions {}
    for at, chip in placed {
      mentions.add(if at == own { mention } else { chip.mention }, chip.zone)
    }

    prospects[mention] = Prospect { mentions, is_quoted: placed[own].zone != :plain }
  }

  prospects
}

// The at sign and the name that the chip is to replace. If there's none, it's empty, at the caret.
fn replaced_span(draft: Draft, zones: [Zone], mention: Mention) -> Span {
  claim result.start <= result.end <= draft.cells.size and result.start <= draft.end
  claim result == Span { start: draft.end, end: draft.end }
    or (draft.cells[result.start].is_letter('@') and not is_in_word(draft.cells, result.start - 1))

  // Up to the caret, it takes no chip, no line break, and no last mark that isn't a bracket.
  claim every at in result.start + 1..draft.end {
    draft.cells[at] is not :chip(_) | :letter('\n' | '@')
  }

  claim if result.start < result.end <= draft.end {
    is_in_word(draft.cells[..draft.end], result.end - 1)
      or draft.cells[result.end - 1] is :letter('@' | '(' | ')')
  }

  // Past the caret, it takes only the rest of this mention's own name.
  claim if result.end > draft.end {
    name_at(draft.cells, result.start) is some(name)
      and name.end == result.end
      and name.matches.has(mention)
  }

  at_caret = Span { start: draft.end, end: draft.end }
  query = query_in(draft, zones) else return at_caret
  if fit_of(query.text, mention) is none { return at_caret }
  if name_at(draft.cells, query.start) is some(name)
      and name.end > draft.end
      and name.matches.has(mention) {
    return name.span()
  }

  size = name_size(draft.cells[query.start..draft.end], mention)
  Span { start: query.start, end: query.start + size }
}

// How much of `typed`, which begins with an at sign, spells the name. That's up to its last letter,
// and then a bracket of the name's own, as in "@Alex Kim (" or "@Alex Kim (UX)".
fn name_size(typed: [Cell], mention: Mention) -> Size {
  size = 1 + (last_in_word(typed) else 0)
  (next, second) = (cell_at(typed, size), cell_at(typed, size + 1))
  if typed[..size].has(:letter('(')) {
    return if next.is_letter(')') { size + 1 } else { size }
  }

  if next.is_letter(' ') and second.is_letter('(') and mention.label().has('(') {
    size + 2
  } else {
    size
  }
}
