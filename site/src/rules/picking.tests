import ./completion { offers_for }
import ./field_text { text_of }
import ./helpers { mention_of, written }
import ./mention { all_mentions }

// Picks with the caret at the |, and puts a | where the caret is left.
fn picked(text: Str, mention: Mention) -> List<Cell> {
  (before, after) = text.cut('|')
  caret = written(before).size
  draft = with_mention(
    Draft { cells: written("{before}{after else ""}"), start: caret, end: caret },
    mention,
  )
  draft.cells[..draft.end] + written("|") + draft.cells[draft.end..]
}

test "a pick in the middle of a name replaces all of it, but no other word" {
  expect picked("@Pri|ya Nair ok", :person(:priya)) == written("[priya] |ok")
  expect picked("@pri|hello", :person(:priya)) == written("[priya] |hello")
}

test "a pick replaces a misspelling and the name's own brackets, and no other mark" {
  for (text, id, expected) in [
    ("thanks @Priya Nair.|", "priya", "thanks [priya].|"),
    ("@priya,| hi", "priya", "[priya],| hi"),
    (`"ask @priya"|`, "priya", `"ask [priya]"|`),
    ("@pirya|", "priya", "[priya] |"),
    ("@priya (|", "priya", "[priya] (|"),
    ("(@)|", "priya", "([priya])|"),
    ("@alex kim (|", "alex_ux", "[alex_ux] |"),
    ("(@alex kim)|", "alex_ux", "([alex_ux])|"),
    ("(@alex kim (ux))|", "alex_ux", "([alex_ux])|"),
  ] {
    expect picked(text, mention_of(id)) == written(expected)
  }
}

test "any offer for any start of any name keeps what's typed around it" {
  mark = each(".", ",", "?", ")", "\"", "'", "-", "_", ").")
  for name in all_mentions.map(mention => written(mention.label().cut('(').0)) {
    for size in 1..=name.size {
      if not is_in_word(name, size - 1) { continue }
      query = text_of(name[..size]) + mark
      for offer in offers_for(query, []) {
        expect picked("[web] hi (@{query}| ok [ios]", offer.mention)
          == written("[web] hi (") + [Cell.chip(offer.mention)] + written("{mark}| ok [ios]")
      }
    }
  }
}
