import ./completion { offers_for }
import ./field_text { text_of }
import ./helpers { mention_of, written }
import ./mention { all_mentions }
import ./marks { Marks }
import ./typed_names { typed_names, with_chips }
import ./zones { mentions_in, zones_of }

// Picks with the caret at the |, and puts a | where the caret is left.
fn picked(text: Str, mention: Mention) -> List<Cell> {
  (before, after) = text.cut('|')
  caret = written(before).size
  draft = with_offer_picked(
    Draft { cells: written("{before}{after else ""}"), start: caret, end: caret },
    mention,
  )
  draft.cells[..draft.end] + written("|") + draft.cells[draft.end..]
}

test "a pick in the middle of a name replaces all of it, but no other word" {
  expect picked("@Pri|ya Nair ok", :person(:priya)) == written("[priya] |ok")
  expect picked("@pri|hello", :person(:priya)) == written("[priya] |hello")
}

test "a pick replaces a misspelling and the name's own brackets, and no other mark" {
  for (text, id, expected) in [
    ("thanks @Priya Nair.|", "priya", "thanks [priya].|"),
    ("@priya,| hi", "priya", "[priya],| hi"),
    (`"ask @priya"|`, "priya", `"ask [priya]"|`),
    ("@pirya|", "priya", "[priya] |"),
    ("@priya (|", "priya", "[priya] (|"),
    ("(@)|", "priya", "([priya])|"),
    ("@alex kim (|", "alex_ux", "[alex_ux] |"),
    ("(@alex kim)|", "alex_ux", "([alex_ux])|"),
    ("(@alex kim (ux))|", "alex_ux", "([alex_ux])|"),
  ] {
    expect picked(text, mention_of(id)) == written(expected)
  }
}

test "any offer for any start of any name keeps what's typed around it" {
  mark = each(".", ",", "?", ")", "\"", "'", "-", "_", ").")
  for name in all_mentions.map(mention => written(mention.label().cut('(').0)) {
    for size in 1..=name.size {
      if not is_in_word(name, size - 1) { continue }
      query = text_of(name[..size]) + mark
      for offer in offers_for(query, []) {
        expect picked("[web] hi (@{query}| ok [ios]", offer.mention)
          == written("[web] hi (") + [Cell.chip(offer.mention)] + written("{mark}| ok [ios]")
      }
    }
  }
}

// Each mention that would be sent, in order, and whether it's in a quotation or code.
fn heard(cells: [Cell]) -> List<(Mention, Zone)> {
  message = with_chips(cells, typed_names(cells))
  var found = List<(Mention, Zone)>()
  for at, zone in zones_of(message) {
    if message[at] is :chip(mention) { found.push((mention, zone)) }
  }

  found
}

table Piece   | spelling: Str {
  word        | "keys"
  digit       | "4"
  space       | " "
  line        | "\n"
  chip        | "[oncall]"
  spaced_chip | " [ios] "
  typed_name  | "@web"
  ellipsis    | "..."
  slash       | "/"
  double_mark | "\""
  single_mark | "'"
  curly_mark  | "“"
  left_angle  | "«"
  right_angle | "»"
  quotation   | ` "a [ux]." `
  backtick    | "`"
  fence       | "```"
  tildes      | "~~~"
  line_mark   | ">"
}

type Pieces = List<Piece> where it.size <= 5

fn spelled(pieces: [Piece]) -> Text { pieces.map(piece => piece.spelling).join("") }

fn with_caret_between(before: Str, after: Str) -> Draft {
  caret = written(before).size
  Draft { cells: written("{before}{after}"), start: caret, end: caret }
}

fn compare_with_typing(before: Str, after: Str) {
  // In code, a link or a longer word, the name in full is no mention.
  in_full = heard(written("{before}@Priya Nair{after}"))
  if not in_full.any(it => it.0 == :person(:priya) and it.1 != :code) { return }
  draft = with_caret_between("{before}@pri", after)
  if query_in(draft, Outgoing(draft.cells).draft_zones()) is none { return }
  expect (before, after, heard(with_offer_picked(draft, :person(:priya)).cells))
    == (before, after, in_full)
}

test "a pick is heard as the name typed in full is" (before: Pieces, after: Pieces) {
  compare_with_typing(spelled(before), spelled(after))
}

test "a pick between any two marks is heard as the name typed in full is, whatever follows" {
  set_time_limit(120s)
  after = each("", " ", "...", "s", "/@web", "[ios]")
  for first in Piece.all {
    for second in Piece.all {
      for later in ["", " [oncall] \"a\" 'b' `c`"] {
        compare_with_typing("a {first.spelling}b ", "{second.spelling}{after}{later}")
      }
    }
  }
}

test "a pick is heard as the typed name is when a closing mark and a pause are typed after it" {
  set_time_limit(120s)
  pause = each("", ".", ",", "...", "…", "—", "*", ")", "-", "🚨", "?!", "/")
  pairs = Marks.all.map(marks => ("{marks.opening[0]}", "{marks.closing[0]}"))
    + [(Text("\"\"\""), Text("\"\"\"")), ("\"say '", "'\""), ("\"the 27\" one, ", "\"")]
  for (open, close) in pairs {
    for later in ["", " the {open}refunds{close} queue", " {open}ask [ux] {close}{pause} ok"] {
      (before, rest) = ("It says {open}ask ", "{close}{pause} [oncall] check{later}")
      draft = with_offer_picked(with_caret_between("{before}@pri", ""), :person(:priya))
      expect (before, rest, heard(draft.cells + written(rest)))
        == (before, rest, heard(written("{before}@Priya Nair{rest}")))
    }
  }
}

test "a mark after a pick still opens a quotation if it has a closing mark of its own" {
  (before, after) = each(("", ""), (`"she told `, ` twice"`), (`"room 4" `, ""), (`a " b `, ""))
  inner = each("...page [oncall]", "(see) [oncall]", "page [oncall]", "@x [oncall]")
  zone: Zone = if after.is_empty() { :plain } else { :quote }
  expect heard(written("{before}[priya] \"{inner}\"{after} [web]"))
    == [(:person(:priya), zone), (:group(:oncall), :quote), (:group(:web), :plain)]
}

test "a mark after a pick opens a quotation before a word, or if a later closing mark is spare" {
  rest = each(`and [ios] "this"`, `... [ios] this" now`)
  expect heard(written("\"ask [web] \"{rest}")) == [(:group(:web), :quote), (:group(:ios), :quote)]
}

test "each offer's prospect is what picking it gives" (before: Pieces, after: Pieces) {
  (typed, rest) =
    each(("@", ""), ("@al", "ex kim"), ("@alex kim (", ""), ("@web", ""), ("@sam.", ""))
  draft = with_caret_between(spelled(before) + typed, rest + spelled(after))
  query = query_in(draft, Outgoing(draft.cells).draft_zones()) else return
  offered = offers_for(query.text, []).map(offer => offer.mention)
  for mention, prospect in prospects_of(draft, Outgoing(draft.cells).draft_zones(), offered) {
    cells = with_offer_picked(draft, mention).cells
    expect prospect.mentions == mentions_in(with_chips(cells, typed_names(cells)))
    expect (if prospect.is_quoted {
      prospect.mentions.quoted
    } else {
      prospect.mentions.spoken
    }).has(mention)
  }
}

// Clicks Priya's window with the caret at the |.
fn clicked(text: Str) -> List<Cell>? {
  (before, after) = text.cut('|')
  with_window_clicked(with_caret_between(before, after else ""), :person(:priya))?.cells
}

test "a window's chip stands clear of a closing mark, and hugs an opening one" {
  for (text, expected) in [
    (`"again."|`, `"again." [priya] `),
    (`"ask [ux] "|`, `"ask [ux] " [priya] `),
    (`a 27"|`, `a 27" [priya] `),
    ("`code`|", "`code` [priya] "),
    (`say "|`, `say "[priya] `),
    ("(|", "([priya] "),
    ("hi,|", "hi,[priya] "),
    ("[ux]|/@web", "[ux][priya] /[web]"),
    ("a|``` [web]", "a [priya]``` [web]"),
  ] {
    expect clicked(text) == written(expected)
  }
}

test "a window is declined where any chip would change another mention" {
  expect clicked(each("|> [web]", "|~~~\n[web]", "`|``\n[web]", "bob|@web", "@web|-team")) is none
}

test "a window is never declined between words and quotations, and its chip is spoken there" {
  parts = ["ok", "[web]", `"a [web]."`, "'a [web] '", "»a [web]«", "« [web] »", "`[web]`", `27"`]
  gap = each(" |", "| ", " | ", "\n|", "|\n")
  for first in parts {
    for second in parts {
      text = "{first}{gap}{second} [oncall] \"a\" 'b'"
      is_spoken = clicked(text).map(cells => heard(cells).has((:person(:priya), :plain)))
      expect (text, is_spoken) == (text, true)
    }
  }
}

fn check_window(before: Str, after: Str) {
  draft = with_caret_between(before, after)
  added = heard((with_window_clicked(draft, :person(:priya)) else return).cells)
  expect added.count(it => it.0 == :person(:priya)) == 1
  expect (before, after, added.filter(it => it.0 != :person(:priya)))
    == (before, after, heard(draft.cells))
}

test "a window leaves every other mention as it was" (before: Pieces, after: Pieces) {
  check_window(spelled(before), spelled(after))
}

test "a window's chip between any two marks leaves every other mention as it was" {
  set_time_limit(120s)
  (start, end) =
    each(("", " [oncall]"), ("a \"b [web].", " [oncall] \"c\""), ("`[web]", "[oncall]`"))
  for first in Piece.all {
    for second in Piece.all { check_window(start + first.spelling, second.spelling + end) }
  }
}
