import ./completion { offers_for }
import ./field_text { text_of }
import ./helpers { mention_of, written }
import ./mention { all_mentions }
import ./quotations { Marks }
import ./typed_names { with_chips, zones_with_chips }
import ./zones { Zone }

// Picks with the caret at the |, and puts a | where the caret is left.
fn picked(text: Str, mention: Mention) -> List<Cell> {
  (before, after) = text.cut('|')
  caret = written(before).size
  draft = with_mention(
    Draft { cells: written("{before}{after else ""}"), start: caret, end: caret },
    mention,
  )
  draft.cells[..draft.end] + written("|") + draft.cells[draft.end..]
}

test "a pick in the middle of a name replaces all of it, but no other word" {
  expect picked("@Pri|ya Nair ok", :person(:priya)) == written("[priya] |ok")
  expect picked("@pri|hello", :person(:priya)) == written("[priya] |hello")
}

test "a pick replaces a misspelling and the name's own brackets, and no other mark" {
  for (text, id, expected) in [
    ("thanks @Priya Nair.|", "priya", "thanks [priya].|"),
    ("@priya,| hi", "priya", "[priya],| hi"),
    (`"ask @priya"|`, "priya", `"ask [priya]"|`),
    ("@pirya|", "priya", "[priya] |"),
    ("@priya (|", "priya", "[priya] (|"),
    ("(@)|", "priya", "([priya])|"),
    ("@alex kim (|", "alex_ux", "[alex_ux] |"),
    ("(@alex kim)|", "alex_ux", "([alex_ux])|"),
    ("(@alex kim (ux))|", "alex_ux", "([alex_ux])|"),
  ] {
    expect picked(text, mention_of(id)) == written(expected)
  }
}

test "any offer for any start of any name keeps what's typed around it" {
  mark = each(".", ",", "?", ")", "\"", "'", "-", "_", ").")
  for name in all_mentions.map(mention => written(mention.label().cut('(').0)) {
    for size in 1..=name.size {
      if not is_in_word(name, size - 1) { continue }
      query = text_of(name[..size]) + mark
      for offer in offers_for(query, []) {
        expect picked("[web] hi (@{query}| ok [ios]", offer.mention)
          == written("[web] hi (") + [Cell.chip(offer.mention)] + written("{mark}| ok [ios]")
      }
    }
  }
}

// Each mention that would be sent, in order, and whether it's in a quotation or code.
fn heard(cells: [Cell]) -> List<(Mention, Zone)> {
  message = with_chips(cells, typed_names(cells))
  var found = List<(Mention, Zone)>()
  for at, zone in zones_of(message) {
    if message[at] is :chip(mention) { found.push((mention, zone)) }
  }

  found
}

table Piece   | spelling: Str {
  word        | "keys"
  digit       | "4"
  space       | " "
  line        | "\n"
  chip        | "[oncall]"
  spaced_chip | " [ios] "
  typed_name  | "@web"
  ellipsis    | "..."
  slash       | "/"
  double_mark | "\""
  single_mark | "'"
  curly_mark  | "“"
  left_angle  | "«"
  right_angle | "»"
  quotation   | ` "a [ux]." `
  backtick    | "`"
  fence       | "```"
  tildes      | "~~~"
  line_mark   | ">"
}

type Pieces = List<Piece> where it.size <= 5

fn spelled(pieces: [Piece]) -> Text { pieces.map(piece => piece.spelling).join("") }

fn with_caret_between(before: Str, after: Str) -> Draft {
  caret = written(before).size
  Draft { cells: written("{before}{after}"), start: caret, end: caret }
}

fn compare_with_typing(before: Str, after: Str) {
  // In code, a link or a longer word, the name in full is no mention.
  in_full = heard(written("{before}@Priya Nair{after}"))
  if not in_full.any(it => it.0 == :person(:priya) and it.1 != :code) { return }
  draft = with_caret_between("{before}@pri", after)
  if query_in(draft, zones_with_chips(draft.cells, typed_names(draft.cells))) is none { return }
  expect (before, after, heard(with_mention(draft, :person(:priya)).cells))
    == (before, after, in_full)
}

test "a pick is heard as the name typed in full is" (before: Pieces, after: Pieces) {
  compare_with_typing(spelled(before), spelled(after))
}

test "so it is between any two marks, whatever follows" {
  set_time_limit(120s)
  after = each("", " ", "...", "s", "/@web", "[ios]")
  for first in Piece.all {
    for second in Piece.all {
      for later in ["", " [oncall] \"a\" 'b' `c`"] {
        compare_with_typing("a {first.spelling}b ", "{second.spelling}{after}{later}")
      }
    }
  }
}

test "and so it is if the closing mark is typed after the pick, and no word straight after that" {
  set_time_limit(120s)
  pause = each("", ".", ",", "...", "…", "—", "*", ")", "-", "🚨", "?!", "/")
  pairs = Marks.all.map(marks => ("{marks.opening[0]}", "{marks.closing[0]}"))
    + [(Text("\"\"\""), Text("\"\"\"")), ("\"say '", "'\""), ("\"the 27\" one, ", "\"")]
  for (open, close) in pairs {
    for later in ["", " the {open}refunds{close} queue", " {open}ask [ux] {close}{pause} ok"] {
      (before, rest) = ("It says {open}ask ", "{close}{pause} [oncall] check{later}")
      draft = with_mention(with_caret_between("{before}@pri", ""), :person(:priya))
      expect (before, rest, heard(draft.cells + written(rest)))
        == (before, rest, heard(written("{before}@Priya Nair{rest}")))
    }
  }
}

fn check_window(before: Str, after: Str) {
  draft = with_caret_between(before, after)
  added = heard(with_extra_mention(draft, :person(:priya)).cells)
  expect added.count(it => it.0 == :person(:priya)) == 1
  expect (before, after, added.filter(it => it.0 != :person(:priya)))
    == (before, after, heard(draft.cells))
}

test "a window leaves every other mention as it was" (before: Pieces, after: Pieces) {
  check_window(spelled(before), spelled(after))
}

test "so it does between any two marks" {
  set_time_limit(120s)
  (start, end) =
    each(("", " [oncall]"), ("a \"b [web].", " [oncall] \"c\""), ("`[web]", "[oncall]`"))
  for first in Piece.all {
    for second in Piece.all { check_window(start + first.spelling, second.spelling + end) }
  }
}
