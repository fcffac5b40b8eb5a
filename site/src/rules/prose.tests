// Messages that are put together from phrases, so that it's known which chips the writer means.
import ../directory/people { Person }
import ./helpers { written }
import ./marks { Marks }
import ./zones { mentions_in }

// Plain prose, with marks that only look like quotation marks. A # stands for a chip.
table Phrase  | spelling: Str {
  name        | "#"
  question    | "can # look?"
  contraction | "it's for #, isn’t it"
  possessive  | "#'s turn"
  of_code     | "the `cart`'s owner is #"
  of_symbols  | "C++'s build is with #"
  verbed      | "we `grep`'d it for #"
  inches      | `the 27" screen is with #`
  curly_inch  | "# has a 24” one"
  plural      | "the teams' plans are with #"
  clipped     | "back 'til Friday, ask #"
  decade      | "in the '90s # left."
  comparison  | "2 > 1 says #"
}

table Wrapping  | opening: Str       | closing: Str {
  bare          | ""                 | ""
  brackets      | "("                | ")"
  straight      | `"`                | `"`
  single        | "'"                | "'"
  curly         | "“"                | "”"
  curly_single  | "‘"                | "’"
  mixed         | "“"                | `"`
  unspaced      | `said"`            | `"`
  german        | "„"                | "“"
  angled        | "«"                | "»"
  french        | "« "               | " »"
  inward        | "»"                | "«"
  corner        | "「"               | "」"
  small_corner  | "｢"                | "｣"
  wide          | "\u{ff02}"         | "\u{ff02}"
  primes        | "\u{301d}"         | "\u{301f}"
  korean        | "'"                | " 확인'이라고"
  chinese       | "他说‘"            | "’好"
  triple        | "\"\"\"\n"         | "\n\"\"\""
  triple_single | "'''\n"            | "\n'''"
  span          | "`"                | "`"
  wide_span     | "`` ` "            | " ``"
  after_stray   | "`\n\n` "          | " `"
  quoted_line   | "\n> \"` "         | "\n"
  fence         | "\n```\n“ ``` b\n" | "\n```\n"
}

table Joint | spelling: Str {
  space     | " "
  comma     | ", "
  line      | "\n"
  paragraph | ".\n\n"
}

type Parts = List<(Wrapping, Phrase, Joint)> where it.size <= 8

// Each part mentions a different person. A chip that `is_picked` has a space after it. A preface
// mentions @oncall.
fn check(parts: [(Wrapping, Phrase, Joint)], is_picked: Bool, preface: Str = "") {
  var text = Text(preface), meant = List<Text>()
  if not preface.is_empty() { meant.push("oncall") }
  for at, (wrapping, phrase, joint) in parts {
    person = Person.all[at]
    chip = if is_picked { "[{person.name}] " } else { "[{person.name}]" }
    var words = phrase.spelling.replace("#", chip).replace("  ", " ")

    // Code doesn't nest.
    if wrapping is :span | :after_stray { words = words.replace("`", "*") }
    text.add("{wrapping.opening}{words}{wrapping.closing}{joint.spelling}")
    if wrapping is :bare | :brackets { meant.push(person.label()) }
  }

  spoken = mentions_in(written(text)).spoken.map(mention => mention.label())
  expect (text, spoken) == (text, meant)
}

test "of any phrases, just those outside quotations and code are spoken" (
  parts: Parts,
  is_picked: Bool,
) {
  check(parts, is_picked)
}

test "any phrase is silent in each of two wrappings, and spoken between them" {
  set_time_limit(120s)
  is_picked = each(false, true)
  for first in Wrapping.all {
    for second in Wrapping.all {
      for phrase in Phrase.all {
        check(
          [(first, phrase, :comma), (:bare, phrase, :space), (second, phrase, :space)],
          is_picked,
        )
      }
    }
  }
}

// Each mark that can open something, and would be unclosed if it stood alone in a sentence.
const strays: List<Text> = Set.of(Marks.all.flat_map(marks => marks.opening))
    .keys()
    .map(mark => "{mark}")
  + ["`", "``", "```", "````"]

test "a stray mark in a sentence changes nothing, whatever is quoted or code around it" {
  set_time_limit(120s)
  (stray, is_picked) = (strays[each(0..strays.size)], each(false, true))
  for wrapping in Wrapping.all {
    // These have a like run with a space on each side, so they can be read as closing it.
    if stray is "`" | "``" and wrapping is :wide_span | :after_stray { continue }
    if stray == "```" and wrapping == :fence { continue }
    for phrase in [Phrase.name, :question, :contraction] {
      for joint in Joint.all {
        part = (wrapping, phrase, joint)
        check([part], is_picked, preface: "oops {stray} stray. [oncall] look{joint.spelling}")
      }
    }
  }
}
