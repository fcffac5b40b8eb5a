// Messages that are put together from blocks of code, so that it's known which chips are code.
import ../directory/people { Person }
import ./helpers { written }
import ./mention { Mention }
import ./zones { mentions_in }

// A # stands for the lines of code.
table Block      | spelling: Str         | fence: Str {
  backticks      | "```\n#\n```"         | "```"
  long_backticks | " ````js\n#\n `````"  | "````"
  closed_in_line | "```\n#```"           | "```"
  long_in_line   | "````js\n# ````` "    | "````"
  tildes         | "~~~\n#\n~~~"         | "~~~"
  named_tildes   | "~~~sh ~~~\n#\n~~~~ " | "~~~"
  long_tildes    | "  ~~~~\n#\n  ~~~~"   | "~~~~"
}

// `closes` is the fence that a line would close, so it needs another around it.
table Line         | spelling: Str | closes: Str {
  chip             | "page [web]"  | ""
  blank            | ""            | ""
  marks            | "> \"a ` b"   | ""
  backticks        | "```"         | "```"
  backticks_first  | "```js"       | ""
  backticks_last   | "type ```"    | "```"
  backticks_within | "a ``` b"     | ""
  tildes           | "~~~"         | "~~~"
  tildes_first     | "~~~~~ a"     | ""
  tildes_last      | "a ~~~~~"     | ""
}

type Lines = List<Line> where it.size <= 4
type Blocks = List<(Block, Lines)> where it.size <= 4

// Each block ends with a chip, and is followed by a different person's.
fn spelled(blocks: [(Block, Lines)]) -> Text {
  var text = ""
  for at, (block, lines) in blocks {
    code = lines.filter(line => line.closes != block.fence).map(line => "{line.spelling}\n")
    text.add(block.spelling.replace("#", code.join("") + "[oncall]"))
    text.add("\n[{Person.all[at].name}] look\n")
  }

  text
}

fn check(preface: Str, blocks: [(Block, Lines)]) {
  text = "{preface}{spelled(blocks)}"
  meant = Person.all[..blocks.size].map(person => Mention.person(person))
  expect (text, mentions_in(written(text)).spoken) == (text, meant)
}

test "of any blocks of code, just the chips between them are spoken" (blocks: Blocks) {
  check("", blocks)
}

test "one kind of fence is only code in a block of the other, even after backticks in a sentence" {
  block = each((Block.tildes, Line.backticks), (:backticks, :tildes), (:tildes, :chip))
  blocks: Blocks = List.filled(each(1, 2), (block.0, [block.1]))
  check("run ``` x\n[web]\n```\n", blocks)
  check("Put ``` around it:\n```\n{each("", "~~~\n")}[web]\n```\n", blocks)
}

test "a block of tildes that's left open silences nothing before it" {
  preface = each("", "run ``` x\n[web]\n```\n", "Put ``` around it:\n```\n[web]\n```\n")
  expect mentions_in(written("{preface}~~ [ios]\n~~~\n[web]")).spoken == [:group(:ios)]
}

test "backticks that end a line do as a line of them does, after a fence in mid-sentence too" {
  closing = each("\n```\n", "```\n", " ``` \n")
  opening = each("run ``` x\n", "Put ``` around it:\n```\n", "Put (```) around\n[ux] ```\n")
  check("{opening}[web]{closing}", List.filled(each(0, 1, 2), (Block.closed_in_line, [])))
}

test "backticks that hug a line of code close its block, though a later fence is left over" {
  rest = each(", wrap it in ``` next time", "\n```sh\npage [oncall]", "\n```\npage [oncall]")
  expect mentions_in(written("see ```js\n[web]()```\n[priya]{rest}")).spoken == [:person(:priya)]
}

test "stray backticks in a sentence change nothing, before or after any blocks" (
  before: Blocks,
  after: Blocks,
  is_long: Bool,
) {
  sentence = "wrap it in {if is_long { "````" } else { "```" }} next time, [ux]\n"

  // Later fences are counted, so one inside a later block of them can be taken for the closing one.
  later = after.filter(
    ((block, lines)) => not block.fence.has('`')
      or not lines.any(line => line.spelling.contains("```"))
  )
  (first, second) = (spelled(before), spelled(later))
  text = first + sentence + second
  expect (text, mentions_in(written(text)).spoken)
    == (text, mentions_in(written(first + "[ux]\n" + second)).spoken)
}

test "a mention between stray backticks and a later block is spoken" {
  closing = each("\n```\n", "```\n", " ``` \n")
  opening = each("\n[ux] ```\n", " [ux] ```js\n", " [ux]\n```js\n")
  expect mentions_in(written("Put ``` around{opening}[web]{closing}")).spoken == [:group(:ux)]
}
