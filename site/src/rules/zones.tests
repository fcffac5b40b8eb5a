import ./helpers { written }

fn spoken(text: Str) -> Text {
  mentions_in(written(text)).spoken.map(mention => mention.label()).join(" ")
}

test "a mention is listed once, and a quoted copy doesn't silence a spoken one" {
  expect spoken("") == ""
  expect spoken("[web] [ios] [web]") == "web ios"
  expect spoken("`[web]` [web]") == "web"
}

test "code silences what's in it" {
  expect spoken("`[web]` [ios] ``a ` [ux]``") == "ios"
  expect spoken("```\n[web]\n```\n[ios]") == "ios"
  expect spoken("````\n```\n[web]\n```\n````\n[ios]") == "ios"
}

test "an open fence runs to the end, but a lone backtick or quotation mark does nothing" {
  expect spoken("[ios] ```\n[web]") == "ios"
  expect spoken("a ` [web]") == "web"
  expect spoken(`a "[web]`) == "web"
}

test "a stray backtick neither exposes later code nor silences what's between" {
  stray = each("a ` b\n\n", "a `b\n \n", "it`s down\n", "it`s down, ")
  expect spoken("{stray}[ios] run `page [priya]{each("", " ")}` [web]") == "ios web"
}

test "code can run over a line break, but not into another paragraph" {
  expect spoken("`a\n[priya]` [ios] `b`") == "ios"
  expect spoken("a ` b\n\n[ios] ` [priya] `") == "ios"
  expect spoken("a ` b\n\n[ios]\n\nc ` d") == "ios"
}

test "backticks in a fenced line don't close the fence" {
  line = each("use ``` for code", "a```b", "```js", "a ``` b ``` c")
  expect spoken("```\n{line}\n[priya]\n  ``` \n[ios]") == "ios"
  expect spoken("```\nuse ``` for code\n[priya]") == ""
}

test "a line of code that ends in a fence needs a longer one around it" {
  line = each("type ```", "> ```")
  expect spoken("````\n{line}\n[priya]\n  ```` \n[ios]") == "ios"
  expect spoken("```\n{line}\n[priya]\n  ``` \n[ios]") == "Priya Nair"
}

test "a fence also closes on its first line, at a line's end, or failing those at its start" {
  expect spoken(each("```[web]``` [ios]", "```\n[web]```\n[ios]", "```\n[web]\n``` [ios]")) == "ios"
}

test "a fence in a quoted line ends with that line" {
  expect spoken("> use ``` for code\n[ios]\n```\n[priya]\n```") == "ios"
}

test "a line that begins with > is a quotation" {
  expect spoken("> [web]\n[ios]\n  >[ux]") == "ios"
  expect spoken("2 > 1 [web]") == "web"
}

// README.md's rule, on the text before a line's first >.
fn quotes_its_line(before: Str) -> Bool {
  marker = before.trim()
  if marker.is_empty() { return true }
  number = marker.strip_suffix(".") else marker.strip_suffix(")") else ""
  not before.ends_with(marker)
    and (marker is "-" | "*" | "+" or number.parse_digits(10) is not none)
}

test "a > quotes its line just when it has only spaces and one list marker before it" {
  set_time_limit(120s)
  pieces = ["", " ", "\t", "-", "*", "+", "1", "90", ".", ")", "a", "- "]
  (above, first) = (each("", "1\n", "-\n"), pieces[each(0..pieces.size)])
  for second in pieces {
    for third in pieces {
      for last in ["", " ", "  "] {
        before = "{first}{second}{third}{last}"
        expected = if quotes_its_line(before) { "ios" } else { "web ios" }
        expect (before, spoken("{above}{before}> [web]\n[ios]")) == (before, expected)
      }
    }
  }
}

test "an indented line, and one that runs on from a quoted line, are spoken" {
  expect spoken("a\n\n    [web]\n{each(">", "- >")} b\n  [ios]") == "web ios"
}

test "quotation marks of any kind silence what's between them" {
  text = each(
    `"a [web]"`,
    "'a [web]'",
    "“a\n[web]”",
    "‘it’s [web]’",
    "„[web]“",
    "« [web] »",
    "「[web]」",
    "『[web]』",
    "»[web]«",
    "›[web]‹",
    "‹[web]›",
    "‚[web]‘",
    "„[web]”",
    `„[web]"`,
    "”[web]”",
  )
  expect spoken("[ux] {text} [ios]") == "ux ios"
  expect spoken("{text}{each("", ",", "...")} [ios] ({text})") == "ios"
}

test "a straight mark and a curly one make a pair, as when half of a quotation is pasted" {
  expect spoken(each(`“[web]" [ios]`, `"[web]” [ios]`, "‘[web]' [ios]")) == "ios"
  expect spoken(`“[web]" [ios] has a 24” screen`) == "ios"
}

test "apostrophes and inches aren't quotations" {
  expect spoken("it's for [web], isn't it") == "web"
  expect spoken("[ios]'s and [web]'s, the teams' plans") == "ios web"
  expect spoken(`a 27" for [web] and a 24" for [ios]`) == "web ios"
  expect spoken("in the '90s [web] wasn't here") == "web"
}

test "a clipped word doesn't pair with a possessive" {
  (first, second) =
    (each("'til", "‘til", "'Cause", "'90s", "'n'"), each("teams'", "teams’", "workin'", "6'"))
  expect spoken("Back {first} Friday. [priya] please check the {second} plans") == "Priya Nair"
  expect spoken("Back {first} Friday. [priya] please check 'the plan'") == "Priya Nair"
}

test "a quotation can still begin with a clipped word, or end in a number or an s" {
  text = each("'til Friday, ask [web]'", `"[web] is in room 4"`, "'[web] has the keys'")
  expect spoken("{text} [ios] has a 27\" screen and the teams' plans, {text}") == "ios"
}

test "inches and possessives inside a quotation don't end it" {
  text = each(
    `“the 27" screen is with [priya]”`,
    `"the 27" screen is with [priya]"`,
    "“the 27” screen is with [priya]”",
    `"the 27"x15" screen, the "big" one, is with [priya]"`,
    `“the 27" screen for [priya] is in room 4”`,
    "'the teams' plans are with [priya]'",
  )
  expect spoken("[ux] {text} [ios]") == "ux ios"
}

test "a quotation needs no space before it" {
  text = each(
    `"[priya] go"`,
    `"go [priya]"`,
    `"...[priya]"`,
    `:" [priya] "`,
    "“[priya]”",
    "'[priya] go'",
  )
  expect spoken("He said{text} [ios]") == "ios"
}

test "an apostrophe that's taken for a quotation mark can't expose a real quotation" {
  expect spoken(`in the '90s they said "the users' fault, ask [web]" [ios]`) == "ios"
}

test "a quotation inside another doesn't end it" {
  expect spoken("“she said “no” to [web]” [ios]") == "ios"
  expect spoken(`"she said 'no' to [web]" [ios]`) == "ios"
  expect spoken(`"she said "ask [ux]" to [web]" [ios]`) == "ios"
}

test "a closing mark still counts when it's on the wrong side of a space" {
  expect spoken(`"ask [web] "she told [ios]`) == "ios"
}

test "what's between two quotations isn't quoted" {
  expect spoken(`"Why?" [web] "Because."`) == "web"
  expect spoken("„ja“ [web] “yes”") == "web"
}

test "a mark inside code or a quoted line pairs with nothing outside it" {
  expect spoken("`\"` [web] \"[ios]\"") == "web"
  expect spoken("> a ` b\n[web] `[ios]`") == "web"
  expect spoken("\"use `x` [ios]\" [web]") == "web"
}

test "whatever is fenced, or has > before each line, is silent" (cells: List<Cell>) {
  body = cells.filter(cell => not cell.is_letter('`'))
  expect mentions_in(written("```\n") + body + written("\n```")).spoken.is_empty()
  lines = cells.flat_map(cell => if cell.is_letter('\n') { written("\n> ") } else { [cell] })
  expect mentions_in(written("> ") + lines).spoken.is_empty()
}

test "a possessive of code or of an abbreviation opens no quotation" {
  expect spoken("`checkout`'s tests fail. [priya] please check the users' carts") == "Priya Nair"
  expect spoken("Acme Inc.'s bill is late. [priya] please see 'overdue'") == "Priya Nair"
}

test "an apostrophe that ends code or a bracket doesn't pair with a possessive" {
  owner = each("`items`'", "Ellis (brand)'")
  expect spoken("{owner} copy is late. [priya] please check the teams' plans") == "Priya Nair"
}

test "a padded quotation still opens after a chip" {
  before = each("", `"room 4" `, "'the keys' ", "back 'til Friday ", `a 27" `)
  text = each(`" [web] "`, "' [web] '", `" [web] go "`, "' [web] go '", "« [web] »", "` [web] `")
  expect spoken("{before}[ux] {text} [ios]") == "ux ios"
}

test "a quotation after a chip that opens with punctuation doesn't close a seeming earlier one" {
  before = each(`"room 4"`, "'the keys'", "back 'til Friday")
  text = each(`"...[web]..."—ok`, "'...[web]...'—ok", "'...[web] has the keys'", `"?" "[web]"`)
  expect spoken("{before} [ux] {text} [ios]") == "ux ios"
}

test "every block is silent and the text after it is spoken, whatever talk of backticks comes first" {
  var text = each("", "a ``` b\n", "a (```) b\n\n", "a \"```\" b\n", "a ``` b\nc ``` d\n")
  text.add(each("```\n[priya]\n```", "```js\n[priya]\n```", "````\n[priya]\n````"))
  text.add("\n[ios]\n")
  text.add(each("", "```\n[priya]\n```", "see ``` x\n[priya]\n```", "```[priya]```"))
  expect spoken("{text}\n[web]") == "ios web"
}

test "a fence can still open in the middle of a line" {
  block = "run ```{each("", " x", "x")}\n[priya]\n```\n"
  expect spoken("{block}[ios] {each("", block)}[web]") == "ios web"
}

test "three backticks in a sentence don't take the next fence's opening line" {
  expect spoken("Put ``` around it, like so:\n```\npage [priya]\n```\n[ios]") == "ios"
}

test "a mark is stray only with a space on each side, and words on each side in its line" {
  fence = each("``` a", "a ```\nb", "a ``` \nb", "a\n- ``` b", "a ```b", "a``` b", "a ``` ...\n")
  expect spoken("[ios]\n{fence} [web]") == "ios"
  expect spoken("[ios]\n{fence.replace("```", "\"")} [web] \"c\"") == "ios"
}

test "a lone mark with a closing one of its own is no stray, whatever stray comes later" {
  text = each(
    `" [web] "`,
    `" [web] "b`,
    `" the "big" one, [web]"`,
    `" [web] in room 4"`,
    "„ [web] “",
    "``` [web] ```",
    "``` b\n[web]```\n",
    "` [web] `, `b`",
  )
  expect spoken("a {text} c [ios]{each("", " or ``` d", "\n\nor ``` d")} [ux]") == "ios ux"
}

test "two lone runs of backticks in one paragraph are code" {
  expect spoken("a ``` b\n[web] ``` c [ios]{each("", "\nor ``` d")} [ux]") == "ios ux"
}

test "a stray takes no mark from a later pair that hugs its words" {
  (stray, pair) = each(
    ("`", "x=`[web]`"),
    ("```", "```[web]```"),
    (`"`, `"""[web]"""`),
    (`"`, `"[web] in room 4"`),
    (`"`, "”[web]”"),
  )
  expect spoken("a {stray} b [ios] {pair} c [ux]") == "ios ux"
}

test "a stray after a block doesn't undo its closing fence" {
  expect spoken("see ```js\n[web]\n```\n[ios], wrap it in ``` next time [ux]") == "ios ux"
}

test "a block between triple marks is a quotation" {
  expect spoken("She wrote:\n\"\"\"\nask [priya]\n\"\"\"\n[ios]") == "ios"
}

test "a Korean particle can follow a closing single mark" {
  expect spoken("'[priya] 확인'이라고 [ios]") == "ios"
}

// If each of this many marks searches the rest of the message, a test overruns its limit.
const many = 20_000

test "many unclosed quotation marks of any kind are read quickly" {
  marks = Marks.all[each(0..Marks.all.size)]
  shape = each("#a ", "#", "# ", "a# ", "#til ", "###a ", "#a #b% ", "a # #b% ")
  for opening in marks.opening {
    piece = shape.replace("#", "{opening}").replace("%", "{marks.closing[0]}")
    expect spoken("{piece.repeat(many)} [priya]") == "Priya Nair"
  }
}

test "many marks of code, of a quoted line or of a list are read quickly" {
  piece = each(
    "`a ",
    "`a\n\n",
    "```a ",
    "```a\n",
    "a ```b\n```\n",
    "a ``` b\n\n",
    "a ```` b\n```\n```\n",
    "a ```b\n~~~c\n```\n",
    "> ",
    "- > a\n",
    "1. ",
  )
  expect spoken("{piece.repeat(many)}\n[priya]") == "Priya Nair"
}

test "many fences that nothing closes are read quickly" {
  piece = each("a ```b\n", "~~~a\n", "~~~~a\n~~~\n```\n")
  expect spoken("[priya]\n{piece.repeat(many)}[web]") == "Priya Nair"
}
