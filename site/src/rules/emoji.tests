// Which emoji stands in a message never changes who hears it, so each is compared with a siren.
import unicode
import ./message { letters }
import ./typed_names { typed_names, with_chips }
import ./zones { Mentions, mentions_in }

// Each character that Unicode calls an emoji, in each of the forms that it can take.
fn all_emoji() -> List<Text> {
  var found: List<Text> = ["👍🏽", "🇵🇹", "🏳\u{fe0f}\u{200d}🌈", "🤷\u{200d}♀\u{fe0f}"]
  for range in (unicode.property_ranges("Emoji") else panic("Unicode has it")).chunks(2) {
    for code in range[0]..=range[1] {
      sign = Char.of(code) else panic("that's a character")
      endings: List<Text> = if code < 128 {
        ["\u{fe0f}\u{20e3}", "\u{20e3}"]
      } else {
        ["", "\u{fe0e}", "\u{fe0f}"]
      }

      found += endings.map(ending => "{sign}{ending}")
    }
  }

  found
}

// A % stands for the emoji.
fn mentions_with(sign: Str, text: Str) -> Mentions {
  cells = letters(text.replace("%", sign))
  mentions_in(with_chips(cells, typed_names(cells)))
}

test "no emoji is part of the word on either side of it" {
  set_time_limit(120s)
  (text, expected) = each(
    ("%@web", Mentions { spoken: [:group(:web)] }),
    ("@web%@ios", Mentions { spoken: [:group(:web), :group(:ios)] }),
    ("%'page @web first' ok", Mentions { quoted: [:group(:web)] }),
    ("'page @web first'%", Mentions { quoted: [:group(:web)] }),
    ("x.com/a%@web", Mentions { spoken: [:group(:web)] }),
  )
  for sign in all_emoji() { expect (sign, mentions_with(sign, text)) == (sign, expected) }
}

table Piece   | spelling: Str {
  emoji       | "%"
  emoji_first | "%@oncall"
  emoji_last  | "@ios%"
  name        | "@web"
  word        | "ok"
  plural      | "teams"
  digit       | "9"
  space       | " "
  line        | "\n"
  full_stop   | "."
  slash       | "/"
  single_mark | "'"
  double_mark | "\""
  curly_mark  | "’"
  triple      | "\"\"\""
  backtick    | "`"
  fence       | " ``` "
}

test "any message is heard alike, whichever emoji is in it" (pieces: List<Piece>) {
  text = pieces.map(piece => piece.spelling).join("")
  for sign in ["⚠\u{fe0f}", "⚠\u{fe0e}", "ℹ", "ℹ\u{fe0f}", "1\u{fe0f}\u{20e3}", "#\u{20e3}"] {
    expect (sign, text, mentions_with(sign, text)) == (sign, text, mentions_with("🚨", text))
  }
}

test "a letter is part of a word with any accent, however that's encoded" {
  for code in 0x300..=0x36f {
    letter = "e{Char.of(code) else panic("that's a character")}"
    for spelling in [letter, unicode.nfc(letter)] {
      expect mentions_with(spelling, "jos%@web @web% jos%'s @ios teams' x")
        == Mentions { spoken: [:group(:ios)] }
    }
  }
}
