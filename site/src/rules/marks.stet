// The kinds of quotation mark, and what one looks like from the letters beside it.
import ./after_pick { hugs_pick }
import ./field_text { text_of }
import ./message { Cell, cell_at, has_gap_before, is_in_word, is_wordlike }

// The lenient kinds let a straight mark pair with a curly one, since pasting and autocorrect mix
// them, and forgive a missing closing mark. The others need their own partner.
pub table Marks | opening: List<Char> | closing: List<Char>      | is_lenient: Bool {
  double        | ['"', '“']          | ['"', '”']               | true
  single        | ['\'', '‘']         | ['\'', '’']              | true
  low           | ['„']               | ['“', '”', '"']          | true
  angled        | ['«']               | ['»']                    | true
  corner        | ['「']              | ['」']                   | true
  curly         | ['“']               | ['”']                    | false
  german        | ['„']               | ['“']                    | false
  german_single | ['‚']               | ['‘']                    | false
  swedish       | ['”']               | ['”']                    | false
  angled_single | ['‹']               | ['›']                    | false
  inward        | ['»']               | ['«']                    | false
  inward_single | ['›']               | ['‹']                    | false
  hollow_corner | ['『']              | ['』']                   | false
  small_corner  | ['｢']               | ['｣']                    | false
  primes        | ['\u{301d}']        | ['\u{301e}', '\u{301f}'] | false
  wide          | ['\u{ff02}']        | ['\u{ff02}']             | false
}

// This lets a search pass quickly over the letters that are in no row of the table.
pub fn is_quotation_mark(cell: Cell) -> Bool {
  cell is :letter('"' | '\'' | '«' | '»' | '‹' | '›' | '‘'..='„' | '「'..='』')
    or cell is :letter('\u{301d}'..='\u{301f}' | '｢' | '｣' | '\u{ff02}')
}

// What a mark looks like, from the letters on each side of it.
pub type Role =
  | opens
  | closes
  | either
  | prefix  // It may open a quotation, but it's likelier to be part of a word, as in 'til.
  | suffix  // It may close one, or be part of a word, as in teams' and 27".
  | text

pub fn Marks.role(self, cells: [Cell], at: Size) -> Role {
  if not is_quotation_mark(cells[at]) { return :text }
  (can_open, can_close) = (@can_open(cells, at), @can_close(cells, at))
  if can_open and self == :single and is_prefix(cells, at) { return :prefix }
  if can_close and is_suffix(cells, at) { return :suffix }
  (before, after) = (@side_before(cells, at), side_after(cells, at))
  if can_open and can_close {
    return if before == after {
      :either
    } else if Int(before) < Int(after) {
      :opens
    } else {
      :closes
    }
  }

  // These open a quotation in one language and close it in another.
  is_two_way = cells[at] is :letter('“' | '‘' | '«' | '»' | '‹' | '›')
  if can_open and not (is_two_way and before != :gap and after == :gap) { return :opens }
  if can_close and not (is_two_way and before == :gap and after == :word) { return :closes }
  :text
}

pub fn Marks.can_open(self, cells: [Cell], at: Size) -> Bool {
  :letter(mark) = cells[at] else return false
  if not @opening.has(mark) or is_in_lone_triple(cells, at) { return false }
  is_before_chip = cell_at(cells, at + 1) is :chip(_)
  match mark {
    '\'' => @side_before(cells, at) != :word or is_before_chip
    '"' => not cell_at(cells, at - 1).is_digit() or is_before_chip
    '”' | '»' | '›' => @side_before(cells, at) == :gap and side_after(cells, at) != :gap
    else => true
  }
}

pub fn Marks.can_close(self, cells: [Cell], at: Size) -> Bool {
  :letter(mark) = cells[at] else return false
  if not @closing.has(mark) or is_in_lone_triple(cells, at) { return false }
  match mark {
    '\'' | '’' => not takes_apostrophe(cells, at + 1)
    '«' | '‹' => @side_before(cells, at) != :gap
    else => true
  }
}

// What's beside a mark. A straight mark faces the side that comes later in this list.
pub type Side = gap | punctuation | word

fn Marks.side_before(self, cells: [Cell], at: Size) -> Side {
  if has_gap_before(cells, at) {
    return if hugs_pick(self, cells, at) { :word } else { :gap }
  }

  if is_wordlike(cells, at - 1) { :word } else { :punctuation }
}

pub fn side_after(cells: [Cell], at: Size) -> Side {
  next = cell_at(cells, at + 1)
  if next.is_space() or next is :letter(',' | ';' | ':' | '!' | '?' | ')' | ']') { return :gap }
  if next.is_letter('.') and cell_at(cells, at + 2).is_space() { return :gap }
  if is_wordlike(cells, at + 1) { :word } else { :punctuation }
}

const clipped_words: List<Text> = [
  "bout", "cause", "cos", "cuz", "em", "kay", "n", "round", "sup", "til", "till", "tis", "twas",
]

const endings: List<Text> = ["d", "ed", "ing", "ll", "s"]

// As in 'til, '90s, l'@web and C++'s. A pick leaves a space between its chip and an 's.
fn is_prefix(cells: [Cell], at: Size) -> Bool {
  if takes_apostrophe(cells, at - 1) or cell_at(cells, at - 1) is :chip(_) { return true }
  var end = at + 1
  while is_in_word(cells, end) { end += 1 }
  word = text_of(cells[at + 1..end]).lower_ascii()
  follows_punctuation = Marks.single.side_before(cells, at) == :punctuation
  if word == "s" or (follows_punctuation and endings.has(word)) { return true }
  year = word.strip_suffix("s") else word
  clipped_words.has(word) or (year.size == 2 and year.parse_digits(10) is not none)
}

// As in 27", teams', workin' and 'n'. At the end of a line, such a mark is likelier to be a closing
// one.
fn is_suffix(cells: [Cell], at: Size) -> Bool {
  if cell_at(cells, at + 1).is_letter('\n') { return false }
  last = cell_at(cells, at - 1)
  if cells[at] is :letter('"' | '”') { return last.is_digit() }
  is_clipped = last.is_letter('n') and cell_at(cells, at - 2) is :letter('i' | '\'' | '‘' | '’')
  cells[at] is :letter('\'' | '’') and (last.is_digit() or last is :letter('s' | 'S') or is_clipped)
}

// Chinese, Japanese and Korean have no apostrophes, and need no space after a quotation.
fn takes_apostrophe(cells: [Cell], at: Int) -> Bool {
  is_in_word(cells, at) and cells[at] is not :letter('\u{2e80}'..='\u{d7af}')
}

pub fn has_three(cells: [Cell], at: Int, mark: Cell) -> Bool {
  mark is :letter('"' | '\'')
    and cell_at(cells, at) == mark
    and cell_at(cells, at + 1) == mark
    and cell_at(cells, at + 2) == mark
}

pub fn is_in_triple(cells: [Cell], at: Size) -> Bool {
  [0, 1, 2].any(back => has_three(cells, at - back, cells[at]))
}

// With a gap on each side, three marks are one, and none of them pairs by itself.
fn is_in_lone_triple(cells: [Cell], at: Size) -> Bool {
  mark = cell_at(cells, at)
  if cell_at(cells, at - 1) != mark and cell_at(cells, at + 1) != mark { return false }
  var start: Int = at
  if cell_at(cells, start - 1) == mark { start -= 1 }
  if cell_at(cells, start - 1) == mark { start -= 1 }
  has_three(cells, start, mark)
    and cell_at(cells, start - 1).is_space()
    and side_after(cells, start + 2) == :gap
}
