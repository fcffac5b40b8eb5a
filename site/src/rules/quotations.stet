// Where a quotation that begins at a position ends, if one does begin there.
import ./field_text { text_of }
import ./message {
  Cell, cell_at, follows_a_pick, has_gap_before, is_in_word, is_padded, is_wordlike, lone_marks,
  trails_a_pick,
}
import ./silence { may_be_a_pair }
import ./zones { Zone }

// The lenient kinds let a straight mark pair with a curly one, since pasting and autocorrect mix
// them, and forgive a missing closing mark. The others need their own partner.
pub table Marks | opening: List<Char> | closing: List<Char>      | is_lenient: Bool {
  double        | ['"', '“']          | ['"', '”']               | true
  single        | ['\'', '‘']         | ['\'', '’']              | true
  low           | ['„']               | ['“', '”', '"']          | true
  angled        | ['«']               | ['»']                    | true
  corner        | ['「']              | ['」']                   | true
  curly         | ['“']               | ['”']                    | false
  german        | ['„']               | ['“']                    | false
  german_single | ['‚']               | ['‘']                    | false
  swedish       | ['”']               | ['”']                    | false
  angled_single | ['‹']               | ['›']                    | false
  inward        | ['»']               | ['«']                    | false
  inward_single | ['›']               | ['‹']                    | false
  hollow_corner | ['『']              | ['』']                   | false
  small_corner  | ['｢']               | ['｣']                    | false
  primes        | ['\u{301d}']        | ['\u{301e}', '\u{301f}'] | false
  wide          | ['\u{ff02}']        | ['\u{ff02}']             | false
}

// This lets a search pass quickly over the letters that are in no row of the table.
pub fn is_quotation_mark(cell: Cell) -> Bool {
  cell is :letter('"' | '\'' | '«' | '»' | '‹' | '›' | '‘'..='„' | '「'..='』')
    or cell is :letter('\u{301d}'..='\u{301f}' | '｢' | '｣' | '\u{ff02}')
}

// What a mark looks like, from the letters on each side of it.
pub type Role =
  | opens
  | closes
  | either
  | prefix  // It may open a quotation, but it's likelier to be part of a word, as in 'til.
  | suffix  // It may close one, or be part of a word, as in teams' and 27".
  | text

// A message's closing marks. They're found once, since a search from each of many unclosed marks
// would freeze the page. `last_triples` has the last three of each straight mark that can close,
// and `strays` the lone marks that have no closing mark of their own.
pub type Closers {
  kinds: List<Partners>,
  last_triples: Map<Cell, Size>,
  strays: Set<(Marks, Size)>,
} where kinds.size == Marks.all.size

// For one kind of mark: each one's partner without and with suffixes, and the last that can close.
data Partners { sure: Map<Size, Size> = Map(), loose: Map<Size, Size> = Map(), last: Size? = none }

pub fn Closers.new(cells: [Cell], zones: [Zone]) -> Closers {
  require cells.size == zones.size
  claim result.fit(cells, zones)

  var places = List<Size>(), last_triples = Map<Cell, Size>()
  for at, cell in cells {
    invariant are_in_order(places, cells) and every place in places { place < at }
    invariant every done in 0..at {
      if is_quotation_mark(cells[done]) and zones[done] == :plain { places.has(done) }
    }

    if not is_quotation_mark(cell) or zones[at] != :plain { continue }
    places.push(at)
    if closes_triple(cells, at, cell) { last_triples[cell] = at }
  }

  kinds = Marks.all.map(marks => Partners(marks, cells, places))
  prove every marks: Marks {
    every close in 0..cells.size {
      every open in 0..close {
        if places.has(open) and places.has(close) and marks.pairs(cells, open, close) {
          kinds[Int(marks)].sure.get(open) == close
        }
      }
    }
  }

  prove every marks: Marks {
    every close in 0..cells.size {
      every open in 0..close {
        if are_plain(zones, open, close) and marks.pairs(cells, open, close) {
          kinds[Int(marks)].sure.get(open) == close
        }
      }
    }
  }

  Closers { kinds, last_triples, strays: strays_among(cells, places, kinds) }
}

// A lone mark is stray if each later one that could close it belongs to a quotation that opens
// after it.
fn strays_among(cells: [Cell], places: [Size], kinds: [Partners]) -> Set<(Marks, Size)> {
  claim every stray in result { is_padded(cells, stray.1) }

  var strays = Set<(Marks, Size)>()
  if not places.any(at => is_padded(cells, at)) { return strays }
  lone = lone_marks(cells)
  for marks in Marks.all {
    if not places.any(at => lone.has(at) and marks.can_open(cells, at)) { continue }
    var spare = List<Size>()
    for at in reverse places {
      if lone.has(at) and spare.is_empty() { _ = strays.add((marks, at)) }
      if marks.can_close(cells, at) and not is_in_triple(cells, at) { spare.push(at) }
      for other in Marks.all {
        close = other.plain_partner(cells, kinds[Int(other)], at) else continue
        shares_a_mark = marks.can_close(cells, at) or marks.can_close(cells, close)
        if other != marks and (not shares_a_mark or side_after(cells, at) == :gap) { continue }
        while spare.last() is some(next) and next <= close { _ = spare.pop() }
      }
    }
  }

  strays
}

// The closing mark of a quotation that plainly opens here.
fn Marks.plain_partner(self, cells: [Cell], partners: Partners, at: Size) -> Size? {
  if not @can_open(cells, at) { return none }
  role = @role(cells, at)
  if role != :opens and not (role == :either and side_after(cells, at) == :word) { return none }
  sure = partners.sure.get(at)
  if sure is some(close) and @role(cells, close) == :closes { return close }
  partners.loose.get(at) else sure
}

// They're all closing marks, and no pair in the prose is missed.
pub spec fn Closers.fit(self, cells: [Cell], zones: [Zone]) -> Bool {
  (every stray in @strays { is_padded(cells, stray.1) }) and every marks: Marks {
    @of(marks).all_close(marks, cells) and every close in 0..cells.size {
      every open in 0..close {
        if are_plain(zones, open, close) and marks.pairs(cells, open, close) {
          @of(marks).sure.get(open) == close
        }
      }
    }
  }
}

spec fn Partners.all_close(self, marks: Marks, cells: [Cell]) -> Bool {
  marks.all_close(cells, @sure)
    and marks.all_close(cells, @loose)
    and if @last is some(at) { at < cells.size and marks.can_close(cells, at) }
}

spec fn Marks.all_close(self, cells: [Cell], partners: Map<Size, Size>) -> Bool {
  every start, at in partners { start < at < cells.size and @can_close(cells, at) }
}

spec fn are_in_order(places: [Size], cells: [Cell]) -> Bool {
  every later in 0..places.size {
    places[later] < cells.size and every earlier in 0..later { places[earlier] < places[later] }
  }
}

fn Closers.of(self, marks: Marks) -> read Partners { @kinds[Int(marks)] }

fn Partners.new(marks: Marks, cells: [Cell], places: [Size]) -> Partners {
  proved require are_in_order(places, cells)
  claim result.all_close(marks, cells)
  claim every close in 0..cells.size {
    every open in 0..close {
      if places.has(open) and places.has(close) and marks.pairs(cells, open, close) {
        result.sure.get(open) == close
      }
    }
  }

  if not places.any(at => marks.can_open(cells, at)) { return Partners {} }
  Partners {
    sure: marks.partners(cells, places),
    loose: marks.partners(cells, places, counts_suffixes: true),
    last: places.last_where(at => marks.can_close(cells, at)),
  }
}

// Tries each kind of mark, and returns 0 if none has a quotation at `start`. Only the cells that
// are plain in `zones` are looked at. `is_nested` says that `start` is in an earlier quotation.
pub fn farthest_end(
  cells: [Cell],
  zones: [Zone],
  closers: Closers,
  start: Size,
  is_nested: Bool,
) -> Size {
  require start < cells.size == zones.size
  proved require closers.fit(cells, zones)
  claim every marks: Marks {
    every close in start + 1..cells.size {
      if are_plain(zones, start, close) and marks.pairs(cells, start, close) { result > close }
    }
  }

  claim result == 0 or may_be_a_pair(cells, start, result - 1)

  if not is_quotation_mark(cells[start]) { return 0 }
  var end: Size = if is_nested { 0 } else { triple_end(cells, zones, closers, start) else 0 }
  for done, marks in Marks.all {
    invariant every earlier: Marks {
      every close in start + 1..cells.size {
        if Int(earlier) < done
            and are_plain(zones, start, close)
            and earlier.pairs(cells, start, close) {
          end > close
        }
      }
    }

    end = max(end, marks.quotation_end(cells, closers, start, is_nested) else 0)
  }

  end
}

// Three straight marks in a row are closed by the next three.
fn triple_end(cells: [Cell], zones: [Zone], closers: Closers, start: Size) -> Size? {
  require start < cells.size == zones.size
  claim if result is some(end) { may_be_a_pair(cells, start, end - 1) }

  mark = cells[start]
  if not has_three(cells, start, mark) { return none }
  last = try closers.last_triples.get(mark)
  for at in start + 3..=last {
    if zones[at] == :plain and closes_triple(cells, at, mark) { return at + 3 }
  }

  none
}

fn closes_triple(cells: [Cell], at: Size, mark: Cell) -> Bool {
  has_three(cells, at, mark) and not is_in_word(cells, at + 3)
}

// With a gap on each side, three marks are one, and none of them pairs by itself.
fn is_in_lone_triple(cells: [Cell], at: Size) -> Bool {
  mark = cell_at(cells, at)
  if cell_at(cells, at - 1) != mark and cell_at(cells, at + 1) != mark { return false }
  var start: Int = at
  if cell_at(cells, start - 1) == mark { start -= 1 }
  if cell_at(cells, start - 1) == mark { start -= 1 }
  has_three(cells, start, mark)
    and cell_at(cells, start - 1).is_space()
    and side_after(cells, start + 2) == :gap
}

fn is_in_triple(cells: [Cell], at: Size) -> Bool {
  [0, 1, 2].any(back => has_three(cells, at - back, cells[at]))
}

fn has_three(cells: [Cell], at: Int, mark: Cell) -> Bool {
  mark is :letter('"' | '\'')
    and cell_at(cells, at) == mark
    and cell_at(cells, at + 1) == mark
    and cell_at(cells, at + 2) == mark
}

fn Marks.quotation_end(
  self,
  cells: [Cell],
  closers: Closers,
  start: Size,
  is_nested: Bool,
) -> Size? {
  require start < cells.size
  proved require closers.of(self).all_close(self, cells)
  proved require every stray in closers.strays { is_padded(cells, stray.1) }
  claim every close in start + 1..cells.size {
    if @pairs(cells, start, close) and closers.of(self).sure.get(start) == close {
      result is some(end) and end == close + 1
    }
  }

  claim if result is some(end) { may_be_a_pair(cells, start, end - 1) }

  if not @can_open(cells, start) or closers.strays.has((self, start)) { return none }
  role = @role(cells, start)
  if is_nested and (role is not :opens | :either | :prefix or may_be_outer_mark(cells, start)) {
    return none
  }

  // A suffix closes a quotation only if no surer mark is left to do it.
  partners = closers.of(self)
  sure = partners.sure.get(start)
  if sure is some(at) and @role(cells, at) == :closes { return at + 1 }
  if is_nested { return none }
  if sure is some(at) and @closes_a_pick(cells, partners, at) { return at + 1 }
  if role == :prefix { return none }

  // The mark in `items`' faces backward, and is too unlikely a start to pair with a suffix.
  if self == :single and role == :closes { return (try sure) + 1 }
  if self == :curly and closers.of(:double).sure.has(start) { return none }
  if (partners.loose.get(start) else sure) is some(at) { return at + 1 }
  if not @is_lenient { return none }

  // If there are too few closing marks for all the quotations, the last one closes the rest.
  if partners.last is some(at) and at > start { at + 1 } else { none }
}

// Inside a quotation, this may be one of its own marks: the closing one in “ask @web ”..., or the
// middle one of three.
fn may_be_outer_mark(cells: [Cell], at: Size) -> Bool {
  follows_a_pick(cells, at, at + 1) or has_three(cells, at - 1, cell_at(cells, at))
}

// A mark after a pick faces neither way, so it's sure to close only if it opens no quotation of
// its own, not even a padded one.
fn Marks.closes_a_pick(self, cells: [Cell], partners: Partners, at: Size) -> Bool {
  if not follows_a_pick(cells, at, at + 1) { return false }
  if @role(cells, at) == :opens {
    own = partners.loose.get(at) else return true
    return @role(cells, own) is not :suffix | :either
  }

  next = partners.sure.get(at) else return true
  @role(cells, next) == :either and side_after(cells, next) != :gap
}

pub spec fn are_plain(zones: [Zone], open: Size, close: Size) -> Bool {
  open < close < zones.size and zones[open] == :plain and zones[close] == :plain
}

// Two marks with nothing between them that's surely a mark of their kind. A first one with a
// space on each side may be stray.
pub spec fn Marks.pairs(self, cells: [Cell], open: Size, close: Size) -> Bool {
  open < close < cells.size
    and not is_padded(cells, open)
    and not may_be_outer_mark(cells, open)
    and @role(cells, open) is :opens | :either | :prefix
    and @role(cells, close) == :closes
    and every at in open + 1..close { @role(cells, at) is :prefix | :suffix | :text }
}

// If quotations seem to nest deeper than this, the suffixes must have been closing them.
const deepest_likely_nesting = 4

// A closing mark, and how deep quotations nest on the way to it.
data Waiting { at: Size, depth: Int = 1 }

// Finds the mark that would close one at each of `places`, past any quotations that nest inside it.
fn Marks.partners(
  self,
  cells: [Cell],
  places: [Size],
  counts_suffixes: Bool = false,
) -> Map<Size, Size> {
  proved require are_in_order(places, cells)

  claim @all_close(cells, result)
  claim every close in places {
    every open in places {
      if not counts_suffixes and @pairs(cells, open, close) { result.get(open) == close }
    }
  }

  var found = Map<Size, Size>(), waiting = List<Waiting>()
  for left, at in reverse places {
    invariant @all_close(cells, found)
    invariant every next in waiting {
      next.at < cells.size
        and @can_close(cells, next.at)
        and every i in 0..left { places[i] < next.at }
    }

    invariant every close in left..places.size {
      every open in 0..close {
        if not counts_suffixes and @pairs(cells, places[open], places[close]) {
          if open < left {
            waiting.last() == Waiting { at: places[close] }
          } else {
            found.get(places[open]) == places[close]
          }
        }
      }
    }

    if waiting.last() is some(next) and (counts_suffixes or next.depth <= deepest_likely_nesting) {
      found[at] = next.at
    }

    match @role(cells, at) {
      // After a pick, as in `@web "...`, it opens only if it has a closing mark of its own.
      :opens
        if follows_a_pick(cells, at, at + 1)
          and @can_close(cells, at)
          and not (waiting.last() is some(own) and @role(cells, own.at) is :closes | :suffix) =>
            waiting.push(Waiting { at })
      :opens => if waiting.pop() is some(inner) and waiting.pop() is some(outer) {
        waiting.push(Waiting { ..outer, depth: max(outer.depth, inner.depth + 1) })
      }
      :closes | :either => waiting.push(Waiting { at })
      :suffix if counts_suffixes => waiting.push(Waiting { at })
      else => {}
    }
  }

  found
}

pub fn Marks.role(self, cells: [Cell], at: Size) -> Role {
  if not is_quotation_mark(cells[at]) { return :text }
  (can_open, can_close) = (@can_open(cells, at), @can_close(cells, at))
  if can_open and self == :single and is_prefix(cells, at) { return :prefix }
  if can_close and is_suffix(cells, at) { return :suffix }
  (before, after) = (side_before(cells, at), side_after(cells, at))
  if can_open and can_close {
    return if before == after {
      :either
    } else if Int(before) < Int(after) {
      :opens
    } else {
      :closes
    }
  }

  // These open a quotation in one language and close it in another.
  if cells[at] is :letter('“' | '‘') and trails_a_pick(cells, at, at + 1) {
    return if can_close { :closes } else { :text }
  }

  is_two_way = cells[at] is :letter('“' | '‘' | '«' | '»' | '‹' | '›')
  if can_open and not (is_two_way and before != :gap and after == :gap) { return :opens }
  if can_close and not (is_two_way and before == :gap and after == :word) { return :closes }
  :text
}

fn Marks.can_open(self, cells: [Cell], at: Size) -> Bool {
  :letter(mark) = cells[at] else return false
  if not @opening.has(mark) or is_in_lone_triple(cells, at) { return false }
  is_before_chip = cell_at(cells, at + 1) is :chip(_)
  match mark {
    '\'' => side_before(cells, at) != :word or is_before_chip
    '"' => not cell_at(cells, at - 1).is_digit() or is_before_chip
    '”' | '»' | '›' => side_before(cells, at) == :gap and side_after(cells, at) != :gap
    else => true
  }
}

fn Marks.can_close(self, cells: [Cell], at: Size) -> Bool {
  :letter(mark) = cells[at] else return false
  if not @closing.has(mark) or is_in_lone_triple(cells, at) { return false }
  match mark {
    '\'' | '’' => not takes_apostrophe(cells, at + 1)
    '«' | '‹' => side_before(cells, at) != :gap or follows_a_pick(cells, at, at + 1)
    else => true
  }
}

// What's beside a mark. A straight mark faces the side that comes later in this list.
type Side = gap | punctuation | word

fn side_before(cells: [Cell], at: Size) -> Side {
  if has_gap_before(cells, at) { return :gap }
  if is_wordlike(cells, at - 1) { :word } else { :punctuation }
}

fn side_after(cells: [Cell], at: Size) -> Side {
  next = cell_at(cells, at + 1)
  if next.is_space() or next is :letter(',' | ';' | ':' | '!' | '?' | ')' | ']') { return :gap }
  if next.is_letter('.') and cell_at(cells, at + 2).is_space() { return :gap }
  if is_wordlike(cells, at + 1) { :word } else { :punctuation }
}

const clipped_words: List<Text> = [
  "bout", "cause", "cos", "cuz", "em", "kay", "n", "round", "sup", "til", "till", "tis", "twas",
]

const endings: List<Text> = ["d", "ed", "ing", "ll", "s"]

// As in 'til, '90s, l'@web and C++'s. A pick leaves a space between its chip and an 's.
fn is_prefix(cells: [Cell], at: Size) -> Bool {
  if takes_apostrophe(cells, at - 1) or cell_at(cells, at - 1) is :chip(_) { return true }
  var end = at + 1
  while is_in_word(cells, end) { end += 1 }
  word = text_of(cells[at + 1..end]).lower_ascii()
  if word == "s" or (side_before(cells, at) == :punctuation and endings.has(word)) { return true }
  year = word.strip_suffix("s") else word
  clipped_words.has(word) or (year.size == 2 and year.parse_digits(10) is not none)
}

// As in 27", teams', workin' and 'n'. At the end of a line, such a mark is likelier to be a closing
// one.
fn is_suffix(cells: [Cell], at: Size) -> Bool {
  if cell_at(cells, at + 1).is_letter('\n') { return false }
  last = cell_at(cells, at - 1)
  if cells[at] is :letter('"' | '”') { return last.is_digit() }
  is_clipped = last.is_letter('n') and cell_at(cells, at - 2) is :letter('i' | '\'' | '‘' | '’')
  cells[at] is :letter('\'' | '’') and (last.is_digit() or last is :letter('s' | 'S') or is_clipped)
}

// Chinese, Japanese and Korean have no apostrophes, and need no space after a quotation.
fn takes_apostrophe(cells: [Cell], at: Int) -> Bool {
  is_in_word(cells, at) and cells[at] is not :letter('\u{2e80}'..='\u{d7af}')
}
