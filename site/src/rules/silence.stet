// What must be silent and what may be, in terms of a message's own letters. These definitions are
// kept apart from the code that finds quotations, so that a slip there can't change them.
import ./marks { Marks }
import ./message { Cell, cell_at }
import ./partners { are_a_pair }
import ./zones { Zone, code_and_quoted_lines, zones_of }

pub spec fn is_silent(zones: [Zone], start: Int, end: Int) -> Bool {
  every at in 0..zones.size {
    if start <= at < end { zones[at] != :plain }
  }
}

pub spec fn is_at(cells: [Cell], at: Int, letter: Char) -> Bool {
  0 <= at < cells.size and cells[at] == :letter(letter)
}

pub spec fn lacks(cells: [Cell], start: Int, end: Int, letter: Char) -> Bool {
  every at in 0..cells.size {
    if start <= at < end { cells[at] != :letter(letter) }
  }
}

pub spec fn is_triple(cells: [Cell], at: Int, mark: Char) -> Bool {
  is_at(cells, at, mark) and is_at(cells, at + 1, mark) and is_at(cells, at + 2, mark)
}

spec fn is_line_start(cells: [Cell], at: Int) -> Bool { at == 0 or is_at(cells, at - 1, '\n') }

spec fn is_word_at(cells: [Cell], at: Int) -> Bool {
  (0 <= at < cells.size and cells[at] is :chip(_) | :letter('a'..='z' | 'A'..='Z'))
    or (is_digit_at(cells, at) and not is_keycap_at(cells, at))
}

spec fn is_keycap_at(cells: [Cell], at: Int) -> Bool {
  cell_at(cells, at + 1) is :letter('\u{fe0e}' | '\u{fe0f}' | '\u{20e3}')
}

pub proof fn a_quoted_line_is_silent(cells: [Cell], start: Size, end: Size) {
  require zones_of(cells) returns _
  require is_line_start(cells, start) or is_item_start(cells, start)
  require is_at(cells, start, '>') and lacks(cells, start, end, '\n')
  claim is_silent(zones_of(cells), start, end)
}

// The line has a list marker and one space before this position.
spec fn is_item_start(cells: [Cell], at: Int) -> Bool {
  if at < 2 or not is_at(cells, at - 1, ' ') { return false }
  if cells[at - 2] is :letter('-' | '*' | '+') { return is_line_start(cells, at - 2) }
  cells[at - 2] is :letter('.' | ')') and any line in 0..at - 2 {
    is_line_start(cells, line) and every digit in line..at - 2 { is_digit_at(cells, digit) }
  }
}

// Nothing is required of the rest of the message, so no stray backtick can undo this.
pub proof fn words_in_backticks_are_silent(cells: [Cell], open: Size, close: Size) {
  require zones_of(cells) returns _
  require open < close and is_at(cells, open, '`') and is_at(cells, close, '`')
  require is_line_start(cells, open) or is_at(cells, open - 1, ' ')
  require is_word_at(cells, open + 1) and is_word_at(cells, close - 1)
  require lacks(cells, open + 1, close, '`') and lacks(cells, open, close, '\n')
  require not is_at(cells, close + 1, '`')
  claim is_silent(zones_of(cells), open, close)
}

// `start` has a line of three backticks, and no later line up to `end` begins or ends with one.
pub proof fn a_fence_outlasts_backticks_within_its_lines(cells: [Cell], start: Size, end: Size) {
  require zones_of(cells) returns _
  require is_line_start(cells, start)
    and is_triple(cells, start, '`')
    and is_at(cells, start + 3, '\n')
  require start == 0 or zones_of(cells)[start - 1] == :plain
  require every at in start + 3..end {
    if is_at(cells, at, '`') { is_within_line(cells, at) }
  }

  claim is_silent(zones_of(cells), start, end)
}

pub spec fn is_within_line(cells: [Cell], at: Int) -> Bool {
  has_word_before(cells, at) and has_word_after(cells, at)
}

pub spec fn has_word_before(cells: [Cell], at: Int) -> Bool {
  any before in 0..at { is_word_at(cells, before) and lacks(cells, before, at, '\n') }
}

spec fn has_word_after(cells: [Cell], at: Int) -> Bool {
  any after in at..cells.size { is_word_at(cells, after) and lacks(cells, at, after, '\n') }
}

// `start` begins a line with three tildes, and each later line with a tilde, up to `end`, has a
// word.
pub proof fn tildes_outlast_lines_with_words(cells: [Cell], start: Size, end: Size) {
  require zones_of(cells) returns _
  require is_line_start(cells, start) and is_triple(cells, start, '~')
  require start == 0 or zones_of(cells)[start - 1] == :plain
  require every at in start..end { not is_bare_tilde_below(cells, start, at) }
  claim is_silent(zones_of(cells), start, end)
}

pub spec fn is_bare_tilde_below(cells: [Cell], start: Int, at: Int) -> Bool {
  is_at(cells, at, '~')
    and not lacks(cells, start, at, '\n')
    and not has_word_before(cells, at)
    and not has_word_after(cells, at)
}

// The opening mark needs no space before it, and any double marks between the two are inches.
pub proof fn words_in_double_marks_are_silent(cells: [Cell], open: Size, close: Size) {
  require zones_of(cells) returns _ and open < close < cells.size
  require is_in_prose(cells, open) and is_in_prose(cells, close)
  require cells[open] is :letter('"' | '“') and cells[close] is :letter('"' | '”')
  require not is_digit_at(cells, open - 1) and is_word_at(cells, open + 1)
  require is_word_at(cells, close - 1) and not is_digit_at(cells, close - 1)
  require is_pause_at(cells, close + 1)
  require every at in open + 1..close {
    not is_at(cells, at, '“') and (cells[at] is not :letter('"' | '”') or is_inches_at(cells, at))
  }

  claim is_silent(zones_of(cells), open, close)

  paired_marks_are_silent(cells, :double, open, close)
}

// Any marks of the same kind between the two are apostrophes inside words.
pub proof fn words_in_any_marks_are_silent(cells: [Cell], marks: Marks, open: Size, close: Size) {
  require zones_of(cells) returns _ and open < close < cells.size
  require is_in_prose(cells, open) and is_in_prose(cells, close)
  require is_one_of(cells[open], marks.opening) and is_one_of(cells[close], marks.closing)
  require (is_line_start(cells, open) or is_at(cells, open - 1, ' '))
    and is_word_at(cells, open + 1)
  require is_word_at(cells, close - 1)
    and cells[close - 1] is not :letter('0'..='9' | 's' | 'S' | 'n')
  require is_pause_at(cells, close + 1)
  require every at in open + 1..close {
    if is_one_of(cells[at], marks.opening) or is_one_of(cells[at], marks.closing) {
      is_apostrophe_at(cells, at)
    }
  }

  claim is_silent(zones_of(cells), open, close)

  paired_marks_are_silent(cells, marks, open, close)
}

proof fn paired_marks_are_silent(cells: [Cell], marks: Marks, open: Size, close: Size) {
  require zones_of(cells) returns _ and open < close < cells.size
  require is_in_prose(cells, open)
    and is_in_prose(cells, close)
    and are_a_pair(marks, cells, open, close)
  claim is_silent(zones_of(cells), open, close)
}

// The opposite harm, of a mention that's silenced for nothing.
pub proof fn nothing_else_is_silent(cells: [Cell], at: Size) {
  require zones_of(cells) returns _ and at < cells.size
  claim if zones_of(cells)[at] == :code { may_be_code(cells, at) }
  claim if zones_of(cells)[at] == :quote {
    is_on_quoted_line(cells, at) or is_between_marks(cells, at)
  }
}

pub spec fn may_be_code(cells: [Cell], at: Int) -> Bool {
  (any start in 0..=at { may_open_block(cells, start) }) or any open in 0..=at {
    any close in at..cells.size { are_backticks_in_a_paragraph(cells, open, close) }
  }
}

pub spec fn may_open_block(cells: [Cell], at: Int) -> Bool {
  is_triple(cells, at, '`') or (is_triple(cells, at, '~') and not has_word_before(cells, at))
}

pub spec fn are_backticks_in_a_paragraph(cells: [Cell], open: Int, close: Int) -> Bool {
  open < close
    and is_at(cells, open, '`')
    and is_at(cells, close, '`')
    and every at in open..close { not (is_at(cells, at, '\n') and is_at(cells, at + 1, '\n')) }
}

pub spec fn is_on_quoted_line(cells: [Cell], at: Int) -> Bool {
  any start in 0..=at {
    is_at(cells, start, '>') and lacks(cells, start, at + 1, '\n') and every before in 0..start {
      if is_word_at(cells, before) and lacks(cells, before, start, '\n') {
        may_number_item(cells, before)
      }
    }
  }
}

spec fn may_number_item(cells: [Cell], at: Int) -> Bool {
  is_digit_at(cells, at)
    and (is_digit_at(cells, at + 1) or is_at(cells, at + 1, '.') or is_at(cells, at + 1, ')'))
}

pub spec fn is_between_marks(cells: [Cell], at: Int) -> Bool {
  any open in 0..=at {
    any close in at..cells.size { may_be_a_pair(cells, open, close) }
  }
}

pub spec fn may_be_a_pair(cells: [Cell], open: Int, close: Int) -> Bool {
  0 <= open < close < cells.size
    and not is_apostrophe_at(cells, open)
    and not is_apostrophe_at(cells, close)
    and not is_inches_at(cells, open)
    and any marks: Marks {
      is_one_of(cells[open], marks.opening) and is_one_of(cells[close], marks.closing)
    }
}

spec fn is_in_prose(cells: [Cell], at: Size) -> Bool {
  at < cells.size and code_and_quoted_lines(cells)[at] == :plain
}

spec fn is_one_of(cell: Cell, marks: [Char]) -> Bool { cell is :letter(mark) and marks.has(mark) }

spec fn is_digit_at(cells: [Cell], at: Int) -> Bool {
  0 <= at < cells.size and cells[at] is :letter('0'..='9')
}

spec fn is_pause_at(cells: [Cell], at: Int) -> Bool {
  not (0 <= at < cells.size) or cells[at] is :letter(' ' | '\n' | ',' | '.' | '!' | '?' | ')')
}

spec fn is_inches_at(cells: [Cell], at: Int) -> Bool {
  (is_at(cells, at, '"') or is_at(cells, at, '”'))
    and is_digit_at(cells, at - 1)
    and is_at(cells, at + 1, ' ')
}

spec fn is_apostrophe_at(cells: [Cell], at: Int) -> Bool {
  0 < at < cells.size - 1
    and cells[at] is :letter('\'' | '’')
    and is_word_at(cells, at - 1)
    and cells[at + 1] is :letter('a'..='z' | 'A'..='Z')
}
