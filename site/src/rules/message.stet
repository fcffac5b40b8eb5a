// A message is a list of cells. A chip is one cell, as a letter is, so there's no such thing as
// half of a mention.
import json { Json }
import unicode
import ./mention { Mention }

pub type Cell = letter(Char) | chip(Mention)
pub Cell is Json

pub fn letters(text: Str) -> List<Cell> {
  claim if not text.has('\n') { not result.has(:letter('\n')) }

  var cells = List<Cell>()
  for letter in text.chars { cells.push(:letter(letter)) }
  cells
}

pub fn Cell.is_letter(self, letter: Char) -> Bool { self == :letter(letter) }

pub fn Cell.is_space(self) -> Bool { self is :letter(' ' | '\t' | '\n' | '\u{a0}') }

// No emoji is part of a word, though Unicode counts ℹ as a letter, and a keycap begins with a
// digit. ASCII is spelled out, since a proof can't see into Unicode's tables.
pub fn is_in_word(cells: [Cell], at: Int) -> Bool {
  match cell_at(cells, at) {
    :letter('a'..='z' | 'A'..='Z') => true
    :letter('0'..='9') => not cell_at(cells, at + 1).ends_emoji()
    :letter('\u{0}'..='\u{7f}' | 'ℹ') | :chip(_) => false
    :letter(letter) => unicode.is_word_char(letter) and not cells[at].ends_emoji()
  }
}

// These are combining marks, as accents are, but they only say how an emoji is drawn.
fn Cell.ends_emoji(self) -> Bool { self is :letter('\u{fe0e}' | '\u{fe0f}' | '\u{20e3}') }

pub fn last_in_word(cells: [Cell]) -> Size? {
  claim if result is some(at) { at < cells.size and is_in_word(cells, at) }

  for at in reverse 0..cells.size {
    if is_in_word(cells, at) { return at }
  }

  none
}

pub fn Cell.is_digit(self) -> Bool { self is :letter('0'..='9') }

pub fn is_wordlike(cells: [Cell], at: Int) -> Bool {
  is_in_word(cells, at) or cell_at(cells, at) is :chip(_)
}

pub fn is_blank(cells: [Cell]) -> Bool { cells.all(cell => cell.is_space()) }

// The cell at a position, where a message has a line break beyond each of its ends.
pub fn cell_at(cells: [Cell], at: Int) -> Cell { cells.get(at) else :letter('\n') }

pub fn line_end(cells: [Cell], at: Size) -> Size {
  require at <= cells.size
  claim at <= result <= cells.size and cell_at(cells, result).is_letter('\n')
  claim every i in at..result { not cells[i].is_letter('\n') }

  at + (cells[at..].find_where(cell => cell.is_letter('\n')) else (cells.size - at))
}

// Whether a line has only spaces before this position.
pub fn begins_line(cells: [Cell], at: Size) -> Bool {
  nearest = cells[..at].find_last_where(cell => not cell.is_indent()) else return true
  cells[nearest].is_letter('\n')
}

// Whether a line has only spaces and one list marker before this position, as in "- " or "12) ".
pub fn begins_list_item(cells: [Cell], at: Size) -> Bool {
  last = cells[..at].find_last_where(cell => not cell.is_indent()) else return false
  if last == at - 1 { return false }
  if cells[last] is :letter('-' | '*' | '+') { return begins_line(cells, last) }
  if cells[last] is not :letter('.' | ')') { return false }
  before = cells[..last].find_last_where(cell => not cell.is_digit()) else return last > 0
  before + 1 < last and begins_line(cells, before + 1)
}

// Whether a line has only spaces from this position on.
pub fn ends_line(cells: [Cell], at: Size) -> Bool {
  distance = cells[at..].find_where(cell => not cell.is_indent()) else return true
  cells[at + distance].is_letter('\n')
}

pub fn Cell.is_indent(self) -> Bool { @is_space() and not @is_letter('\n') }

// Whether what comes before a mark leaves it free to open something.
pub fn has_gap_before(cells: [Cell], at: Size) -> Bool {
  previous = cell_at(cells, at - 1)
  previous.is_space() or previous is :letter('(' | '[' | ':')
}
