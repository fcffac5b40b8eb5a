// A message is a list of cells. A chip is one cell, as a letter is, so there's no such thing as
// half of a mention.
import json { Json }
import unicode
import ./mention { Mention }

pub type Cell = letter(Char) | chip(Mention)
pub Cell is Json

pub fn letters(text: Str) -> List<Cell> {
  var cells = List<Cell>()
  for letter in text.chars { cells.push(:letter(letter)) }
  cells
}

pub fn Cell.is_letter(self, letter: Char) -> Bool { self == :letter(letter) }

pub fn Cell.is_space(self) -> Bool { self is :letter(' ' | '\t' | '\n' | '\u{a0}') }

pub fn Cell.is_in_word(self) -> Bool { self is :letter(letter) and unicode.is_word_char(letter) }

pub fn is_blank(cells: [Cell]) -> Bool { cells.all(cell => cell.is_space()) }

// The cell at a position, where a message has a line break beyond each of its ends.
pub fn cell_at(cells: [Cell], at: Int) -> Cell { cells.get(at) else :letter('\n') }
