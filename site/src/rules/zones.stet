// Finds the parts of a message that are code or quotation, where a mention notifies no one.
import ./mention { Mention }
import ./message { Cell, cell_at }

pub type Zone = plain | code | quote

const fence_size = 3

// Returns the zone of each cell. Each pass looks only at what the earlier ones left plain, so a
// quotation mark inside code opens nothing.
pub fn zones_of(cells: [Cell]) -> List<Zone> {
  claim result.size == cells.size

  var zones = List.filled(cells.size, Zone.plain)
  mark_all(edit zones, :code, (_, at) => fence_end(cells, at))
  mark_all(edit zones, :quote, (_, at) => quoted_line_end(cells, at))
  mark_all(edit zones, :code, (marked, at) => code_span_end(cells, marked, at))
  for marks in Marks.all {
    mark_all(edit zones, :quote, (marked, at) => quotation_end(cells, marked, at, marks))
  }

  zones
}

// The mentions that the writer means, and those that she only quotes or shows as code.
pub data Mentions { spoken: List<Mention> = [], quoted: List<Mention> = [] }

pub fn mentions_in(cells: [Cell]) -> Mentions {
  // A mention is spoken just when one of its chips is outside every quotation and all code.
  claim every mention: Mention {
    result.spoken.has(mention) == any at in 0..cells.size {
      cells[at] == :chip(mention) and zones_of(cells)[at] == :plain
    }
  }

  zones = zones_of(cells)
  var found = Mentions {}
  for at, cell in cells {
    :chip(mention) = cell else continue
    edit kind = if zones[at] == :plain { found.spoken } else { found.quoted }
    if not kind.has(mention) { kind.push(mention) }
  }

  found
}

// `end_of` says where the stretch that begins at a position ends, if one does begin there.
fn mark_all(edit zones: List<Zone>, zone: Zone, end_of: fn([Zone], Size) -> Int?) {
  claim zones.size == old zones.size

  var end = 0
  for at in 0..zones.size {
    if zones[at] != :plain { continue }
    if at >= end { end = end_of(zones, at) else continue }
    zones[at] = zone
  }
}

// How many backticks are in the run that begins here. It's 0 in the middle of a run.
fn backticks_at(cells: [Cell], at: Size) -> Int {
  if cell_at(cells, at - 1).is_letter('`') { return 0 }
  cells[at..].find_where(cell => not cell.is_letter('`')) else (cells.size - at)
}

// As in Markdown, a fence that's never closed runs to the end.
fn fence_end(cells: [Cell], start: Size) -> Int? {
  opening = backticks_at(cells, start)
  if opening < fence_size { return none }
  for at in start + 1..cells.size {
    closing = backticks_at(cells, at)
    if closing >= opening { return at + closing }
  }

  cells.size
}

fn quoted_line_end(cells: [Cell], start: Size) -> Int? {
  if not cells[start].is_letter('>') { return none }
  before = cells[..start].last_where(cell => cell.is_letter('\n') or not cell.is_space())
  if before is some(cell) and not cell.is_letter('\n') { return none }
  start + (cells[start..].find_where(cell => cell.is_letter('\n')) else (cells.size - start))
}

fn code_span_end(cells: [Cell], zones: [Zone], start: Size) -> Int? {
  opening = backticks_at(cells, start)
  if opening == 0 { return none }
  for at in start + 1..cells.size {
    if zones[at] == :plain and backticks_at(cells, at) == opening { return at + opening }
  }

  none
}

// A straight mark may pair with a curly one, since pasting and autocorrect mix them.
table Marks | opening: Str | closing: Str {
  german    | "„"          | "“”"
  double    | `"“`         | `"”`
  angled    | "«"          | "»"
  corner    | "「"         | "」"
  single    | "'‘"         | "'’"
}

// A mark that's never closed quotes nothing. Quotations nest, and if there are too few closing
// marks for them all, the last one closes the rest.
fn quotation_end(cells: [Cell], zones: [Zone], start: Size, marks: Marks) -> Int? {
  if not marks.can_open(cells, start) { return none }
  var depth = 1, end: Int? = none
  for at in start + 1..cells.size {
    if zones[at] != :plain { continue }
    can_close = marks.can_close(cells, at)
    if can_close { end = at + 1 }
    if marks.can_open(cells, at) and (not can_close or is_wordlike(cell_at(cells, at + 1))) {
      depth += 1
    } else if can_close {
      depth -= 1
      if depth == 0 { break }
    }
  }

  end
}

// After a word, a straight mark is an apostrophe or inches, as in it's and 27".
fn Marks.can_open(self, cells: [Cell], at: Size) -> Bool {
  :letter(mark) = cells[at] else return false
  @opening.chars.has(mark) and not (mark is '"' | '\'' and is_wordlike(cell_at(cells, at - 1)))
}

// Before a letter, a single mark is an apostrophe.
fn Marks.can_close(self, cells: [Cell], at: Size) -> Bool {
  :letter(mark) = cells[at] else return false
  @closing.chars.has(mark) and not (self == :single and cell_at(cells, at + 1).is_in_word())
}

fn is_wordlike(cell: Cell) -> Bool { cell.is_in_word() or cell is :chip(_) }
