// Finds the parts of a message that are code or quotation, where a mention notifies no one.
import ./code { fence_end, snug_span_end, span_end }
import ./mention { Mention }
import ./message { Cell, begins_line, cell_at, line_end }

pub type Zone = plain | code | quote

// Returns the zone of each cell. Each pass looks only at what the earlier ones left plain, so a
// quotation mark inside code opens nothing.
pub fn zones_of(cells: [Cell]) -> List<Zone> {
  claim result.size == cells.size

  var zones = blocks_of(cells)
  mark_spans(edit zones, cells)
  for marks in Marks.all {
    mark_all(edit zones, :quote, (marked, at) => quotation_end(cells, marked, at, marks))
  }

  zones
}

// The mentions that the writer means, and those that she only quotes or shows as code.
pub data Mentions { spoken: List<Mention> = [], quoted: List<Mention> = [] }

pub fn mentions_in(cells: [Cell]) -> Mentions {
  // A mention is spoken just when one of its chips is outside every quotation and all code.
  claim every mention: Mention {
    result.spoken.has(mention) == any at in 0..cells.size {
      cells[at] == :chip(mention) and zones_of(cells)[at] == :plain
    }
  }

  zones = zones_of(cells)
  var found = Mentions {}
  for at, cell in cells {
    :chip(mention) = cell else continue
    edit kind = if zones[at] == :plain { found.spoken } else { found.quoted }
    if not kind.has(mention) { kind.push(mention) }
  }

  found
}

// Finds the fences and the quoted lines.
fn blocks_of(cells: [Cell]) -> List<Zone> {
  var zones = List.filled(cells.size, Zone.plain)
  for start in 0..cells.size {
    if quoted_line_end(cells, start) is some(end) { mark(edit zones, start, end, :quote) }
    if zones[start] != :plain { continue }
    if fence_end(cells, start) is some(end) { mark(edit zones, start, end, :code) }
  }

  zones
}

fn mark_spans(edit zones: List<Zone>, cells: [Cell]) {
  for start in 0..cells.size {
    if snug_span_end(cells, start) is some(end) { mark(edit zones, start, end, :code) }
  }

  for start in 0..cells.size {
    if zones[start] != :plain { continue }
    end = span_end(cells, start, at => zones[at] == :plain) else continue
    mark(edit zones, start, end, :code)
  }
}

fn mark(edit zones: List<Zone>, start: Size, end: Size, zone: Zone) {
  for at in start..end {
    if zones[at] == :plain { zones[at] = zone }
  }
}

// `end_of` says where the stretch that begins at a position ends, if one does begin there.
fn mark_all(edit zones: List<Zone>, zone: Zone, end_of: fn([Zone], Size) -> Int?) {
  claim zones.size == old zones.size

  var end = 0
  for at in 0..zones.size {
    if zones[at] != :plain { continue }
    if at >= end { end = end_of(zones, at) else continue }
    zones[at] = zone
  }
}

fn quoted_line_end(cells: [Cell], start: Size) -> Size? {
  if cells[start].is_letter('>') and begins_line(cells, start) {
    line_end(cells, start)
  } else {
    none
  }
}

// A straight mark may pair with a curly one, since pasting and autocorrect mix them.
table Marks | opening: Str | closing: Str {
  german    | "„"          | "“”"
  double    | `"“`         | `"”`
  angled    | "«"          | "»"
  corner    | "「"         | "」"
  single    | "'‘"         | "'’"
}

// A mark that's never closed quotes nothing. Quotations nest, and if there are too few closing
// marks for them all, the last one closes the rest.
fn quotation_end(cells: [Cell], zones: [Zone], start: Size, marks: Marks) -> Int? {
  if not marks.can_open(cells, start) { return none }
  var depth = 1, end: Int? = none
  for at in start + 1..cells.size {
    if zones[at] != :plain { continue }
    can_close = marks.can_close(cells, at)
    if can_close { end = at + 1 }
    if marks.can_open(cells, at) and (not can_close or is_wordlike(cell_at(cells, at + 1))) {
      depth += 1
    } else if can_close {
      depth -= 1
      if depth == 0 { break }
    }
  }

  end
}

// After a word, a straight mark is an apostrophe or inches, as in it's and 27".
fn Marks.can_open(self, cells: [Cell], at: Size) -> Bool {
  :letter(mark) = cells[at] else return false
  @opening.chars.has(mark) and not (mark is '"' | '\'' and is_wordlike(cell_at(cells, at - 1)))
}

// Before a letter, a single mark is an apostrophe.
fn Marks.can_close(self, cells: [Cell], at: Size) -> Bool {
  :letter(mark) = cells[at] else return false
  @closing.chars.has(mark) and not (self == :single and cell_at(cells, at + 1).is_in_word())
}

fn is_wordlike(cell: Cell) -> Bool { cell.is_in_word() or cell is :chip(_) }
