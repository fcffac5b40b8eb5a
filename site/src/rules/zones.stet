// Finds the parts of a message that are code or quotation, where a mention notifies no one.
import ./code { fence_end, snug_span_end, span_end }
import ./mention { Mention }
import ./message { Cell, begins_line, line_end }
import ./quotations { Marks, is_quotation_mark }

pub type Zone = plain | code | quote

// Returns the zone of each cell. Each pass looks only at what the earlier ones left plain, so a
// quotation mark inside code opens nothing.
pub fn zones_of(cells: [Cell]) -> List<Zone> {
  claim result.size == cells.size

  var zones = blocks_of(cells)
  mark_spans(edit zones, cells)
  with_quotations(zones, cells)
}

// The mentions that the writer means, and those that she only quotes or shows as code.
pub data Mentions { spoken: List<Mention> = [], quoted: List<Mention> = [] }

pub fn mentions_in(cells: [Cell]) -> Mentions {
  // A mention is spoken just when one of its chips is outside every quotation and all code.
  claim every mention: Mention {
    result.spoken.has(mention) == any at in 0..cells.size {
      cells[at] == :chip(mention) and zones_of(cells)[at] == :plain
    }
  }

  zones = zones_of(cells)
  var found = Mentions {}
  for at, cell in cells {
    :chip(mention) = cell else continue
    edit kind = if zones[at] == :plain { found.spoken } else { found.quoted }
    if not kind.has(mention) { kind.push(mention) }
  }

  found
}

// Finds the fences and the quoted lines.
fn blocks_of(cells: [Cell]) -> List<Zone> {
  var zones = List.filled(cells.size, Zone.plain)
  for start in 0..cells.size {
    if quoted_line_end(cells, start) is some(end) { mark(edit zones, start, end, :quote) }
    if zones[start] != :plain { continue }
    if fence_end(cells, start) is some(end) { mark(edit zones, start, end, :code) }
  }

  zones
}

fn mark_spans(edit zones: List<Zone>, cells: [Cell]) {
  for start in 0..cells.size {
    if snug_span_end(cells, start) is some(end) { mark(edit zones, start, end, :code) }
  }

  for start in 0..cells.size {
    if zones[start] != :plain { continue }
    end = span_end(cells, start, at => zones[at] == :plain) else continue
    mark(edit zones, start, end, :code)
  }
}

// Each kind of mark is paired by itself, so an apostrophe can't cut another quotation short.
fn with_quotations(zones: [Zone], cells: [Cell]) -> List<Zone> {
  var marked: List<Zone> = zones, end: Size = 0
  for at, cell in cells {
    if zones[at] != :plain { continue }
    if is_quotation_mark(cell) {
      is_nested = at < end
      for marks in Marks.all {
        end = max(end, marks.quotation_end(cells, zones, at, is_nested) else 0)
      }
    }

    if at < end { marked[at] = :quote }
  }

  marked
}

fn mark(edit zones: List<Zone>, start: Size, end: Size, zone: Zone) {
  for at in start..end {
    if zones[at] == :plain { zones[at] = zone }
  }
}

fn quoted_line_end(cells: [Cell], start: Size) -> Size? {
  if cells[start].is_letter('>') and begins_line(cells, start) {
    line_end(cells, start)
  } else {
    none
  }
}
