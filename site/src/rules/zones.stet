// Finds the parts of a message that are code or quotation, where a mention notifies no one.
import ./code { snug_span_end, span_end }
import ./fences { Fences, fence_end }
import ./marks { Marks }
import ./mention { Mention }
import ./message { Cell, begins_line, begins_list_item, line_end }
import ./partners { are_a_pair }
import ./quotations { Closers, are_plain, farthest_end }
import ./silence { is_between_marks, is_on_quoted_line, is_silent, may_be_a_pair, may_be_code }
import ./strays { lone_backticks }

pub type Zone = plain | code | quote

// Returns the zone of each cell. Each pass looks only at what the earlier ones left plain, so a
// quotation mark inside code opens nothing.
pub fn zones_of(cells: [Cell]) -> List<Zone> {
  claim result.size == cells.size

  with_quotations(code_and_quoted_lines(cells), cells)
}

pub fn code_and_quoted_lines(cells: [Cell]) -> List<Zone> {
  lone = lone_backticks(cells)
  var zones = blocks_of(cells, Fences(cells, lone))
  mark_spans(edit zones, cells, lone)
  zones
}

// The mentions that the writer means, and those that she only quotes or shows as code.
pub data Mentions { spoken: List<Mention> = [], quoted: List<Mention> = [] }

pub fn Mentions.add(edit self, mention: Mention, zone: Zone) {
  edit kind = if zone == :plain { @spoken } else { @quoted }
  if not kind.has(mention) { kind.push(mention) }
}

pub fn mentions_in(cells: [Cell]) -> Mentions {
  // A mention is spoken just when one of its chips is outside every quotation and all code.
  claim every mention: Mention {
    result.spoken.has(mention) == any at in 0..cells.size {
      cells[at] == :chip(mention) and zones_of(cells)[at] == :plain
    }
  }

  claim every mention: Mention {
    result.quoted.has(mention) == any at in 0..cells.size {
      cells[at] == :chip(mention) and zones_of(cells)[at] != :plain
    }
  }

  zones = zones_of(cells)
  var found = Mentions {}
  for at, cell in cells {
    if cell is :chip(mention) { found.add(mention, zones[at]) }
  }

  found
}

// Finds the fences and the quoted lines.
fn blocks_of(cells: [Cell], fences: Fences) -> List<Zone> {
  claim result.size == cells.size and has_reasons(result, cells)
  claim every start in 0..cells.size {
    if quoted_line_end(cells, start) is some(end) { is_silent(result, start, end) }
  }

  claim every start in 0..cells.size {
    if (start == 0 or result[start - 1] == :plain)
        and fence_end(cells, fences, start) is some(end) {
      is_silent(result, start, end)
    }
  }

  var zones = List.filled(cells.size, Zone.plain)
  for start in 0..cells.size {
    invariant every done in 0..start {
      if (done == 0 or zones[done - 1] == :plain) and fence_end(cells, fences, done) is some(end) {
        is_silent(zones, done, end)
      }
    }

    invariant every at in start..cells.size {
      zones[at] == :plain or (at > 0 and zones[at - 1] != :plain)
    }

    if quoted_line_end(cells, start) is some(end) { mark(edit zones, start, end, :quote) }
    if zones[start] != :plain { continue }
    if fence_end(cells, fences, start) is some(end) { mark(edit zones, start, end, :code) }
  }

  zones
}

fn mark_spans(edit zones: List<Zone>, cells: [Cell], lone: Set<Size>) {
  require zones.size == cells.size
  claim keeps(zones, old zones)
  claim if has_reasons(old zones, cells) { has_reasons(zones, cells) }
  claim every start in 0..cells.size {
    if snug_span_end(cells, start) is some(end) { is_silent(zones, start, end) }
  }

  for start in 0..cells.size {
    if snug_span_end(cells, start) is some(end) { mark(edit zones, start, end, :code) }
  }

  for start in 0..cells.size {
    if zones[start] != :plain { continue }
    end = span_end(cells, start, lone.has(start), at => zones[at] == :plain) else continue
    mark(edit zones, start, end, :code)
  }
}

// Each kind of mark is paired by itself, so an apostrophe can't cut another quotation short.
fn with_quotations(zones: [Zone], cells: [Cell]) -> List<Zone> {
  require zones.size == cells.size
  claim keeps(result, zones)
  claim every at in 0..cells.size {
    result[at] == zones[at] or (result[at] == :quote and is_between_marks(cells, at))
  }

  claim every marks: Marks {
    every close in 0..cells.size {
      every open in 0..close {
        if are_plain(zones, open, close) and are_a_pair(marks, cells, open, close) {
          is_silent(result, open, close)
        }
      }
    }
  }

  closers = Closers(cells, zones)
  var marked: List<Zone> = zones, end: Size = 0
  for at in 0..cells.size {
    invariant end == 0 or any open in 0..at { may_be_a_pair(cells, open, end - 1) }

    invariant every marks: Marks {
      every close in 0..cells.size {
        every open in 0..at {
          if are_plain(zones, open, close) and are_a_pair(marks, cells, open, close) {
            close < end and is_silent(marked, open, min(at, close))
          }
        }
      }
    }

    if zones[at] != :plain { continue }
    end = max(end, farthest_end(cells, zones, closers, at, at < end))
    if at < end { marked[at] = :quote }
  }

  marked
}

fn mark(edit zones: List<Zone>, start: Size, end: Size, zone: Zone) {
  claim zones.size == old zones.size
  claim every at in 0..zones.size {
    zones[at]
      == if start <= at < end and (old zones)[at] == :plain { zone } else { (old zones)[at] }
  }

  for at in start..end {
    if zones[at] == :plain { zones[at] = zone }
  }
}

spec fn has_reasons(zones: [Zone], cells: [Cell]) -> Bool {
  every at in 0..zones.size {
    match zones[at] {
      :plain => true
      :code => may_be_code(cells, at)
      :quote => is_on_quoted_line(cells, at)
    }
  }
}

spec fn keeps(after: [Zone], before: [Zone]) -> Bool {
  after.size == before.size
    and every at in 0..before.size { before[at] == :plain or after[at] == before[at] }
}

fn quoted_line_end(cells: [Cell], start: Size) -> Size? {
  if cells[start].is_letter('>') and (begins_line(cells, start) or begins_list_item(cells, start)) {
    line_end(cells, start)
  } else {
    none
  }
}
