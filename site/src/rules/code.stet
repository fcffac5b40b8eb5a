// Where code that begins at a position ends, if any does begin there.
import ./message { Cell, begins_line, cell_at, ends_line, has_gap_before, line_end, trails_a_pick }
import ./silence { are_backticks_in_a_paragraph, is_at, is_triple, is_within_line }

const fence_size = 3

// How many of the mark are in the run that begins here. It's 0 in the middle of a run.
fn run_at(cells: [Cell], at: Size, mark: Char) -> Size {
  require at < cells.size and mark != '\n'
  claim at + result <= cells.size and every i in at..at + result { cells[i].is_letter(mark) }
  claim (result > 0) == (is_at(cells, at, mark) and not is_at(cells, at - 1, mark))
  claim result == 0 or not is_at(cells, at + result, mark)

  if not cells[at].is_letter(mark) or cell_at(cells, at - 1).is_letter(mark) { return 0 }
  cells[at..].find_where(cell => not cell.is_letter(mark)) else (cells.size - at)
}

fn backticks_at(cells: [Cell], at: Size) -> Size { run_at(cells, at, '`') }

// Tildes count only where they begin a line.
fn tildes_at(cells: [Cell], at: Size) -> Size {
  size = run_at(cells, at, '~')
  if size > 0 and begins_line(cells, at) { size } else { 0 }
}

pub fn fence_end(cells: [Cell], start: Size) -> Size? {
  backtick_fence_end(cells, start) else tilde_fence_end(cells, start)
}

// Only a line of at least as many tildes alone closes these, and with none they run to the end.
fn tilde_fence_end(cells: [Cell], start: Size) -> Size? {
  if tildes_at(cells, start) < fence_size { return none }
  closing_tildes_end(cells, start) else cells.size
}

fn closing_tildes_end(cells: [Cell], start: Size) -> Size? {
  opening = tildes_at(cells, start)
  for at in line_end(cells, start)..cells.size {
    closing = tildes_at(cells, at)
    if closing >= opening and ends_line(cells, at + closing) { return at + closing }
  }

  none
}

// A fence is closed on its first line, or by the first backticks that end a line. Failing those,
// backticks that begin a line will do, and with none it runs to the end.
fn backtick_fence_end(cells: [Cell], start: Size) -> Size? {
  require start < cells.size
  claim (result is not none) == (is_triple(cells, start, '`') and not is_at(cells, start - 1, '`'))
  claim if result is some(end) and end < cells.size and is_at(cells, start + 3, '\n') {
    any at in start + 3..end { is_at(cells, at, '`') and not is_within_line(cells, at) }
  }

  opening = backticks_at(cells, start)
  if opening < fence_size { return none }
  first_line_end = line_end(cells, start)
  var loose_end: Size? = none
  for at in start + 1..cells.size {
    closing = backticks_at(cells, at)
    if closing < opening { continue }
    if at < first_line_end { return at + closing }
    if ends_line(cells, at + closing) {
      if not gives_way(cells, start, at) { return at + closing }
      return if cells[at - 1].is_space() { at - 1 } else { at }
    }

    if loose_end is none and begins_line(cells, at) { loose_end = at + closing }
  }

  loose_end else cells.size
}

// Backticks in the middle of a sentence may only be talk of a fence. So they stop short of those
// at `next` if the fences from there on pair up without them, and wouldn't with them.
fn gives_way(cells: [Cell], start: Size, next: Size) -> Bool {
  require start < cells.size

  if begins_line(cells, start) or ends_line(cells, start + backticks_at(cells, start)) {
    return false
  }

  left_open(cells, next) != :backticks and left_open(cells, next + 1) != :nothing
}

type Unclosed = nothing | backticks | tildes

// Pairs off the fences from a position on, passing over those in a block of the other kind.
fn left_open(cells: [Cell], from: Size) -> Unclosed {
  var at = from, is_in_backticks = false
  while at < cells.size {
    if not is_in_backticks and tildes_at(cells, at) >= fence_size {
      at = closing_tildes_end(cells, at) else return :tildes
      continue
    }

    if backticks_at(cells, at) >= fence_size { is_in_backticks = not is_in_backticks }
    at += 1
  }

  if is_in_backticks { :backticks } else { :nothing }
}

// Backticks that hug some words on one line are a pair, whatever stray ones come before them.
pub fn snug_span_end(cells: [Cell], start: Size) -> Size? {
  claim if result is some(end) { are_backticks_in_a_paragraph(cells, start, end - 1) }

  opening = backticks_at(cells, start)
  if opening == 0 or opening >= fence_size or not has_gap_before(cells, start) { return none }
  inside = start + opening
  close = inside + try cells[inside..].find_where(cell => cell is :letter('`' | '\n'))
  if cells[inside].is_space() { return none }
  is_picked = cells[inside].is_wordlike() and trails_a_pick(cells, close, close + opening)
  if has_gap_before(cells, close) and not is_picked { return none }
  if backticks_at(cells, close) == opening { close + opening } else { none }
}

// Any others pair with the next run of their size in the paragraph. `is_free` says which cells
// aren't part of something else already.
pub fn span_end(cells: [Cell], start: Size, is_free: fn(Size) -> Bool) -> Size? {
  claim if result is some(end) { are_backticks_in_a_paragraph(cells, start, end - 1) }

  opening = backticks_at(cells, start)
  if opening == 0 { return none }
  for at in start + 1..cells.size {
    if cells[at].is_letter('\n') and ends_line(cells, at + 1) { return none }
    if is_free(at) and backticks_at(cells, at) == opening { return at + opening }
  }

  none
}
