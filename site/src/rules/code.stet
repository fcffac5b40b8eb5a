// Where a span of code ends, if one begins at a position. Blocks of code are in fences.stet.
import ./after_pick { backticks_hug_pick }
import ./fences { fence_size }
import ./message { Cell, cell_at, ends_line, has_gap_before, is_wordlike }
import ./silence { are_backticks_in_a_paragraph, is_at }

// How many of the mark are in the run that begins here. It's 0 in the middle of a run.
pub fn run_at(cells: [Cell], at: Size, mark: Char) -> Size {
  require at < cells.size and mark != '\n'
  claim at + result <= cells.size and every i in at..at + result { cells[i].is_letter(mark) }
  claim (result > 0) == (is_at(cells, at, mark) and not is_at(cells, at - 1, mark))
  claim result == 0 or not is_at(cells, at + result, mark)

  if not cells[at].is_letter(mark) or cell_at(cells, at - 1).is_letter(mark) { return 0 }
  cells[at..].find_where(cell => not cell.is_letter(mark)) else (cells.size - at)
}

pub fn backticks_at(cells: [Cell], at: Size) -> Size { run_at(cells, at, '`') }

// Backticks that hug some words on one line are a pair, whatever stray ones come before them.
pub fn snug_span_end(cells: [Cell], start: Size) -> Size? {
  claim if result is some(end) { are_backticks_in_a_paragraph(cells, start, end - 1) }

  if cells[start].is_letter('`') and has_gap_before(cells, start) {
    hug_end(cells, start)
  } else {
    none
  }
}

fn hug_end(cells: [Cell], start: Size) -> Size? {
  opening = backticks_at(cells, start)
  if opening == 0 or opening >= fence_size { return none }
  inside = start + opening
  close = inside + try cells[inside..].find_where(cell => cell is :letter('`' | '\n'))
  if cells[inside].is_space() { return none }
  is_picked = is_wordlike(cells, inside) and backticks_hug_pick(cells, close, close + opening)
  if has_gap_before(cells, close) and not is_picked { return none }
  if backticks_at(cells, close) == opening { close + opening } else { none }
}

// Any others pair with the next run of their size in the paragraph. `is_free` says which cells
// aren't part of something else already. A lone run takes neither of two that hug some words.
pub fn span_end(cells: [Cell], start: Size, is_lone: Bool, is_free: fn(Size) -> Bool) -> Size? {
  claim if result is some(end) { are_backticks_in_a_paragraph(cells, start, end - 1) }

  opening = backticks_at(cells, start)
  if opening == 0 { return none }
  var taken_until = 0
  for at in start + 1..cells.size {
    if cells[at].is_letter('\n') and ends_line(cells, at + 1) { return none }
    if at < taken_until or not is_free(at) or backticks_at(cells, at) != opening { continue }
    if is_lone and hug_end(cells, at) is some(end) {
      taken_until = end
    } else {
      return at + opening
    }
  }

  none
}
