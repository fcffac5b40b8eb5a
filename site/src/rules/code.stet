// Where code that begins at a position ends, if any does begin there.
import ./after_pick { backticks_hug_pick }
import ./message {
  Cell, begins_line, cell_at, ends_line, has_gap_before, is_padded, is_wordlike, line_end,
  lone_marks,
}
import ./silence {
  are_backticks_in_a_paragraph, is_at, is_bare_tilde_below, is_triple, is_within_line,
}

const fence_size = 3

// How many of the mark are in the run that begins here. It's 0 in the middle of a run.
fn run_at(cells: [Cell], at: Size, mark: Char) -> Size {
  require at < cells.size and mark != '\n'
  claim at + result <= cells.size and every i in at..at + result { cells[i].is_letter(mark) }
  claim (result > 0) == (is_at(cells, at, mark) and not is_at(cells, at - 1, mark))
  claim result == 0 or not is_at(cells, at + result, mark)

  if not cells[at].is_letter(mark) or cell_at(cells, at - 1).is_letter(mark) { return 0 }
  cells[at..].find_where(cell => not cell.is_letter(mark)) else (cells.size - at)
}

fn backticks_at(cells: [Cell], at: Size) -> Size { run_at(cells, at, '`') }

// Tildes count only where they begin a line.
fn tildes_at(cells: [Cell], at: Size) -> Size {
  size = run_at(cells, at, '~')
  if size > 0 and begins_line(cells, at) { size } else { 0 }
}

// What the rest of a message says about each fence of backticks, by its position. It's found once,
// since a search from each of many fences would freeze the page.
pub type Fences {
  unclosed: Set<Size> = Set(),  // No later line ends with as many backticks.
  // The later fences pair up if it opens a block, and not if it closes one.
  likely_openings: Set<Size> = Set(),
  strays: Set<Size> = Set(),  // It's a lone mark, with no closing one of its own.
}

type LeftOpen = nothing | backticks | tildes

// A line of tildes alone, and what the fences after it leave open.
data TildeLine { size: Size, left_open: LeftOpen }

// Most messages have none, and are spared the search for words.
pub fn lone_backticks(cells: [Cell]) -> Set<Size> {
  claim every at: Size {
    if result.has(at) { is_padded(cells, at) }
  }

  for at, cell in cells {
    if cell is :letter('`') and is_padded(cells, at) { return lone_marks(cells) }
  }

  Set()
}

pub fn Fences.new(cells: [Cell], lone: Set<Size>) -> Fences {
  claim every at: Size {
    if result.strays.has(at) { lone.has(at) }
  }

  var fences = Fences {}, longest_closing = 0, tilde_lines = List<TildeLine>()

  // The next fence, and the longest later ones that begin a line and that are in this paragraph.
  var next: Size? = none, longest_leading = 0, longest_near = 0

  // What the fences after `at` leave open, if `at` is in prose and if it's in a block of backticks.
  var from_prose = LeftOpen.nothing, from_code = LeftOpen.backticks
  for at in reverse 0..cells.size {
    if cells[at] is not :letter('`' | '~' | '\n') { continue }
    if cells[at].is_letter('\n') and ends_line(cells, at + 1) { longest_near = 0 }
    (backticks, tildes) = (backticks_at(cells, at), tildes_at(cells, at))
    if backticks >= fence_size {
      // A stray is left out of the count, unless it turns out to close a fence in its line.
      if next is some(later) and fences.strays.has(later) and share_a_line(cells, at, later) {
        (from_prose, from_code) = (from_code, from_prose)
      }

      is_unclosed = backticks > max(longest_closing, max(longest_leading, longest_near))
      is_left_over = (from_prose == :nothing or from_code == :backticks)
        and not (next is some(later) and surely_closes(cells, lone, at, later))
      (next, longest_near) = (at, max(longest_near, backticks))
      if lone.has(at) and (is_unclosed or is_left_over) {
        _ = fences.strays.add(at)
        continue
      }

      if begins_line(cells, at) { longest_leading = max(longest_leading, backticks) }
      if backticks > longest_closing { _ = fences.unclosed.add(at) }
      if ends_line(cells, at + backticks) { longest_closing = max(longest_closing, backticks) }
      if from_code != :backticks and from_prose != :nothing { _ = fences.likely_openings.add(at) }
      (from_prose, from_code) = (from_code, from_prose)
    } else if tildes >= fence_size {
      line = TildeLine { size: tildes, left_open: from_prose }
      from_prose = tilde_lines.last_where(later => later.size >= tildes)?.left_open else :tildes
      if not ends_line(cells, at + tildes) { continue }

      // Whatever a shorter line below would close, this one closes first.
      while tilde_lines.last() is some(later) and later.size <= tildes { _ = tilde_lines.pop() }
      tilde_lines.push(line)
    }
  }

  fences
}

fn share_a_line(cells: [Cell], first: Size, second: Size) -> Bool {
  not cells[first..second].has(:letter('\n'))
}

// Whether the next fence closes the one at `start`, however the rest pair up.
fn surely_closes(cells: [Cell], lone: Set<Size>, start: Size, next: Size) -> Bool {
  closing = backticks_at(cells, next)
  if closing < backticks_at(cells, start) { return false }
  is_near = share_a_line(cells, start, next)
  if has_gap_before(cells, next) { return is_near and lone.has(next) }
  is_near or ends_line(cells, next + closing)
}

pub fn fence_end(cells: [Cell], fences: Fences, start: Size) -> Size? {
  backtick_fence_end(cells, fences, start) else tilde_fence_end(cells, start)
}

// Only a line of at least as many tildes alone closes these, and with none they run to the end.
fn tilde_fence_end(cells: [Cell], start: Size) -> Size? {
  require start < cells.size
  claim (result is not none) == (is_triple(cells, start, '~') and begins_line(cells, start))
  claim if result is some(end) and end < cells.size {
    any at in start..end { is_bare_tilde_below(cells, start, at) }
  }

  opening = tildes_at(cells, start)
  if opening < fence_size { return none }
  for at in line_end(cells, start)..cells.size {
    closing = tildes_at(cells, at)
    if closing >= opening and ends_line(cells, at + closing) { return at + closing }
  }

  cells.size
}

// A fence is closed on its first line, or by the first backticks that end a line. Failing those,
// backticks that begin a line will do, and with none it runs to the end.
fn backtick_fence_end(cells: [Cell], fences: Fences, start: Size) -> Size? {
  require start < cells.size
  claim (result is not none)
    == (is_triple(cells, start, '`')
      and not is_at(cells, start - 1, '`')
      and not fences.strays.has(start))
  claim if result is some(end) and end < cells.size and is_at(cells, start + 3, '\n') {
    any at in start + 3..end { is_at(cells, at, '`') and not is_within_line(cells, at) }
  }

  opening = backticks_at(cells, start)
  if opening < fence_size or fences.strays.has(start) { return none }
  var is_first_line = true
  for at in start + 1..cells.size {
    if cells[at].is_letter('\n') { is_first_line = false }
    closing = backticks_at(cells, at)
    if closing < opening { continue }
    if is_first_line { return at + closing }
    if ends_line(cells, at + closing) {
      return if gives_way(cells, fences, start, at) { at - 1 } else { at + closing }
    }

    if fences.unclosed.has(start) and begins_line(cells, at) { return at + closing }
  }

  cells.size
}

// Backticks in the middle of a sentence may only be talk of a fence. So they stop short of those
// at `next` if those hug no code, and the fences from there on pair up without them.
fn gives_way(cells: [Cell], fences: Fences, start: Size, next: Size) -> Bool {
  require start < cells.size

  if begins_line(cells, start) or ends_line(cells, start + backticks_at(cells, start)) {
    return false
  }

  has_gap_before(cells, next) and fences.likely_openings.has(next)
}

// Backticks that hug some words on one line are a pair, whatever stray ones come before them.
pub fn snug_span_end(cells: [Cell], start: Size) -> Size? {
  claim if result is some(end) { are_backticks_in_a_paragraph(cells, start, end - 1) }

  if cells[start].is_letter('`') and has_gap_before(cells, start) {
    hug_end(cells, start)
  } else {
    none
  }
}

fn hug_end(cells: [Cell], start: Size) -> Size? {
  opening = backticks_at(cells, start)
  if opening == 0 or opening >= fence_size { return none }
  inside = start + opening
  close = inside + try cells[inside..].find_where(cell => cell is :letter('`' | '\n'))
  if cells[inside].is_space() { return none }
  is_picked = is_wordlike(cells, inside) and backticks_hug_pick(cells, close, close + opening)
  if has_gap_before(cells, close) and not is_picked { return none }
  if backticks_at(cells, close) == opening { close + opening } else { none }
}

// Any others pair with the next run of their size in the paragraph. `is_free` says which cells
// aren't part of something else already. A lone run takes neither of two that hug some words.
pub fn span_end(cells: [Cell], start: Size, is_lone: Bool, is_free: fn(Size) -> Bool) -> Size? {
  claim if result is some(end) { are_backticks_in_a_paragraph(cells, start, end - 1) }

  opening = backticks_at(cells, start)
  if opening == 0 { return none }
  var taken_until = 0
  for at in start + 1..cells.size {
    if cells[at].is_letter('\n') and ends_line(cells, at + 1) { return none }
    if at < taken_until or not is_free(at) or backticks_at(cells, at) != opening { continue }
    if is_lone and hug_end(cells, at) is some(end) {
      taken_until = end
    } else {
      return at + opening
    }
  }

  none
}
