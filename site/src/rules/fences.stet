// Where a block of code ends, if a fence opens one at a position.
import ./code { backticks_at, run_at }
import ./message { Cell, begins_line, ends_line, has_gap_before, line_end }
import ./silence { is_at, is_bare_tilde_below, is_triple, is_within_line }
import ./strays { stray_fences }

pub const fence_size = 3

pub type FenceMark = backticks | tildes

// `paragraph` counts the blank lines above it.
pub data Fence {
  mark: FenceMark,
  at: Size,
  size: Size,
  paragraph: Int,
  follows_fence_in_line: Bool,  // Only one of backticks counts for this.
}

fn fences_in(cells: [Cell]) -> List<Fence> {
  var found = List<Fence>(), paragraph = 0, follows_fence_in_line = false
  for at, cell in cells {
    if cell is :letter('\n') {
      follows_fence_in_line = false
      if ends_line(cells, at + 1) { paragraph += 1 }
    }

    (mark, size): (FenceMark, Size) = match cell {
      :letter('`') => (:backticks, backticks_at(cells, at))
      :letter('~') => (:tildes, tildes_at(cells, at))
      else => continue
    }

    if size < fence_size { continue }
    found.push(Fence { mark, at, size, paragraph, follows_fence_in_line })
    if mark == :backticks { follows_fence_in_line = true }
  }

  found
}

// Tildes count only where they begin a line.
fn tildes_at(cells: [Cell], at: Size) -> Size {
  size = run_at(cells, at, '~')
  if size > 0 and begins_line(cells, at) { size } else { 0 }
}

// What the rest of a message says about each fence of backticks, by its position. It's found once,
// since a search from each of many fences would freeze the page.
pub type Fences { unclosed: Set<Size>, likely_openings: Set<Size>, strays: Set<Size> }

pub fn Fences.new(cells: [Cell], lone: Set<Size>) -> Fences {
  claim every at: Size {
    if result.strays.has(at) { lone.has(at) }
  }

  fences = fences_in(cells)
  strays = stray_fences(cells, fences, lone)
  Fences {
    unclosed: unclosed_among(cells, fences),
    likely_openings: likely_openings_among(cells, fences, strays),
    strays,
  }
}

// Those for which no later line ends with as many backticks.
fn unclosed_among(cells: [Cell], fences: [Fence]) -> Set<Size> {
  var unclosed = Set<Size>(), longest = 0
  for fence in reverse fences {
    if fence.mark != :backticks { continue }
    if fence.size > longest { _ = unclosed.add(fence.at) }
    if ends_line(cells, fence.at + fence.size) { longest = max(longest, fence.size) }
  }

  unclosed
}

// Those that have to open a block, if the later fences are to pair up.
fn likely_openings_among(cells: [Cell], fences: [Fence], strays: Set<Size>) -> Set<Size> {
  var openings = Set<Size>(), later = Tally()
  for fence in reverse fences {
    if fence.mark == :backticks and later.needs_opening() { _ = openings.add(fence.at) }
    later.add(cells, fence, strays.has(fence.at))
  }

  openings
}

// Counts fences from the end of a message. It knows what those so far would leave open, if the text
// before them were prose and if it were in a block of backticks.
pub type Tally { from_prose: LeftOpen, from_code: LeftOpen, tilde_lines: List<TildeLine> }

type LeftOpen = nothing | backticks | tildes

// A line of tildes alone, and what the fences after it leave open.
data TildeLine { size: Size, left_open: LeftOpen }

pub fn Tally.new() -> Tally {
  Tally { from_prose: :nothing, from_code: :backticks, tilde_lines: [] }
}

// Whether they pair up if a block of backticks opens before them, and not otherwise.
pub fn Tally.needs_opening(self) -> Bool { @from_code != :backticks and @from_prose != :nothing }

// Takes in the fence that comes just before those so far.
pub fn Tally.add(edit self, cells: [Cell], fence: Fence, is_stray: Bool) {
  if fence.mark == :tildes { return @add_tildes(cells, fence) }

  // A stray is left out of the count, unless it may close an earlier fence in its line.
  if not is_stray or fence.follows_fence_in_line {
    (@from_prose, @from_code) = (@from_code, @from_prose)
  }
}

fn Tally.add_tildes(edit self, cells: [Cell], fence: Fence) {
  line = TildeLine { size: fence.size, left_open: @from_prose }
  @from_prose = @tilde_lines.last_where(later => later.size >= fence.size)?.left_open else :tildes
  if not ends_line(cells, fence.at + fence.size) { return }

  // Whatever a shorter line below would close, this one closes first.
  while @tilde_lines.last() is some(later) and later.size <= fence.size { _ = @tilde_lines.pop() }
  @tilde_lines.push(line)
}

pub fn fence_end(cells: [Cell], fences: Fences, start: Size) -> Size? {
  backtick_fence_end(cells, fences, start) else tilde_fence_end(cells, start)
}

// Only a line of at least as many tildes alone closes these, and with none they run to the end.
fn tilde_fence_end(cells: [Cell], start: Size) -> Size? {
  require start < cells.size
  claim (result is not none) == (is_triple(cells, start, '~') and begins_line(cells, start))
  claim if result is some(end) and end < cells.size {
    any at in start..end { is_bare_tilde_below(cells, start, at) }
  }

  opening = tildes_at(cells, start)
  if opening < fence_size { return none }
  for at in line_end(cells, start)..cells.size {
    closing = tildes_at(cells, at)
    if closing >= opening and ends_line(cells, at + closing) { return at + closing }
  }

  cells.size
}

// A fence is closed on its first line, or by the first backticks that end a line. Failing those,
// backticks that begin a line will do, and with none it runs to the end.
fn backtick_fence_end(cells: [Cell], fences: Fences, start: Size) -> Size? {
  require start < cells.size
  claim (result is not none)
    == (is_triple(cells, start, '`')
      and not is_at(cells, start - 1, '`')
      and not fences.strays.has(start))
  claim if result is some(end) and end < cells.size and is_at(cells, start + 3, '\n') {
    any at in start + 3..end { is_at(cells, at, '`') and not is_within_line(cells, at) }
  }

  opening = backticks_at(cells, start)
  if opening < fence_size or fences.strays.has(start) { return none }
  var is_first_line = true
  for at in start + 1..cells.size {
    if cells[at].is_letter('\n') { is_first_line = false }
    closing = backticks_at(cells, at)
    if closing < opening { continue }
    if is_first_line { return at + closing }
    if ends_line(cells, at + closing) {
      return if gives_way(cells, fences, start, at) { at - 1 } else { at + closing }
    }

    if fences.unclosed.has(start) and begins_line(cells, at) { return at + closing }
  }

  cells.size
}

// Backticks in the middle of a sentence may only be talk of a fence. So they stop short of those
// at `next` if those hug no code, and the fences from there on pair up without them.
fn gives_way(cells: [Cell], fences: Fences, start: Size, next: Size) -> Bool {
  require start < cells.size

  if begins_line(cells, start) or ends_line(cells, start + backticks_at(cells, start)) {
    return false
  }

  has_gap_before(cells, next) and fences.likely_openings.has(next)
}
