// A mark that a sentence only talks about, as in "wrap it in ``` next time", is plain text. A mark
// here is a quotation mark or a run of backticks, and each of these says more than the last:
//
// - It's padded if it has a space on each side.
// - It's lone if it's padded, and has words before and after it in its line.
// - It's stray if it's lone, and has no closing mark of its own.
//
// One or two backticks need no list of strays, since `span_end` finds that nothing closes them.
import ./fences { Fence, Tally }
import ./marks { Marks, is_in_triple, side_after }
import ./message { Cell, begins_line, cell_at, ends_line, has_gap_before, is_wordlike }
import ./partners { Partners }

pub fn is_padded(cells: [Cell], at: Size) -> Bool {
  if not cell_at(cells, at - 1).is_indent() { return false }
  var end: Int = at + 1
  while cell_at(cells, at).is_letter('`') and cell_at(cells, end).is_letter('`') { end += 1 }
  cell_at(cells, end).is_indent()
}

// They're found in one pass, since a search from each of many would freeze the page.
fn lone_marks(cells: [Cell]) -> Set<Size> {
  claim every at: Size {
    if result.has(at) { is_padded(cells, at) }
  }

  var found = Set<Size>(), pending = List<Size>(), has_words = false
  for at, cell in cells {
    if cell.is_letter('\n') {
      (pending, has_words) = ([], false)
    } else if is_wordlike(cells, at) {
      while pending.pop() is some(mark) { _ = found.add(mark) }
      has_words = true
    } else if has_words and is_padded(cells, at) {
      pending.push(at)
    }
  }

  found
}

// Most messages have none, and are spared the search for words.
pub fn lone_backticks(cells: [Cell]) -> Set<Size> {
  claim every at: Size {
    if result.has(at) { is_padded(cells, at) }
  }

  for at, cell in cells {
    if cell is :letter('`') and is_padded(cells, at) { return lone_marks(cells) }
  }

  Set()
}

// A lone quotation mark is stray if each later one that could close it belongs to a quotation that
// opens after it. `places` has every quotation mark, and `kinds` their partners for each of
// `Marks`.
pub fn stray_marks(cells: [Cell], places: [Size], kinds: [Partners]) -> Set<(Marks, Size)> {
  claim every stray in result { is_padded(cells, stray.1) }

  var strays = Set<(Marks, Size)>()
  if not places.any(at => is_padded(cells, at)) { return strays }
  lone = lone_marks(cells)
  for marks in Marks.all {
    if not places.any(at => lone.has(at) and marks.can_open(cells, at)) { continue }

    // The later marks that could close one of this kind, and that no quotation has taken.
    var spare = List<Size>()
    for at in reverse places {
      if lone.has(at) and spare.is_empty() { _ = strays.add((marks, at)) }
      if marks.can_close(cells, at) and not is_in_triple(cells, at) { spare.push(at) }
      last_taken = taken_up_to(marks, cells, kinds, at) else continue
      while spare.last() is some(next) and next <= last_taken { _ = spare.pop() }
    }
  }

  strays
}

// A quotation that plainly opens at `at` takes the spare marks up to its own closing one. So does
// one of another kind, if a mark of its own could be mistaken for a spare, as in `" a ”b”`. But not
// if a gap follows its first mark, which may then be the closing one that's wanted, as in
// `„ a “ b”`.
fn taken_up_to(marks: Marks, cells: [Cell], kinds: [Partners], at: Size) -> Size? {
  var farthest: Size? = none
  for other in Marks.all {
    close = plain_partner(other, cells, kinds[Int(other)], at) else continue
    shares_a_mark = marks.can_close(cells, at) or marks.can_close(cells, close)
    if other == marks or (shares_a_mark and side_after(cells, at) != :gap) {
      farthest = max(close, farthest else close)
    }
  }

  farthest
}

// The closing mark of a quotation that plainly opens here.
fn plain_partner(marks: Marks, cells: [Cell], partners: Partners, at: Size) -> Size? {
  if not marks.can_open(cells, at) { return none }
  role = marks.role(cells, at)
  if role != :opens and not (role == :either and side_after(cells, at) == :word) { return none }
  sure = partners.sure.get(at)
  if sure is some(close) and marks.role(cells, close) == :closes { return close }
  partners.loose.get(at) else sure
}

// A lone fence is stray if no later one could close it, or if those that could all pair up without
// it and the next doesn't surely close it.
pub fn stray_fences(cells: [Cell], fences: [Fence], lone: Set<Size>) -> Set<Size> {
  claim every at: Size {
    if result.has(at) { lone.has(at) }
  }

  var strays = Set<Size>()
  if lone.is_empty() { return strays }
  var later = Tally(), next: Fence? = none

  // A later fence could close this one from the start or end of any line, or from this paragraph.
  var longest_at_edge = 0, longest_near = 0
  for fence in reverse fences {
    if fence.mark == :backticks {
      if next?.paragraph != fence.paragraph { longest_near = 0 }
      is_closed = fence.size <= max(longest_at_edge, longest_near)
        and (later.needs_opening()
          or (next is some(closing) and surely_closes(cells, lone, fence, closing)))
      if lone.has(fence.at) and not is_closed { _ = strays.add(fence.at) }

      (next, longest_near) = (fence, max(longest_near, fence.size))
      if begins_line(cells, fence.at) or ends_line(cells, fence.at + fence.size) {
        longest_at_edge = max(longest_at_edge, fence.size)
      }
    }

    later.add(cells, fence, strays.has(fence.at))
  }

  strays
}

// Whether the next fence of backticks closes this one, however the rest pair up.
fn surely_closes(cells: [Cell], lone: Set<Size>, fence: Fence, next: Fence) -> Bool {
  if next.size < fence.size { return false }
  if has_gap_before(cells, next.at) { return next.follows_fence_in_line and lone.has(next.at) }
  next.follows_fence_in_line or ends_line(cells, next.at + next.size)
}
