// A message that's being written. The browser edits plain text, and this turns each of its edits
// into one on whole cells.
import ./field_text { cells_of, offset_of, positions_around, text_of }
import ./mention { Mention }
import ./message { Cell, cell_at, letters }

// The cells from `start` up to `end` are selected.
pub data Draft { cells: List<Cell> = [], start: Size = 0, end: Size = 0 }
  where start <= end <= cells.size

pub data Edit { start: Size, end: Size, inserted: List<Cell> } where start <= end

pub fn Draft.new(cells: [Cell]) -> Draft { Draft { cells, start: cells.size, end: cells.size } }

pub fn Draft.after(self, change: Edit) -> Draft {
  require change.end <= @cells.size

  // Every chip outside the edit stays, and stands for whom it did.
  claim result.cells == @cells[..change.start] + change.inserted + @cells[change.end..]
  claim result.start == result.end == change.start + change.inserted.size

  caret = change.start + change.inserted.size
  Draft {
    cells: @cells[..change.start] + change.inserted + @cells[change.end..],
    start: caret,
    end: caret,
  }
}

// The sides of a chip that get a space.
pub data Spacing { before: Bool = false, after: Bool = false }

// The cells from `start` up to `end`.
pub data Span { start: Size, end: Size } where start <= end

// Puts a chip in the span's place, and keeps the caret where it was in the rest of the text. If
// anything has been typed since the span, the chip gets no spaces. One that's already after it
// isn't doubled.
pub fn Draft.with_chip(self, mention: Mention, span: Span, spacing: Spacing = Spacing {}) -> Draft {
  require span.end <= @cells.size
  claim has_chip_for(result.cells, @cells, span, mention)
  claim if spacing == Spacing {} {
    result.cells == @cells[..span.start] + [Cell.chip(mention)] + @cells[span.end..]
  }

  typed_since = max(0, @end - span.end)
  spaces = if typed_since == 0 { spacing } else { Spacing {} }
  var inserted: List<Cell> = [:chip(mention)]
  if spaces.before { inserted.insert(0, :letter(' ')) }
  if spaces.after { inserted.push(:letter(' ')) }
  end = if spaces.after and cell_at(@cells, span.end).is_letter(' ') {
    span.end + 1
  } else {
    span.end
  }

  caret = if @end <= span.start < span.end {
    @end
  } else {
    span.start + inserted.size + typed_since
  }

  Draft { cells: @cells[..span.start] + inserted + @cells[end..], start: caret, end: caret }
}

// All that's before and after the span stays, and only spaces are added beside the chip.
pub spec fn has_chip_for(after: [Cell], before: [Cell], span: Span, mention: Mention) -> Bool {
  rest = after.size - (before.size - span.end)
  span.start < rest <= after.size
    and after[..span.start] == before[..span.start]
    and after[rest..] == before[span.end..]
    and any chip_at in span.start..rest {
      every at in span.start..rest {
        after[at] == if at == chip_at { Cell.chip(mention) } else { Cell.letter(' ') }
      }
    }
}

// Works out the edit that left `text` in the field. The texts alone can't tell which of two like
// chips was deleted, so this also needs where the selection began before the edit, and the caret
// after it.
pub fn edit_between(cells: [Cell], text: Str, old_caret: Size, caret: Size) -> Edit {
  (before, after) = (letters(text_of(cells)), letters(text))
  tail = shared_start(before.reversed(), after[min(caret, after.size)..].reversed())
  head = min(old_caret, shared_start(before[..before.size - tail], after[..after.size - tail]))
  start = positions_around(cells, head).0
  end = positions_around(cells, before.size - tail).1
  typed = after[head..after.size - tail]

  // Deleting any of a chip deletes it all, and typing inside one types after it.
  if typed.is_empty() and head + tail < before.size { return Edit { start, end, inserted: [] } }
  if head + tail == before.size {
    return Edit { start: end, end, inserted: cells_of(text_of(typed)) }
  }

  // If autocorrect has rewritten part of a chip, the whole of it is read again, and becomes text.
  kept = before.size - offset_of(cells, end)
  Edit {
    start,
    end,
    inserted: cells_of(text_of(after[offset_of(cells, start)..after.size - kept])),
  }
}

fn shared_start(first: [Cell], second: [Cell]) -> Size {
  var size = 0
  while size < min(first.size, second.size) and first[size] == second[size] { size += 1 }
  size
}

// Follows the field's selection, moving any end that's inside a chip to one of its edges.
// `stepped_from` is where that end was, if an arrow key has moved it along the line.
pub fn Draft.selecting(self, from: Int, to: Int, stepped_from: Size? = none) -> Draft {
  claim result.cells == @cells

  (first, second) = (@snapped(from, stepped_from), @snapped(to, stepped_from))
  Draft { cells: @cells, start: min(first, second), end: max(first, second) }
}

// A step into a chip, by a letter or a word, carries on to its far side. Any other move goes to the
// nearer side.
fn Draft.snapped(self, offset: Int, stepped_from: Size?) -> Size {
  (left, right) = positions_around(@cells, offset)
  if left == right { return left }
  (from_left, from_right) = (offset - offset_of(@cells, left), offset_of(@cells, right) - offset)
  if from_left == 1 and [@start, @end].has(left) { return right }
  if from_right == 1 and [@start, @end].has(right) { return left }

  // A step that has only reached the padding was over the word beside the chip, as on Windows.
  if stepped_from is some(origin) {
    if origin <= left and from_left > 1 { return right }
    if origin >= right and from_right > 1 { return left }
  }

  if from_left < from_right { left } else { right }
}
