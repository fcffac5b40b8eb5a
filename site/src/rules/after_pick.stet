// What a mark does after a pick. A pick leaves a space after its chip, so the closing mark in
// `"ask @web "...` can't hug its last word, and looks like an opening one. Every allowance for that
// space is here, in the order in which a message is read: how a mark looks, how it pairs, and
// where a quotation ends. None is made for a mark that a word or an at sign follows directly.
import ./marks { Marks, side_after }
import ./message { Cell, cell_at, is_wordlike }
import ./partners { Partners }

// The mark from `start` up to `end` may be a closing one, as in `@web "...` and `@web " ok`.
fn is_between_pick_and_nonword(cells: [Cell], start: Size, end: Int) -> Bool {
  cell_at(cells, start - 2) is :chip(_)
    and cell_at(cells, start - 1).is_letter(' ')
    and not is_wordlike(cells, end)
    and not cell_at(cells, end).is_letter('@')
}

// This is the likelier case of that, where the mark leads into nothing at all, as in `@web " ok`
// and `@web ", ok`.
fn is_between_pick_and_pause(cells: [Cell], start: Size, end: Int) -> Bool {
  if not is_between_pick_and_nonword(cells, start, end) { return false }
  next = cell_at(cells, end)
  next.is_space()
    or (next is :letter(',' | '.' | ';' | ':' | '!' | '?' | ')')
      and cell_at(cells, end + 1).is_space())
}

// Whether a mark is read as if the pick's space weren't there. That matters for those that open a
// quotation in one language and close it in another.
pub fn hugs_pick(marks: Marks, cells: [Cell], at: Size) -> Bool {
  match cells[at] {
    :letter('“' | '‘') => is_between_pick_and_pause(cells, at, at + 1)
    // French pads its opening mark, so `@web « yes »` has to stay free to open.
    :letter('«' | '‹') =>
      marks is :inward | :inward_single and is_between_pick_and_nonword(cells, at, at + 1)
    else => false
  }
}

pub fn backticks_hug_pick(cells: [Cell], start: Size, end: Int) -> Bool {
  is_between_pick_and_pause(cells, start, end)
}

// Whether a mark that looks like an opening one is paired as a closing one. It is unless it has a
// closing mark of its own. `spare` is the next one that no later quotation has taken.
pub fn closes_after_pick(marks: Marks, cells: [Cell], at: Size, spare: Size?) -> Bool {
  is_between_pick_and_nonword(cells, at, at + 1)
    and marks.can_close(cells, at)
    and not (spare is some(own) and marks.role(cells, own) is :closes | :suffix)
}

// Whether a mark that was paired as a closing one is as sure as one that hugs its word. It faces
// neither way, so it has to open no quotation of its own, not even a padded one.
pub fn surely_closes_after_pick(marks: Marks, cells: [Cell], partners: Partners, at: Size) -> Bool {
  if not is_between_pick_and_nonword(cells, at, at + 1) { return false }
  if marks.role(cells, at) == :opens {
    own = partners.loose.get(at) else return true
    return marks.role(cells, own) is not :suffix | :either
  }

  next = partners.sure.get(at) else return true
  marks.role(cells, next) == :either and side_after(cells, next) != :gap
}

// Inside a quotation, such a mark may be that quotation's closing one, so it opens no inner one.
pub fn may_close_after_pick(cells: [Cell], at: Size) -> Bool {
  is_between_pick_and_nonword(cells, at, at + 1)
}
