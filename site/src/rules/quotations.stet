// Where a quotation that begins at a position ends, if one does begin there.
import ./after_pick { may_close_after_pick, surely_closes_after_pick }
import ./marks { Marks, has_three, is_quotation_mark }
import ./message { Cell, cell_at, is_in_word }
import ./partners { Partners, are_a_pair, are_in_order }
import ./silence { may_be_a_pair }
import ./strays { is_padded, stray_marks }
import ./zones { Zone }

// A message's closing marks. They're found once, since a search from each of many unclosed marks
// would freeze the page. `last_triples` has the last three of each straight mark that can close,
// and `strays` the lone marks that have no closing mark of their own.
pub type Closers {
  kinds: List<Partners>,
  last_triples: Map<Cell, Size>,
  strays: Set<(Marks, Size)>,
} where kinds.size == Marks.all.size

pub fn Closers.new(cells: [Cell], zones: [Zone]) -> Closers {
  require cells.size == zones.size
  claim result.fit(cells, zones)

  var places = List<Size>(), last_triples = Map<Cell, Size>()
  for at, cell in cells {
    invariant are_in_order(places, cells) and every place in places { place < at }
    invariant every done in 0..at {
      if is_quotation_mark(cells[done]) and zones[done] == :plain { places.has(done) }
    }

    if not is_quotation_mark(cell) or zones[at] != :plain { continue }
    places.push(at)
    if closes_triple(cells, at, cell) { last_triples[cell] = at }
  }

  kinds = Marks.all.map(marks => Partners(marks, cells, places))
  prove every marks: Marks {
    every close in 0..cells.size {
      every open in 0..close {
        if places.has(open) and places.has(close) and are_a_pair(marks, cells, open, close) {
          kinds[Int(marks)].sure.get(open) == close
        }
      }
    }
  }

  prove every marks: Marks {
    every close in 0..cells.size {
      every open in 0..close {
        if are_plain(zones, open, close) and are_a_pair(marks, cells, open, close) {
          kinds[Int(marks)].sure.get(open) == close
        }
      }
    }
  }

  Closers { kinds, last_triples, strays: stray_marks(cells, places, kinds) }
}

// They're all closing marks, and no pair in the prose is missed.
pub spec fn Closers.fit(self, cells: [Cell], zones: [Zone]) -> Bool {
  (every stray in @strays { is_padded(cells, stray.1) }) and every marks: Marks {
    @of(marks).all_close(marks, cells) and every close in 0..cells.size {
      every open in 0..close {
        if are_plain(zones, open, close) and are_a_pair(marks, cells, open, close) {
          @of(marks).sure.get(open) == close
        }
      }
    }
  }
}

fn Closers.of(self, marks: Marks) -> read Partners { @kinds[Int(marks)] }

// Tries each kind of mark, and returns 0 if none has a quotation at `start`. Only the cells that
// are plain in `zones` are looked at. `is_nested` says that `start` is in an earlier quotation.
pub fn farthest_end(
  cells: [Cell],
  zones: [Zone],
  closers: Closers,
  start: Size,
  is_nested: Bool,
) -> Size {
  require start < cells.size == zones.size
  proved require closers.fit(cells, zones)
  claim every marks: Marks {
    every close in start + 1..cells.size {
      if are_plain(zones, start, close) and are_a_pair(marks, cells, start, close) {
        result > close
      }
    }
  }

  claim result == 0 or may_be_a_pair(cells, start, result - 1)

  if not is_quotation_mark(cells[start]) { return 0 }
  var end: Size = if is_nested { 0 } else { triple_end(cells, zones, closers, start) else 0 }
  for done, marks in Marks.all {
    invariant every earlier: Marks {
      every close in start + 1..cells.size {
        if Int(earlier) < done
            and are_plain(zones, start, close)
            and are_a_pair(earlier, cells, start, close) {
          end > close
        }
      }
    }

    end = max(end, quotation_end(marks, cells, closers, start, is_nested) else 0)
  }

  end
}

// Three straight marks in a row are closed by the next three.
fn triple_end(cells: [Cell], zones: [Zone], closers: Closers, start: Size) -> Size? {
  require start < cells.size == zones.size
  claim if result is some(end) { may_be_a_pair(cells, start, end - 1) }

  mark = cells[start]
  if not has_three(cells, start, mark) { return none }
  last = try closers.last_triples.get(mark)
  for at in start + 3..=last {
    if zones[at] == :plain and closes_triple(cells, at, mark) { return at + 3 }
  }

  none
}

fn closes_triple(cells: [Cell], at: Size, mark: Cell) -> Bool {
  has_three(cells, at, mark) and not is_in_word(cells, at + 3)
}

fn quotation_end(
  marks: Marks,
  cells: [Cell],
  closers: Closers,
  start: Size,
  is_nested: Bool,
) -> Size? {
  require start < cells.size
  proved require closers.of(marks).all_close(marks, cells)
  proved require every stray in closers.strays { is_padded(cells, stray.1) }
  claim every close in start + 1..cells.size {
    if are_a_pair(marks, cells, start, close) and closers.of(marks).sure.get(start) == close {
      result is some(end) and end == close + 1
    }
  }

  claim if result is some(end) { may_be_a_pair(cells, start, end - 1) }

  if not marks.can_open(cells, start) or closers.strays.has((marks, start)) { return none }
  partners = closers.of(marks)
  close = if is_nested {
    inner_close(marks, cells, partners, start)
  } else {
    sure_close(marks, cells, partners, start) else likely_close(marks, cells, closers, start)
  }

  (try close) + 1
}

// An inner quotation can carry the silence past the outer one's end, so both its marks have to look
// the part.
fn inner_close(marks: Marks, cells: [Cell], partners: Partners, start: Size) -> Size? {
  looks_open =
    marks.role(cells, start) is :opens | :either | :prefix and not may_be_outer_mark(cells, start)
  if looks_open and partners.sure.get(start) is some(at) and marks.role(cells, at) == :closes {
    at
  } else {
    none
  }
}

// A partner that could hardly be anything but a closing mark.
fn sure_close(marks: Marks, cells: [Cell], partners: Partners, start: Size) -> Size? {
  at = try partners.sure.get(start)
  is_sure = marks.role(cells, at) == :closes or surely_closes_after_pick(marks, cells, partners, at)
  if is_sure { at } else { none }
}

// With no such mark left, a suffix or a mark that faces neither way may do.
fn likely_close(marks: Marks, cells: [Cell], closers: Closers, start: Size) -> Size? {
  partners = closers.of(marks)
  match (marks, marks.role(cells, start)) {
    // The mark in 'til is too unlikely a start to pair with any doubtful one.
    (_, :prefix) => none
    // The mark in `items`' faces backward, and is too unlikely a start to pair with a suffix.
    (:single, :closes) => partners.sure.get(start)
    // This kind can't see straight marks. In `“a" has a 24” screen` it would pass the " that closes
    // the quotation, and pair with the inches. So it gives way to :double, which sees both.
    (:curly, _) if closers.of(:double).sure.has(start) => none
    else => partners.loose.get(start)
      else partners.sure.get(start)
      else last_close(marks, partners, start)
  }
}

// If there are too few closing marks for all the quotations, the last one closes the rest.
fn last_close(marks: Marks, partners: Partners, start: Size) -> Size? {
  if marks.is_lenient and partners.last is some(at) and at > start { at } else { none }
}

// Inside a quotation, this may be one of its own marks: the closing one in “ask @web ”..., or the
// middle one of three.
pub fn may_be_outer_mark(cells: [Cell], at: Size) -> Bool {
  may_close_after_pick(cells, at) or has_three(cells, at - 1, cell_at(cells, at))
}

pub spec fn are_plain(zones: [Zone], open: Size, close: Size) -> Bool {
  open < close < zones.size and zones[open] == :plain and zones[close] == :plain
}
