// Pairs each quotation mark with the one that would close it. Each kind is paired by itself.
import ./after_pick { closes_after_pick }
import ./marks { Marks }
import ./message { Cell }
import ./quotations { may_be_outer_mark }
import ./strays { is_padded }

// For one kind of mark, by position.
pub data Partners {
  sure: Map<Size, Size> = Map(),   // Each mark's partner, if no suffix counts as a closing mark.
  loose: Map<Size, Size> = Map(),  // Each mark's partner, if they all do.
  last: Size? = none,              // The last mark that can close.
}

pub fn Partners.new(marks: Marks, cells: [Cell], places: [Size]) -> Partners {
  proved require are_in_order(places, cells)
  claim result.all_close(marks, cells)
  claim every close in 0..cells.size {
    every open in 0..close {
      if places.has(open) and places.has(close) and are_a_pair(marks, cells, open, close) {
        result.sure.get(open) == close
      }
    }
  }

  if not places.any(at => marks.can_open(cells, at)) { return Partners {} }
  sure = partners_of(marks, cells, places)
  prove every close in places {
    every open in places {
      if are_a_pair(marks, cells, open, close) { sure.get(open) == close }
    }
  }

  Partners {
    sure,
    loose: partners_of(marks, cells, places, counts_suffixes: true),
    last: places.last_where(at => marks.can_close(cells, at)),
  }
}

pub spec fn Partners.all_close(self, marks: Marks, cells: [Cell]) -> Bool {
  are_closing(marks, cells, @sure)
    and are_closing(marks, cells, @loose)
    and if @last is some(at) { at < cells.size and marks.can_close(cells, at) }
}

spec fn are_closing(marks: Marks, cells: [Cell], partners: Map<Size, Size>) -> Bool {
  every start, at in partners { start < at < cells.size and marks.can_close(cells, at) }
}

pub spec fn are_in_order(places: [Size], cells: [Cell]) -> Bool {
  every later in 0..places.size {
    places[later] < cells.size and every earlier in 0..later { places[earlier] < places[later] }
  }
}

// Two marks with nothing between them that's surely a mark of their kind. A first one with a
// space on each side may be stray.
pub spec fn are_a_pair(marks: Marks, cells: [Cell], open: Size, close: Size) -> Bool {
  open < close < cells.size
    and not is_padded(cells, open)
    and not may_be_outer_mark(cells, open)
    and marks.role(cells, open) is :opens | :either | :prefix
    and marks.role(cells, close) == :closes
    and every at in open + 1..close { marks.role(cells, at) is :prefix | :suffix | :text }
}

// If quotations seem to nest deeper than this, the suffixes must have been closing them.
const deepest_likely_nesting = 4

// A closing mark, and how deep quotations nest on the way to it.
data Waiting { at: Size, depth: Int = 1 }

// Finds the mark that would close one at each of `places`, past any quotations that nest inside it.
fn partners_of(
  marks: Marks,
  cells: [Cell],
  places: [Size],
  counts_suffixes: Bool = false,
) -> Map<Size, Size> {
  proved require are_in_order(places, cells)

  claim are_closing(marks, cells, result)
  claim every close in places {
    every open in places {
      if not counts_suffixes and are_a_pair(marks, cells, open, close) { result.get(open) == close }
    }
  }

  var found = Map<Size, Size>(), waiting = List<Waiting>()
  for left, at in reverse places {
    invariant are_closing(marks, cells, found)
    invariant every next in waiting {
      next.at < cells.size
        and marks.can_close(cells, next.at)
        and every i in 0..left { places[i] < next.at }
    }

    invariant every close in left..places.size {
      every open in 0..close {
        if not counts_suffixes and are_a_pair(marks, cells, places[open], places[close]) {
          if open < left {
            waiting.last() == Waiting { at: places[close] }
          } else {
            found.get(places[open]) == places[close]
          }
        }
      }
    }

    if waiting.last() is some(next) and (counts_suffixes or next.depth <= deepest_likely_nesting) {
      found[at] = next.at
    }

    match marks.role(cells, at) {
      :opens if closes_after_pick(marks, cells, at, waiting.last()?.at) =>
        waiting.push(Waiting { at })
      :opens => if waiting.pop() is some(inner) and waiting.pop() is some(outer) {
        waiting.push(Waiting { ..outer, depth: max(outer.depth, inner.depth + 1) })
      }
      :closes | :either => waiting.push(Waiting { at })
      :suffix if counts_suffixes => waiting.push(Waiting { at })
      else => {}
    }
  }

  found
}
