import ./helpers { written }
import ./marks { is_quotation_mark }

// Searches forward from one mark, which is slow if it's done for each.
fn modeled_partner(cells: [Cell], start: Size, counts_suffixes: Bool) -> Size? {
  var depth = 1
  for at in start + 1..cells.size {
    match Marks.double.role(cells, at) {
      :opens => depth += 1
      :closes | :either => depth -= 1
      :suffix if counts_suffixes => depth -= 1
      else => continue
    }

    if depth == 0 { return at }
    if depth > 4 and not counts_suffixes { return none }
  }

  none
}

table Piece    | spelling: Str {
  opens        | "“a "
  opens_three  | "“a “b “c "
  closes       | "a” "
  closes_three | "a” b” c” "
  either       | `" `
  suffix       | `27" `
}

test "each mark gets the partner that a search from it would find" (
  pieces: List<Piece>,
  counts_suffixes: Bool,
) {
  cells = written(pieces.map(piece => piece.spelling).join(""))
  places = List.filled_by(cells.size, at => Size(at)).filter(at => is_quotation_mark(cells[at]))
  found = partners_of(:double, cells, places, counts_suffixes)
  for at in places {
    expect found.get(at) == modeled_partner(cells, at, counts_suffixes)
  }
}
