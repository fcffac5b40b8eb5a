// Puts one group in the place of other mentions, so that the sentence still reads.
import ../directory/groups { Group }
import ./field_text { text_of }
import ./mention { Mention }
import ./message { Cell, letters, line_end }
import ./zones { zones_of }

pub spec fn line_breaks(cells: [Cell]) -> Int { cells.count(cell => cell == :letter('\n')) }

pub fn with_group(cells: [Cell], replaced: [Mention], group: Group) -> List<Cell> {
  claim line_breaks(result) == line_breaks(cells)

  chip = Cell.chip(:group(group))
  places = places_of(cells, replaced)
  (some(first), some(last)) = (places.first(), places.last()) else return cells
  if line_end(cells, first) > last and is_one_list(cells, places) {
    return cells[..first] + [chip] + cells[last + 1..]
  }

  // Names that are apart, or on different lines, may each have their own request, so they stay, as
  // text.
  var reworded = List<Cell>()
  for at, cell in cells {
    invariant line_breaks(reworded) == line_breaks(cells[..at])

    if not places.has(at) {
      reworded.push(cell)
    } else if cell is :chip(:person(person)) {
      reworded += letters(person.label())
      if at == first { reworded += letters(" (") + [chip] + letters(")") }
    } else {
      reworded.push(chip)
    }
  }

  reworded
}

// What's quoted is someone else's words, and is left as it is.
fn places_of(cells: [Cell], mentions: [Mention]) -> List<Size> {
  claim every place in result { place < cells.size and cells[place] is :chip(_) }
  claim every later in 0..result.size { result[0] <= result[later] }

  var places = List<Size>()
  for at, zone in zones_of(cells) {
    if zone == :plain and cells[at] is :chip(mention) and mentions.has(mention) { places.push(at) }
  }

  places
}

fn is_one_list(cells: [Cell], places: [Size]) -> Bool {
  for i in 1..places.size {
    between = text_of(cells[places[i - 1] + 1..places[i]])
    if between.trim() is not "" | "," | "and" | ", and" | "&" { return false }
  }

  true
}
