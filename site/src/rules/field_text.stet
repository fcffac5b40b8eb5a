// How a message is spelled in the text field. Offsets here count characters.
import ./mention { Mention, all_mentions }
import ./message { Cell, letters }

// A chip is padded and joined with spaces that don't break, so it's never split between lines.
const pad = "\u{a0}"

pub fn chip_text(mention: Mention) -> Text { "{pad}@{mention.label().replace(" ", pad)}{pad}" }

pub fn text_of(cells: [Cell]) -> Text {
  var text = ""
  for cell in cells {
    match cell {
      :letter(letter) => text.push_char(letter)
      :chip(mention) => text.add(chip_text(mention))
    }
  }

  text
}

// Reads text back, so that a chip that's cut and pasted is still the same chip.
pub fn cells_of(text: Str) -> List<Cell> {
  var cells = List<Cell>(), rest = text
  while rest.find_bytes("{pad}@") is some(at) {
    chip = all_mentions.first_where(mention => rest[at..].starts_with(chip_text(mention)))
    cell: Cell = if chip is some(mention) { :chip(mention) } else { :letter('\u{a0}') }
    cells += letters(rest[..at]) + [cell]
    rest = rest[at + text_of([cell]).size..]
  }

  cells + letters(rest)
}

pub fn offset_of(cells: [Cell], position: Size) -> Size { text_of(cells[..position]).char_count() }

// The nearest positions between cells, on each side of an offset. They differ only inside a chip.
pub fn positions_around(cells: [Cell], offset: Int) -> (Size, Size) {
  claim result.0 <= result.1 <= cells.size

  var start = 0
  for at, cell in cells {
    if offset <= start { return (at, at) }
    start += if cell is :chip(mention) { chip_text(mention).char_count() } else { 1 }
    if offset < start { return (at, at + 1) }
  }

  (cells.size, cells.size)
}
