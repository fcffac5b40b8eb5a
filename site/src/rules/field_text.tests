import ./helpers { written }

test "every chip reads back as itself" {
  cells = all_mentions.map(mention => Cell.chip(mention))
  expect cells_of(text_of(cells)) == cells
}

test "any message reads back as itself" (cells: List<Cell>) {
  expect cells_of(text_of(cells)) == cells
}

test "text that only looks like a chip stays text" {
  text = each("\u{a0}@Alex\u{a0}Kim\u{a0}", "\u{a0}@", "\u{a0}@web")
  expect cells_of(text) == letters(text)
}

test "an offset inside a chip lies between its edges" {
  cells = written("é[ux]!")
  found = [0, 1, 2, 5, 6, 7, 99].map(offset => positions_around(cells, offset))
  expect found == [(0, 0), (1, 1), (1, 2), (1, 2), (2, 2), (3, 3), (3, 3)]
}
