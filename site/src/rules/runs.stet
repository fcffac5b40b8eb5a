// Cuts a message into the pieces that are drawn alike.
import ./field_text { text_of }
import ./mention { Mention }
import ./message { Cell }
import ./zones { Zone, zones_of }

// A chip, or a stretch of letters in one zone.
pub data Run { text: Text, zone: Zone, chip: Mention? }

pub fn runs_of(cells: [Cell]) -> List<Run> {
  zones = zones_of(cells)
  var runs = List<Run>()
  for at, cell in cells {
    chip = if cell is :chip(mention) { some(mention) } else { none }
    continues = runs.last() is some(last) and last.chip is none and last.zone == zones[at]
    if continues and chip is none {
      runs[runs.size - 1].text.add(text_of([cell]))
    } else {
      runs.push(Run { text: text_of([cell]), zone: zones[at], chip })
    }
  }

  runs
}

test "the runs spell what's in the field, so the two line up" (cells: List<Cell>) {
  expect runs_of(cells).map(run => run.text).join("") == text_of(cells)
}
