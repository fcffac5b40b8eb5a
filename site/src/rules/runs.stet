// Cuts a message into the pieces that are drawn alike.
import ./field_text { text_of }
import ./mention { Mention }
import ./message { Cell }
import ./outgoing { Outgoing }
import ./typed_names { TypedName, typed_names }
import ./zones { Zone }

// A chip, a typed name that counts, or a stretch of other letters in one zone.
pub data Run { text: Text, zone: Zone, mention: Mention? = none, is_typed: Bool = false }

pub fn runs_of(cells: [Cell], names: [TypedName]) -> List<Run> {
  zones = Outgoing.with_names(cells, names).draft_zones()
  counted = Map.of(names.filter(name => name.mention() is not none), name => (name.start, name))
  var runs = List<Run>(), name_end = 0
  for at, cell in cells {
    if at < name_end { continue }
    zone = zones[at]
    if counted.get(at) is some(name) {
      name_end = name.end
      runs.push(Run {
        text: text_of(cells[at..name_end]),
        zone,
        mention: name.mention(),
        is_typed: true,
      })
    } else if cell is :chip(mention) {
      runs.push(Run { text: text_of([cell]), zone, mention })
    } else if runs.last() is some(last) and last.mention is none and last.zone == zone {
      runs[runs.size - 1].text.add(text_of([cell]))
    } else {
      runs.push(Run { text: text_of([cell]), zone })
    }
  }

  runs
}

test "the runs spell what's in the field, so the two line up" (cells: List<Cell>) {
  expect runs_of(cells, typed_names(cells)).map(run => run.text).join("") == text_of(cells)
}
