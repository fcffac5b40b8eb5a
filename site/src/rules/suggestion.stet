// Suggests the smallest group that covers everyone whom the writer has named. It takes the place
// of the wider groups that they're in, or if she has mentioned none of those, of the names.
import ../directory/channels { Roster }
import ../directory/groups { Group }
import ../directory/people { Person, writer }
import ./audience { Audience, Setting }
import ./mention { Mention }
import ./message { Cell }
import ./rewording { with_group }
import ./zones { mentions_in }

// `cells` is the message as it would be, and `audience` is who would hear that.
pub data Suggestion { group: Group, replaced: List<Mention>, cells: List<Cell>, audience: Audience }

const smallest_first = Group.all.sorted_by(group => group.members().size)

pub fn suggestion_for(cells: [Cell], setting: Setting) -> Suggestion? {
  spec before = Audience(mentions_in(cells), setting)

  // The group has everyone who's named, and each of them fares just as they did.
  claim if result is some(found) {
    every person: Person {
      if person != writer and mentions_in(cells).spoken.has(:person(person)) {
        found.group.has(person) and found.audience.outcome(person) == before.outcome(person)
      }
    }
  }

  claim if result is some(found) {
    found.audience == Audience(mentions_in(found.cells), setting)
  }

  // Trading a wide group for a smaller one never interrupts more people.
  claim if result is some(found) and found.replaced.any(is_crowd) {
    found.audience.count(:notified) <= before.count(:notified)
  }

  mentions = mentions_in(cells)
  named = named_in(mentions.spoken)
  current = Audience(mentions, setting)
  for group in smallest_first {
    if not named.all(person => group.has(person)) { continue }
    replaced = replaced_by(group, mentions.spoken, setting.roster)
    if replaced.is_empty() { continue }
    reworded = with_group(cells, replaced, group)
    audience = Audience(mentions_in(reworded), setting)

    // Someone who has muted the group would be lost by the change.
    if named.any(person => audience.outcome(person) != current.outcome(person)) { continue }
    if replaced.any(is_crowd) and not is_narrower(audience, current) { continue }
    return Suggestion { group, replaced, cells: reworded, audience }
  }

  none
}

pub fn is_crowd(mention: Mention) -> Bool { mention is not :person(_) }

fn named_in(spoken: [Mention]) -> List<Person> {
  Person.all.filter(person => person != writer and spoken.has(:person(person)))
}

fn replaced_by(group: Group, spoken: [Mention], roster: Roster) -> List<Mention> {
  named = named_in(spoken)
  size = group.members().size
  around = spoken.filter(it => is_crowd(it) and named.any(person => it.reaches(person, roster)))
  if not around.is_empty() {
    return around.filter(it => Person.all.count(person => it.reaches(person, roster)) > size)
  }

  // A group of mostly other people would be a shorter way to write it, but a louder one.
  if size <= 2 * named.size { named.map(person => Mention.person(person)) } else { [] }
}

// It has to trouble fewer people at some hour, and no more of them at this one.
fn is_narrower(after: Audience, before: Audience) -> Bool {
  after.count(:notified) <= before.count(:notified)
    and after.count(:notified) + after.count(:quiet)
      < before.count(:notified) + before.count(:quiet)
}
