// Suggests the smallest group that covers everyone whom the writer has named. It takes the place
// of the wider groups that they're in, or if she has mentioned none of those, of the names.
import ../directory/groups { Group }
import ../directory/people { Person, muted_groups, writer }
import ./audience { Audience, Setting, outcome_for }
import ./mention { Mention }
import ./message { Cell }
import ./rewording { line_breaks, with_group }
import ./zones { mentions_in }

// `cells` is the message as it would be, and `audience` is who would hear that.
pub data Suggestion { group: Group, replaced: List<Mention>, cells: List<Cell>, audience: Audience }

pub fn suggestion_for(cells: [Cell], setting: Setting) -> Suggestion? {
  spec before = Audience(mentions_in(cells), setting)

  // The group has everyone who's named, and each of them fares just as they did.
  claim if result is some(found) {
    every person: Person {
      if person != writer and mentions_in(cells).spoken.has(:person(person)) {
        found.group.has(person) and found.audience.outcome(person) == before.outcome(person)
      }
    }
  }

  // A group never takes the place of one name alone.
  claim if result is some(found) { found.replaced.any(is_crowd) or found.replaced.size >= 2 }

  claim if result is some(found) {
    found.audience == Audience(mentions_in(found.cells), setting)
      and found.replaced == replaced_by(found.group, mentions_in(cells).spoken, setting)
  }

  // The new wording silences no other mention, and brings none out of a quotation or code.
  claim if result is some(found) {
    keeps_others(cells, found.cells, found.replaced, found.group)
  }

  // It keeps every line break.
  claim if result is some(found) { line_breaks(found.cells) == line_breaks(cells) }

  // Trading a wide group for a smaller one never interrupts more people.
  claim if result is some(found) and found.replaced.any(is_crowd) {
    found.audience.notified_now().size <= before.notified_now().size
  }

  // Under Urgent every name stays, and nobody new is woken.
  claim if result is some(found) and setting.choice == :urgent { found.replaced.all(is_crowd) }
  claim if result is some(found) {
    every person in found.audience.people(:woken) { before.outcome(person) == :woken }
  }

  // Under Urgent @oncall stays too.
  claim if result is some(found) and setting.choice == :urgent {
    not found.replaced.has(:group(:oncall))
  }

  // If any group would do, one is suggested, and none that would do is smaller.
  claim if result is some(found) { would_do(found.group, cells, setting) }
  claim every group: Group {
    if would_do(group, cells, setting) {
      result is some(found) and found.group.members().size <= group.members().size
    }
  }

  mentions = mentions_in(cells)
  named = named_in(mentions.spoken)
  if named.is_empty() { return none }
  current = Audience(mentions, setting)
  candidates = groups_covering(named)
  for tried, group in candidates {
    invariant every earlier in candidates[..tried] { not would_do(earlier, cells, setting) }

    replaced = replaced_by(group, mentions.spoken, setting)
    if replaced.is_empty() { continue }
    if setting.choice == :urgent and not replaced.any(is_crowd) { continue }
    reworded = with_group(cells, replaced, group)
    audience = Audience(mentions_in(reworded), setting)

    // Quotation marks can pair differently once a chip beside one has become text.
    if not changes_only(replaced, group, cells, reworded) { continue }

    // The group itself may end up in a quotation, and then it reaches none of them.
    if named.any(person => audience.outcome(person) != current.outcome(person)) {
      prove not would_do(group, cells, setting)
      continue
    }

    if wakes_anyone_new(audience, current) { continue }
    if replaced.any(is_crowd) and not is_narrower(audience, current) { continue }
    prove every other: Group {
      if would_do(other, cells, setting) { candidates.has(other) }
    }

    prove every other in candidates {
      if would_do(other, cells, setting) { group.members().size <= other.members().size }
    }

    return Suggestion { group, replaced, cells: reworded, audience }
  }

  none
}

// Taking a suggestion costs nobody who's named their notification, whoever has joined the channel
// since and whatever the time. But a group can't wake them, if Urgent is chosen only afterward.
pub proof fn nobody_named_is_lost(
  cells: [Cell],
  setting: Setting,
  found: Suggestion,
  later: Setting,
  person: Person,
) {
  require suggestion_for(cells, setting) returns _ and suggestion_for(cells, setting) == found
  require mentions_in(cells) returns _ and mentions_in(found.cells) returns _
  require is_named(person, mentions_in(cells).spoken)

  spec before = outcome_for(person, mentions_in(cells), later)
  spec after = outcome_for(person, mentions_in(found.cells), later)
  claim after == before or (setting.choice != :urgent and before == :woken and after == :later)

  spoken = mentions_in(found.cells).spoken
  prove spoken.any(mention => mention.reaches(person, setting.roster))
  caller = spoken.first_where(mention => mention.reaches(person, setting.roster)) else return
  prove spoken.has(caller)
  prove spoken.has(:person(person))
    or (caller == :group(found.group) and not muted_groups(person).has(found.group))
}

// Whoever the message would have woken, it still wakes once a suggestion is taken. When the
// suggestion is @oncall itself, that's only tested, since it depends on the rewording.
pub proof fn nobody_is_left_asleep(
  cells: [Cell],
  setting: Setting,
  found: Suggestion,
  person: Person,
) {
  require suggestion_for(cells, setting) returns _ and suggestion_for(cells, setting) == found
  require mentions_in(cells) returns _ and mentions_in(found.cells) returns _
  require outcome_for(person, mentions_in(cells), setting) == :woken and found.group != :oncall
  claim outcome_for(person, mentions_in(found.cells), setting) == :woken

  if is_named(person, mentions_in(cells).spoken) { return }
  prove mentions_in(cells).spoken.has(:group(:oncall))
  prove mentions_in(found.cells).spoken.has(:group(:oncall))
}

pub spec fn would_do(group: Group, cells: [Cell], setting: Setting) -> Bool {
  spoken = mentions_in(cells).spoken
  if any person: Person { is_named(person, spoken) and not group.has(person) } { return false }
  replaced = replaced_by(group, spoken, setting)
  if replaced.is_empty() { return false }
  if setting.choice == :urgent and not replaced.any(is_crowd) { return false }
  if not keeps_others(cells, with_group(cells, replaced, group), replaced, group) { return false }
  before = Audience(mentions_in(cells), setting)
  after = Audience(mentions_in(with_group(cells, replaced, group)), setting)
  spared_now = before.notified_now().size - after.notified_now().size
  spared_in_all = before.reachable() - after.reachable()
  (not replaced.any(is_crowd) or (spared_now >= 0 and spared_in_all > 0))
    and (every person: Person {
      if after.outcome(person) == :woken { before.outcome(person) == :woken }
    })
    and every person: Person {
      if is_named(person, spoken) { after.outcome(person) == before.outcome(person) }
    }
}

spec fn keeps_others(before: [Cell], after: [Cell], replaced: [Mention], group: Group) -> Bool {
  every other: Mention {
    if other != :group(group) and not replaced.has(other) {
      mentions_in(after).spoken.has(other) == mentions_in(before).spoken.has(other)
    }
  }
}

spec fn is_named(person: Person, spoken: [Mention]) -> Bool {
  person != writer and spoken.has(:person(person))
}

// The smallest comes first.
fn groups_covering(people: [Person]) -> List<Group> {
  claim every group: Group {
    result.has(group) == every person in people { group.has(person) }
  }

  claim every later in 0..result.size {
    every earlier in 0..later {
      result[earlier].members().size <= result[later].members().size
    }
  }

  Group.all
    .filter(group => people.all(person => group.has(person)))
    .sorted_by(group => group.members().size)
}

pub fn is_crowd(mention: Mention) -> Bool { mention is not :person(_) }

fn named_in(spoken: [Mention]) -> List<Person> {
  claim every person: Person { result.has(person) == is_named(person, spoken) }

  Person.all.filter(person => person != writer and spoken.has(:person(person)))
}

fn replaced_by(group: Group, spoken: [Mention], setting: Setting) -> List<Mention> {
  claim if named_in(spoken).is_empty() { result.is_empty() }
  claim result.size != 1 or is_crowd(result[0])
  claim if setting.choice == :urgent { not result.has(:group(:oncall)) }
  claim every person: Person {
    if result.has(:person(person)) { not muted_groups(person).has(group) }
  }

  claim if not result.all(is_crowd) {
    not result.any(is_crowd) and every person: Person {
      every mention in spoken {
        if is_named(person, spoken) and mention.reaches(person, setting.roster) {
          result.has(mention)
        }
      }
    }
  }

  (named, roster) = (named_in(spoken), setting.roster)
  size = group.members().size
  around = spoken.filter(it => is_crowd(it) and named.any(person => it.reaches(person, roster)))
  if not around.is_empty() {
    wider = around.filter(it => Person.all.count(person => it.reaches(person, roster)) > size)

    // No other group would wake those who are on call.
    return wider.filter(it => setting.choice != :urgent or it != :group(:oncall))
  }

  if named.size < 2 { return [] }

  // Muting makes no difference to an outsider now, but it will once they're added.
  if named.any(person => muted_groups(person).has(group)) { return [] }

  // A group of mostly other people would be a shorter way to write it, but a louder one.
  if size <= 2 * named.size { named.map(person => Mention.person(person)) } else { [] }
}

fn changes_only(replaced: [Mention], group: Group, before: [Cell], after: [Cell]) -> Bool {
  claim result == keeps_others(before, after, replaced, group)

  (was, now) = (mentions_in(before).spoken, mentions_in(after).spoken)
  was.all(it => now.has(it) or replaced.has(it) or it == :group(group))
    and now.all(it => was.has(it) or replaced.has(it) or it == :group(group))
}

fn wakes_anyone_new(after: Audience, before: Audience) -> Bool {
  claim result == any person: Person {
    after.outcome(person) == :woken and before.outcome(person) != :woken
  }

  after.people(:woken).any(person => before.outcome(person) != :woken)
}

// It has to trouble fewer people at some hour, and no more of them at this one.
fn is_narrower(after: Audience, before: Audience) -> Bool {
  after.notified_now().size <= before.notified_now().size and after.reachable() < before.reachable()
}
