// The page's promises, from a message's cells through to the list of who's notified. They're
// proved for every message, every roster and every time of day.
import ../directory/people { Person, muted_groups, writer }
import ./audience { Audience, Setting }
import ./mention { Mention }
import ./message { Cell }
import ./zones { Mentions, mentions_in, zones_of }

pub proof fn nobody_without_access_is_notified(
  mentions: Mentions,
  setting: Setting,
  person: Person,
) {
  claim if hears(Audience(mentions, setting), person) {
    setting.roster.members.has(person) and setting.roster.can_read(person)
  }
}

pub proof fn nobody_is_unmuted(mentions: Mentions, setting: Setting, person: Person) {
  claim if hears(Audience(mentions, setting), person) {
    not setting.roster.muted_by.has(person)
      and any mention in mentions.spoken { calls(mention, person) }
  }
}

pub proof fn only_urgency_wakes(mentions: Mentions, setting: Setting, person: Person) {
  spec audience = Audience(mentions, setting)
  spec is_quiet = person.quiet_hours.has(setting.clocks.by_city[Int(person.city)])

  claim if audience.people(:notified).has(person) { not is_quiet }
  claim if audience.notified_now().has(person) and is_quiet {
    audience.people(:woken).has(person)
      and setting.choice == :urgent
      and is_singled_out(person, mentions)
  }
}

// The choice reaches everyone who'd have been in quiet hours, and changes nothing for anyone else.
pub proof fn the_choice_is_only_for_the_quiet(
  mentions: Mentions,
  setting: Setting,
  person: Person,
) {
  spec without = Audience(mentions, Setting { ..setting, choice: :dont_notify }).outcome(person)
  spec outcome = Audience(mentions, setting).outcome(person)

  claim if without == :quiet and setting.choice != :dont_notify {
    outcome is :woken | :later
  } else {
    outcome == without
  }
}

pub proof fn the_writer_is_never_notified(mentions: Mentions, setting: Setting) {
  claim not hears(Audience(mentions, setting), writer)
}

// Someone who's there to hear is notified just when a mention calls them.
pub proof fn whoever_is_called_is_notified(mentions: Mentions, setting: Setting, person: Person) {
  require person != writer and setting.roster.members.has(person)
  require not setting.roster.muted_by.has(person)
  require not person.quiet_hours.has(setting.clocks.by_city[Int(person.city)])
  claim Audience(mentions, setting).people(:notified).has(person)
    == any mention in mentions.spoken { calls(mention, person) }
}

// So neither a quoted chip nor a namesake's chip is ever enough.
pub proof fn it_takes_a_plain_chip_to_notify(cells: [Cell], setting: Setting, person: Person) {
  require mentions_in(cells) returns _ and zones_of(cells) returns _
  claim if hears(Audience(mentions_in(cells), setting), person) {
    any at in 0..cells.size {
      cells[at] is :chip(mention) and calls(mention, person) and zones_of(cells)[at] == :plain
    }
  }

  mentions = mentions_in(cells)
  if hears(Audience(mentions, setting), person) {
    caller = mentions.spoken.first_where(mention => calls(mention, person)) else return
    prove mentions.spoken.has(caller) and calls(caller, person)
  }
}

// Each reason that's given for waking someone, or not notifying them now, is true of them.
pub proof fn every_reason_is_true(mentions: Mentions, setting: Setting, person: Person) {
  spec outcome = Audience(mentions, setting).outcome(person)
  spec is_member = setting.roster.members.has(person)
  spec is_barred = setting.roster.is_private or person.is_guest()
  spec is_meant = any mention in mentions.spoken { includes(mention, person, is_member) }
  spec is_quoted = any mention in mentions.quoted { includes(mention, person, is_member) }
  spec is_called = not setting.roster.muted_by.has(person)
    and any mention in mentions.spoken { calls(mention, person) }
  spec is_quiet = person.quiet_hours.has(setting.clocks.by_city[Int(person.city)])
  spec is_resting = is_meant and is_member and is_called and is_quiet
  spec is_urgent = setting.choice == :urgent and is_singled_out(person, mentions)

  require person != writer

  claim (outcome == :only_quoted) == (is_quoted and not is_meant)
  claim (outcome == :no_access) == (is_meant and not is_member and is_barred)
  claim (outcome == :not_joined) == (is_meant and not is_member and not is_barred)
  claim (outcome == :muted) == (is_meant and is_member and not is_called)
  claim (outcome == :quiet) == (is_resting and setting.choice == :dont_notify)
  claim (outcome == :woken) == (is_resting and is_urgent)
  claim (outcome == :later) == (is_resting and setting.choice != :dont_notify and not is_urgent)
}

// Now or later.
spec fn hears(audience: Audience, person: Person) -> Bool {
  audience.people(:notified).has(person)
    or audience.people(:woken).has(person)
    or audience.people(:later).has(person)
}

spec fn is_singled_out(person: Person, mentions: Mentions) -> Bool {
  mentions.spoken.has(:person(person))
    or (mentions.spoken.has(:group(:oncall)) and calls(:group(:oncall), person))
}

spec fn includes(mention: Mention, person: Person, is_member: Bool) -> Bool {
  match mention {
    :person(named) => named == person
    :group(group) => group.has(person)
    :channel => is_member
  }
}

spec fn calls(mention: Mention, member: Person) -> Bool {
  match mention {
    :person(named) => named == member
    :group(group) => group.has(member) and not muted_groups(member).has(group)
    :channel => true
  }
}
