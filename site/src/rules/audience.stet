// Who hears a message, and why the others don't.
import json { Json }
import ../directory/channels { Roster }
import ../directory/people { City, Person, muted_groups, writer }
import ./mention { Mention }
import ./quiet_hours { Minute }
import ./zones { Mentions }

// Where and when a message is sent. `clocks` has the time in each city.
pub data Setting { roster: Roster, clocks: List<Minute> } where clocks.size == City.all.size

pub fn Setting.local_time(self, person: Person) -> Minute { @clocks[Int(person.city)] }

pub fn Setting.is_quiet(self, person: Person) -> Bool {
  person.quiet_hours.has(@local_time(person))
}

pub type Outcome =
  | notified
  | quiet
  | muted
  | not_joined  // They could read the channel, but aren't in it.
  | no_access
  | only_quoted
  | unmentioned
  | author

pub Outcome is Json

// The first reason that applies is the one that's given.
pub fn outcome_for(person: Person, mentions: Mentions, setting: Setting) -> Outcome {
  roster = setting.roster
  if person == writer { return :author }
  if not mentions.spoken.any(mention => mention.reaches(person, roster)) {
    is_quoted = mentions.quoted.any(mention => mention.reaches(person, roster))
    return if is_quoted { :only_quoted } else { :unmentioned }
  }

  if not roster.can_read(person) { return :no_access }
  if not roster.members.has(person) { return :not_joined }
  if not mentions.spoken.any(mention => gets_through(mention, person, roster)) { return :muted }
  if setting.is_quiet(person) { :quiet } else { :notified }
}

// Muting a group silences that group's own mention, and not those of the groups in or around it.
fn gets_through(mention: Mention, person: Person, roster: Roster) -> Bool {
  if roster.muted_by.has(person) { return false }
  if mention is :group(group) and muted_groups(person).has(group) { return false }
  mention.reaches(person, roster)
}

// Each person has one outcome, so nobody can be counted twice.
pub type Audience { outcomes: List<Outcome> } where outcomes.size == Person.all.size

pub fn Audience.new(mentions: Mentions, setting: Setting) -> Audience {
  claim every person: Person {
    result.outcome(person) == outcome_for(person, mentions, setting)
  }

  Audience { outcomes: Person.all.map(person => outcome_for(person, mentions, setting)) }
}

pub fn Audience.outcome(self, person: Person) -> Outcome { @outcomes[Int(person)] }

// Every list and count on the page comes from here.
pub fn Audience.people(self, outcome: Outcome) -> List<Person> {
  claim every person: Person { result.has(person) == (@outcome(person) == outcome) }
  claim every later in 0..result.size {
    every earlier in 0..later { result[earlier] != result[later] }
  }

  Person.all.filter(person => @outcome(person) == outcome)
}

pub fn Audience.count(self, outcome: Outcome) -> Size { @people(outcome).size }
