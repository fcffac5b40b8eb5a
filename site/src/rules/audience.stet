// Who hears a message, and why the others don't.
import json { Json }
import ../directory/channels { Roster }
import ../directory/people { Person, muted_groups, writer }
import ./clocks { Clocks }
import ./mention { Mention }
import ./zones { Mentions }

// What's to happen to people who are in their quiet hours.
pub table Choice | title: Str {
  dont_notify    | "Don't notify"
  notify_later   | "Notify later"
  urgent         | "Urgent"
}

pub Choice is Json

// Where, when and how a message is sent.
pub data Setting { roster: Roster, clocks: Clocks, choice: Choice = :dont_notify }

pub type Outcome =
  | notified  // At the time of sending, which is outside their quiet hours.
  | woken
  | later
  | quiet
  | muted
  | not_joined  // They could read the channel, but aren't in it.
  | no_access
  | only_quoted
  | unmentioned
  | author

pub Outcome is Json

// The first reason that applies is the one that's given.
pub fn outcome_for(person: Person, mentions: Mentions, setting: Setting) -> Outcome {
  roster = setting.roster
  if person == writer { return :author }
  if not mentions.spoken.any(mention => mention.reaches(person, roster)) {
    is_quoted = mentions.quoted.any(mention => mention.reaches(person, roster))
    return if is_quoted { :only_quoted } else { :unmentioned }
  }

  if not roster.can_read(person) { return :no_access }
  if not roster.members.has(person) { return :not_joined }
  if not mentions.spoken.any(mention => gets_through(mention, person, roster)) { return :muted }
  if not setting.clocks.is_quiet(person) { return :notified }
  match setting.choice {
    :dont_notify => :quiet
    :urgent if mentions.spoken.any(it => can_wake(it) and gets_through(it, person, roster)) =>
      :woken
    :urgent | :notify_later => :later
  }
}

fn can_wake(mention: Mention) -> Bool { mention is :person(_) | :group(:oncall) }

// Muting a group silences that group's own mention, and not those of the groups in or around it.
fn gets_through(mention: Mention, person: Person, roster: Roster) -> Bool {
  if roster.muted_by.has(person) { return false }
  if mention is :group(group) and muted_groups(person).has(group) { return false }
  mention.reaches(person, roster)
}

// Each person has one outcome, so nobody can be counted twice.
pub type Audience { outcomes: List<Outcome> } where outcomes.size == Person.all.size

pub fn Audience.new(mentions: Mentions, setting: Setting) -> Audience {
  claim every person: Person {
    result.outcome(person) == outcome_for(person, mentions, setting)
  }

  Audience { outcomes: Person.all.map(person => outcome_for(person, mentions, setting)) }
}

pub fn Audience.outcome(self, person: Person) -> Outcome { @outcomes[Int(person)] }

// Every list and count on the page comes from here, or from `notified_now`.
pub fn Audience.people(self, outcome: Outcome) -> List<Person> {
  claim every person: Person { result.has(person) == (@outcome(person) == outcome) }
  claim every later in 0..result.size {
    every earlier in 0..later { result[earlier] != result[later] }
  }

  Person.all.filter(person => @outcome(person) == outcome)
}

pub fn Audience.count(self, outcome: Outcome) -> Size { @people(outcome).size }

// Those who are notified at the time of sending, whether or not that wakes them.
pub fn Audience.notified_now(self) -> List<Person> {
  claim every person: Person {
    result.has(person) == (@outcome(person) is :notified | :woken)
  }

  claim result.all_distinct(person => person)

  Person.all.filter(person => @outcome(person) is :notified | :woken)
}

// How many would be notified if nobody had quiet hours. It's the same at any time, for any choice.
pub fn Audience.reachable(self) -> Int {
  @count(:notified) + @count(:woken) + @count(:later) + @count(:quiet)
}
