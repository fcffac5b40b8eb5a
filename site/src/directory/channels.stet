// Larkspur's channels, as they are before the writer adds anyone.
import json { Json }
import ./groups { Group }
import ./people { Person, writer }

pub table Channel | title: Str        | is_private: Bool | topic: Str {
  launch          | "launch"          | false            | "Shipping the new checkout"
  general         | "general"         | false            | "News for the whole company"
  incidents       | "incidents"       | true             | "When something is on fire"
  critique        | "design-critique" | true             | "Work in progress, kindly torn apart"
}

pub Channel is Json

// What decides who can read a channel and who hears from it.
pub data Roster { is_private: Bool, members: List<Person>, muted_by: List<Person> }

pub fn Roster.can_read(self, person: Person) -> Bool {
  @members.has(person) or not (@is_private or person.is_guest())
}

pub fn Channel.roster(self, added: [Person] = []) -> Roster {
  claim every person: Person {
    result.members.has(person) == (@began_with(person) or added.has(person))
  }

  Roster {
    is_private: @is_private,
    members: Person.all.filter(person => @began_with(person) or added.has(person)),
    muted_by: muted_by(self),
  }
}

pub fn Channel.began_with(self, person: Person) -> Bool {
  person == writer or has_joined(self, person)
}

fn has_joined(channel: Channel, person: Person) -> Bool {
  match channel {
    :launch => not person.is_guest() and person.team is not :sales | :finance and person != :femi
    :general => not person.is_guest()
    :incidents => Group.platform.has(person) or Group.payments.has(person) or person == :noah
    :critique => Group.design.has(person) or person is :chloe | :tess | :marcus
  }
}

table muted_by(channel: Channel) -> List<Person> {
  :launch    => [:yusuf, :wren]
  :general   => [:greta, :hank, :lucas, :mei, :victor]
  :incidents => [:jonas]
  :critique  => [:marcus]
}
