// Whom a chip stands for.
import json { Json }
import ../directory/channels { Roster }
import ../directory/groups { Group }
import ../directory/people { Person }

pub type Mention = person(Person) | group(Group) | channel
pub Mention is Json

pub const all_mentions: List<Mention> = Person.all.map(person => Mention.person(person))
  + Group.all.map(group => Mention.group(group))
  + [Mention.channel]

// What follows the at sign.
pub fn Mention.label(self) -> Text {
  match self {
    :person(person) => person.label()
    :group(group) => group.name
    :channel => "channel"
  }
}

pub fn Mention.reaches(self, person: Person, roster: Roster) -> Bool {
  match self {
    :person(named) => named == person
    :group(group) => group.has(person)
    :channel => roster.members.has(person)
  }
}
