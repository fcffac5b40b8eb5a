// What the writer has done at Larkspur, which is all that the page saves apart from her draft.
import json { Json }
import ../directory/channels { Channel }
import ../directory/people { Person }
import ./mention { Mention }
import ./message { Cell }
import ./zones { mentions_in }

pub data Post {
  key id: Int,
  channel: Channel,
  cells: List<Cell>,
  at: Moment,
  notified: List<Person>,
}

pub Post is Json

pub data Newcomer { channel: Channel, person: Person }
pub Newcomer is Json

pub data History { posts: List<Post> = [], newcomers: List<Newcomer> = [] }
pub History is Json

// Whom she had been talking to before the page was first opened.
const earlier_contacts: List<Mention> = [
  :person(:priya), :person(:chloe), :group(:checkout), :person(:samira), :person(:marcus),
  :person(:tomas),
]

// Everyone she has mentioned, with the latest first.
pub fn History.recent_contacts(self) -> List<Mention> {
  @posts.reversed().flat_map(post => mentions_in(post.cells).spoken) + earlier_contacts
}

pub fn History.added_to(self, channel: Channel) -> List<Person> {
  @newcomers.filter(it => it.channel == channel).map(it => it.person)
}
