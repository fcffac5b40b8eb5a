// What the writer has done at Larkspur, which is all that the page saves apart from her draft.
import json { Json }
import ../directory/channels { Channel, Roster }
import ../directory/people { City, Person }
import ./audience { Audience, Setting }
import ./mention { Mention }
import ./message { Cell }
import ./quiet_hours { Minute }
import ./zones { mentions_in }

pub data Post {
  key id: Int,
  channel: Channel,
  cells: List<Cell>,
  at: Moment,
  notified: List<Person>,
  written_at: Moment? = none,  // An earlier version of the page didn't save this.
}

pub Post is Json

// When Send was pressed, which is before `at` if the message was scheduled.
pub fn Post.written(self) -> Moment { @written_at else @at }

pub data Newcomer { channel: Channel, person: Person }
pub Newcomer is Json

// Only the functions here can change a history, and each keeps `receipts_hold` true.
pub type History { pub readonly posts: List<Post> = [], newcomers: List<Newcomer> = [] }
pub History is Json

// Everyone whom a message is to notify after `now` is a member of its channel.
pub spec fn History.receipts_hold(self, now: Moment) -> Bool {
  every post in @posts {
    post.at <= now or every person in post.notified { @has_member(post.channel, person) }
  }
}

pub spec fn History.has_member(self, channel: Channel, person: Person) -> Bool {
  channel.began_with(person) or @newcomers.has(Newcomer { channel, person })
}

pub fn History.new() -> History {
  claim result.posts.is_empty()

  History {}
}

pub fn History.roster(self, channel: Channel) -> Roster {
  claim every person: Person { result.members.has(person) == @has_member(channel, person) }

  channel.roster(added: Person.all.filter(person => @newcomers.has(Newcomer { channel, person })))
}

// `clocks` has the time in each city at the moment `at`.
pub fn History.send(
  edit self,
  id: Int,
  channel: Channel,
  cells: [Cell],
  written_at: Moment,
  at: Moment,
  clocks: [Minute],
) {
  require clocks.size == City.all.size
  claim every now: Moment {
    if old @receipts_hold(now) { @receipts_hold(now) }
  }

  claim @posts.size == old @posts.size + 1 and (old @posts).is_prefix_of(@posts)
  claim @newcomers == old @newcomers
  claim @posts.last() is some(post)
    and post.channel == channel
    and post.cells == cells
    and post.at == at
    and every person in post.notified { @has_member(channel, person) }
  claim @posts.last()?.notified
    == Audience(mentions_in(cells), Setting { roster: old @roster(channel), clocks })
      .people(:notified)

  audience = Audience(mentions_in(cells), Setting { roster: @roster(channel), clocks })
  @posts.push(Post { id, channel, cells, at, notified: audience.people(:notified), written_at })
}

pub fn History.delete(edit self, id: Int) {
  claim every now: Moment {
    if old @receipts_hold(now) { @receipts_hold(now) }
  }

  claim @posts == (old @posts).filter(post => post.id != id) and @newcomers == old @newcomers

  @posts.retain(post => post.id != id)
}

// A message that was waiting when it was deleted may have lost a reader since.
pub fn History.restore(edit self, post: Post, deleted_at: Moment) {
  claim every now: Moment {
    if now >= deleted_at and old @receipts_hold(now) { @receipts_hold(now) }
  }

  claim @posts.last() is some(restored) and @is_trimmed(restored, post, deleted_at)

  claim @posts.size == old @posts.size + 1 and (old @posts).is_prefix_of(@posts)
  claim @newcomers == old @newcomers

  @posts.push(@trimmed(post, deleted_at))
}

pub fn History.add(edit self, newcomer: Newcomer) {
  claim every now: Moment {
    if old @receipts_hold(now) { @receipts_hold(now) }
  }

  claim @posts == old @posts
  claim every other: Newcomer {
    @newcomers.has(other) == (other == newcomer or (old @newcomers).has(other))
  }

  @newcomers.push(newcomer)
}

pub fn History.remove(edit self, newcomer: Newcomer, now: Moment) {
  claim @receipts_hold(now) and @posts.size == old @posts.size
  claim every i in 0..@posts.size { @is_trimmed(@posts[i], (old @posts)[i], now) }
  claim every other: Newcomer {
    @newcomers.has(other) == (other != newcomer and (old @newcomers).has(other))
  }

  @newcomers.retain(other => other != newcomer)
  @trim_receipts(now)
}

pub fn History.trim_receipts(edit self, now: Moment) {
  claim @receipts_hold(now) and @posts.size == old @posts.size
  claim every i in 0..@posts.size { @is_trimmed(@posts[i], (old @posts)[i], now) }
  claim @newcomers == old @newcomers

  @posts = @posts.map(post => @trimmed(post, now))
}

fn History.trimmed(self, post: Post, now: Moment) -> Post {
  claim @is_trimmed(result, post, now)

  if post.at <= now { return post }
  members = @roster(post.channel).members
  Post { ..post, notified: post.notified.filter(person => members.has(person)) }
}

// A message that has gone out stays as it is, and one that's waiting loses just the outsiders.
pub spec fn History.is_trimmed(self, after: Post, before: Post, now: Moment) -> Bool {
  after == Post { ..before, notified: after.notified } and every person: Person {
    after.notified.has(person)
      == (before.notified.has(person) and (before.at <= now or @has_member(before.channel, person)))
  }
}

// Whom she had been talking to before the page was first opened.
const earlier_contacts: List<Mention> = [
  :person(:priya), :person(:chloe), :group(:checkout), :person(:samira), :person(:marcus),
  :person(:tomas),
]

// Everyone she has mentioned, with the latest first.
pub fn History.recent_contacts(self) -> List<Mention> {
  latest_first = @posts.sorted_by(post => post.written()).reversed()
  latest_first.flat_map(post => mentions_in(post.cells).spoken) + earlier_contacts
}
