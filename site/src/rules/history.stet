// What the writer has done at Larkspur, which is all that the page saves apart from her draft.
import json { Json }
import ../directory/channels { Channel, Roster }
import ../directory/people { Person }
import ./audience { Audience, Choice, Setting }
import ./mention { Mention }
import ./message { Cell }
import ./waiting { Day, Wait, waits_for }
import ./zones { mentions_in }

pub data Post {
  key id: Int,
  channel: Channel,
  cells: List<Cell>,
  at: Moment,
  notified: List<Person>,  // At the time of sending.
  // Earlier versions of the page didn't save these.
  written_at: Moment? = none,
  woken: List<Person> = [],  // They're among the notified.
  waits: List<Wait> = [],
  is_sent_early: Bool = false,
}

pub Post is Json

// When Send was pressed, which is before `at` if the message was scheduled.
pub fn Post.written(self) -> Moment { @written_at else @at }

// One that was sent at once, or by Send now, never is, even by a clock that's been set back.
pub fn Post.is_scheduled(self, now: Moment) -> Bool {
  @at > now and @written_at != @at and not @is_sent_early
}

// Those whom it notifies as it goes out, and then those whose wait is over.
pub fn Post.notified_by(self, now: Moment) -> List<Person> {
  claim every person: Person {
    result.has(person)
      == (@notified.has(person)
        or any wait in @waits { wait.person == person and wait.has_notified(now) })
  }

  @notified + @waits.filter(wait => wait.has_notified(now)).map(wait => wait.person)
}

// Soonest first.
pub fn Post.waiting_at(self, now: Moment) -> List<Wait> {
  claim every wait: Wait {
    result.has(wait) == (@waits.has(wait) and wait.is_pending(now))
  }

  @waits.filter(wait => wait.is_pending(now)).sorted_by(wait => wait.until)
}

pub fn Post.stopped(self) -> List<Person> {
  @waits.filter(wait => wait.is_stopped).map(wait => wait.person)
}

// How many times it notifies them, if it's left alone.
pub spec fn Post.notices(self, person: Person) -> Int {
  @notified.count(it => it == person)
    + @waits.count(wait => wait.person == person and not wait.is_stopped)
}

pub spec fn Post.notifies_once(self) -> Bool {
  every person: Person {
    @notified.count(it => it == person) + @waits.count(wait => wait.person == person) <= 1
  }
}

pub data Newcomer { channel: Channel, person: Person }
pub Newcomer is Json

// Only the functions here can change a history, and each keeps `receipts_hold` true.
pub type History {
  pub readonly posts: List<Post> = [],
  newcomers: List<Newcomer> = [],
  // Each adding that was undone, for messages that were deleted then.
  departures: List<Newcomer> = [],
}

pub History is Json

// Everyone whom a message is to notify after `now` is a member of its channel.
pub spec fn History.receipts_hold(self, now: Moment) -> Bool {
  every post in @posts {
    (post.at <= now or every person in post.notified { @has_member(post.channel, person) })
      and every wait in post.waits {
        wait.has_notified(now) or @has_member(post.channel, wait.person)
      }
  }
}

pub spec fn History.has_member(self, channel: Channel, person: Person) -> Bool {
  channel.began_with(person) or @newcomers.has(Newcomer { channel, person })
}

// Whether they're a member, and have been all along since there had been that many departures.
pub spec fn History.has_stayed(self, channel: Channel, person: Person, since: Size) -> Bool {
  @has_member(channel, person)
    and every i in since..@departures.size { @departures[i] != Newcomer { channel, person } }
}

pub fn History.new() -> History {
  claim result.posts.is_empty()

  History {}
}

pub fn History.roster(self, channel: Channel) -> Roster {
  claim every person: Person { result.members.has(person) == @has_member(channel, person) }

  channel.roster(added: Person.all.filter(person => @newcomers.has(Newcomer { channel, person })))
}

// The message goes out at the start of `day`. `agreed` has those whom the writer has agreed to
// wake.
pub fn History.send(
  edit self,
  id: Int,
  channel: Channel,
  cells: [Cell],
  written_at: Moment,
  choice: Choice,
  day: Day,
  agreed: [Person],
) {
  spec setting = Setting { roster: old @roster(channel), clocks: day.start().clocks, choice }
  spec heard = Audience(mentions_in(cells), setting)

  claim every now: Moment {
    if old @receipts_hold(now) { @receipts_hold(now) }
  }

  claim @posts.size == old @posts.size + 1 and (old @posts).is_prefix_of(@posts)
  claim @newcomers == old @newcomers and @departures == old @departures
  claim @posts.last() is some(post)
    and post.channel == channel
    and post.cells == cells
    and post.at == day.start().at
    and every person in post.notified { @has_member(channel, person) }
  claim @posts.last() is some(post)
    and post.notified == heard.notified_now()
    and post.woken == heard.people(:woken)
    and (every person in heard.people(:later) {
      any wait in post.waits { wait.person == person }
    })
    and every wait in post.waits {
      heard.outcome(wait.person) == :later
        and not wait.is_stopped
        and day.is_first_free(wait.person, wait.until)
    }

  claim @posts.last() is some(post) and post.notifies_once()
  claim @posts.last() is some(post) and every person in post.woken { agreed.has(person) }

  (at, clocks) = (day.start().at, day.start().clocks)
  audience = Audience(mentions_in(cells), Setting { roster: @roster(channel), clocks, choice })
  woken = audience.people(:woken)
  if not woken.all(person => agreed.has(person)) { panic("nobody is woken without her yes") }
  @posts.push(Post {
    id,
    channel,
    cells,
    at,
    notified: audience.notified_now(),
    written_at,
    woken,
    waits: waits_for(audience.people(:later), day),
  })
}

pub type Unsendable = gone_out | deleted

// Sends a scheduled message at the start of `day`.
pub fn History.send_now(edit self, id: Int, day: Day) {
  spec found = (old @posts).find_where(post => post.id == id)

  claim succeeds == (found is some(i) and (old @posts)[i].is_scheduled(day.start().at))
  claim if fails { identical(self, old self) }
  claim identical(self, History { ..old self, posts: @posts }) and @posts.size == old @posts.size
  claim every i, before in old @posts { found == i or @posts[i] == before }
  claim if succeeds and found is some(i) {
    @posts[i] == (old self).brought_forward((old @posts)[i], day)
  }

  claim if old @receipts_hold(day.start().at) { @receipts_hold(day.start().at) }

  place = @posts.find_where(post => post.id == id) else fail Unsendable.deleted
  if not @posts[place].is_scheduled(day.start().at) { fail Unsendable.gone_out }
  @posts[place] = @brought_forward(@posts[place], day)
}

// Whoever is in their quiet hours by now has to wait, unless the writer agreed to wake them.
fn History.brought_forward(self, post: Post, day: Day) -> Post {
  claim result.id == post.id and result.channel == post.channel and result.cells == post.cells
  claim result.at == day.start().at and every now: Moment { not result.is_scheduled(now) }

  // Nobody joins or is notified twice, and no member is lost.
  claim every person: Person {
    result.notices(person)
      == if post.notices(person) > 0 and @has_member(post.channel, person) { 1 } else { 0 }
  }

  // Nobody is woken without her yes, and the receipt says who was.
  claim every person: Person {
    is_quiet = person.quiet_hours.has(day.start().clocks[Int(person.city)])
    result.woken.has(person) == (result.notified.has(person) and is_quiet)
      and if result.woken.has(person) { post.woken.has(person) }
  }

  // Nobody waits who could be notified at once, or for longer than they have to.
  claim every wait in result.waits {
    if wait.is_stopped {
      post.waits.has(wait)
    } else {
      wait.person.quiet_hours.has(day.start().clocks[Int(wait.person.city)])
        and not post.woken.has(wait.person)
        and day.is_first_free(wait.person, wait.until)
    }
  }

  (start, listed) = (day.start(), @listed_on(post))
  notified = listed.filter(person => not start.is_quiet(person) or post.woken.has(person))
  held = listed.filter(person => start.is_quiet(person) and not post.woken.has(person))
  prove every person: Person {
    notified.count(it => it == person) + held.count(it => it == person)
      == listed.count(it => it == person)
  }

  waits = waits_for(held, day)
  prove every person: Person {
    waits.count(wait => wait.person == person and not wait.is_stopped)
      == waits.count(wait => wait.person == person)
  }

  Post {
    ..post,
    at: start.at,
    notified,
    woken: notified.filter(person => start.is_quiet(person)),
    waits: waits + post.waits.filter(wait => wait.is_stopped),
    is_sent_early: true,
  }
}

// The members whom a message notifies, as it goes out or later. An earlier version of the page, in
// another tab, may have saved it with an outsider.
fn History.listed_on(self, post: Post) -> List<Person> {
  claim every person: Person {
    result.count(it => it == person)
      == if post.notices(person) > 0 and @has_member(post.channel, person) { 1 } else { 0 }
  }

  members = @roster(post.channel).members
  listed = post.notified + post.waits.filter(wait => not wait.is_stopped).map(wait => wait.person)
  prove every person: Person { listed.has(person) == (post.notices(person) > 0) }
  in_both(listed, members)
}

// Each of them once, in the directory's order.
fn in_both(people: [Person], others: [Person]) -> List<Person> {
  claim every person: Person {
    result.count(it => it == person)
      == if people.has(person) and others.has(person) { 1 } else { 0 }
  }

  prove every person: Person { Person.all.count(it => it == person) == 1 }
  Person.all.filter(person => people.has(person) and others.has(person))
}

// Stops all who are still waiting for a message.
pub fn History.stop(edit self, id: Int, now: Moment) {
  claim if old @receipts_hold(now) { @receipts_hold(now) }
  claim identical(self, History { ..old self, posts: @posts }) and @posts.size == old @posts.size
  claim every i, before in old @posts {
    @posts[i]
      == if before.id == id {
        Post { ..before, waits: before.waits.map(it => it.stopped(now)) }
      } else {
        before
      }
  }

  for edit post in @posts {
    if post.id == id { post.waits = post.waits.map(it => it.stopped(now)) }
  }
}

// Undoes a stop, at the start of `day`.
pub fn History.resume(edit self, id: Int, day: Day) {
  claim every now: Moment {
    if old @receipts_hold(now) { @receipts_hold(now) }
  }

  claim identical(self, History { ..old self, posts: @posts }) and @posts.size == old @posts.size
  claim every i, before in old @posts {
    @posts[i]
      == if before.id == id {
        Post { ..before, waits: unstopped(before.waits, day) }
      } else {
        before
      }
  }

  for edit post in @posts {
    if post.id == id { post.waits = unstopped(post.waits, day) }
  }
}

fn unstopped(waits: [Wait], day: Day) -> List<Wait> {
  waits.map(wait => if wait.is_stopped { wait.resumed(day) } else { wait })
}

// What it takes to bring a message back. `departures` is how many there had been by then.
pub data Deleted { post: Post, at: Moment, departures: Size }

pub fn History.delete(edit self, id: Int, at: Moment) -> Deleted? {
  claim every now: Moment {
    if old @receipts_hold(now) { @receipts_hold(now) }
  }

  claim identical(self, History { ..old self, posts: (old @posts).filter(post => post.id != id) })
  claim (result is none) == every post in old @posts { post.id != id }
  claim if result is some(deleted) {
    (old @posts).has(deleted.post)
      and deleted.post.id == id
      and deleted.at == at
      and deleted.departures == @departures.size
  }

  found = copy @posts.first_where(post => post.id == id)
  @posts.retain(post => post.id != id)
  Deleted { post: try found, at, departures: @departures.size }
}

// Brings a message back at the start of `day`. It may have lost a reader since it was deleted, and
// it has notified nobody meanwhile.
pub fn History.restore(edit self, deleted: Deleted, day: Day) {
  spec kept = old @trimmed(deleted.post, deleted.at, deleted.departures)

  claim every now: Moment {
    if now >= deleted.at and old @receipts_hold(now) { @receipts_hold(now) }
  }

  claim @is_trimmed(kept, deleted.post, deleted.at, deleted.departures)
  claim @posts.last() == Post { ..kept, waits: undeleted(kept.waits, deleted.at, day) }
  claim @posts.size == old @posts.size + 1 and (old @posts).is_prefix_of(@posts)
  claim @newcomers == old @newcomers and @departures == old @departures

  var post = @trimmed(deleted.post, deleted.at, deleted.departures)
  post.waits = undeleted(post.waits, deleted.at, day)
  @posts.push(post)
}

fn undeleted(waits: [Wait], deleted_at: Moment, day: Day) -> List<Wait> {
  waits.map(wait => if wait.is_pending(deleted_at) { wait.resumed(day) } else { wait })
}

pub fn History.add(edit self, newcomer: Newcomer) {
  claim every now: Moment {
    if old @receipts_hold(now) { @receipts_hold(now) }
  }

  claim @posts == old @posts and @departures == old @departures
  claim every other: Newcomer {
    @newcomers.has(other) == (other == newcomer or (old @newcomers).has(other))
  }

  @newcomers.push(newcomer)
}

pub fn History.remove(edit self, newcomer: Newcomer, now: Moment) {
  claim @receipts_hold(now) and @posts.size == old @posts.size
  claim every i in 0..@posts.size {
    @is_trimmed(@posts[i], (old @posts)[i], now, @departures.size)
  }

  claim @departures == old @departures + [newcomer]
  claim every other: Newcomer {
    @newcomers.has(other) == (other != newcomer and (old @newcomers).has(other))
  }

  @newcomers.retain(other => other != newcomer)
  @departures.push(newcomer)
  @trim_receipts(now)
}

pub fn History.trim_receipts(edit self, now: Moment) {
  claim @receipts_hold(now) and @posts.size == old @posts.size
  claim every i in 0..@posts.size {
    @is_trimmed(@posts[i], (old @posts)[i], now, @departures.size)
  }

  claim @newcomers == old @newcomers and @departures == old @departures

  @posts = @posts.map(post => @trimmed(post, now, @departures.size))
}

fn History.trimmed(self, post: Post, now: Moment, since: Size) -> Post {
  claim @is_trimmed(result, post, now, since)

  members = @stayers(post.channel, since)
  Post {
    ..post,
    notified: post.notified.filter(person => post.at <= now or members.has(person)),
    woken: post.woken.filter(person => post.at <= now or members.has(person)),
    waits: post.waits.filter(wait => wait.has_notified(now) or members.has(wait.person)),
  }
}

fn History.stayers(self, channel: Channel, since: Size) -> List<Person> {
  claim every person: Person { result.has(person) == @has_stayed(channel, person, since) }

  // Start over may have erased some departures.
  left = @departures[min(since, @departures.size)..]
  @roster(channel).members.filter(person => not left.has(Newcomer { channel, person }))
}

// A message loses just those who haven't stayed in its channel, and whom it has yet to notify.
pub spec fn History.is_trimmed(self, after: Post, before: Post, now: Moment, since: Size) -> Bool {
  after == Post { ..before, notified: after.notified, woken: after.woken, waits: after.waits }
    and (every person: Person {
      stays = before.at <= now or @has_stayed(before.channel, person, since)
      after.notified.has(person) == (before.notified.has(person) and stays)
        and after.woken.has(person) == (before.woken.has(person) and stays)
    })
    and every wait: Wait {
      stays = wait.has_notified(now) or @has_stayed(before.channel, wait.person, since)
      after.waits.has(wait) == (before.waits.has(wait) and stays)
    }
}

// Whom she had been talking to before the page was first opened.
const earlier_contacts: List<Mention> = [
  :person(:priya), :person(:chloe), :group(:checkout), :person(:samira), :person(:marcus),
  :person(:tomas),
]

// Everyone she has mentioned, with the latest first.
pub fn History.recent_contacts(self) -> List<Mention> {
  latest_first = @posts.sorted_by(post => post.written()).reversed()
  latest_first.flat_map(post => mentions_in(post.cells).spoken) + earlier_contacts
}
