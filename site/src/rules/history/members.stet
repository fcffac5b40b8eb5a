// Who's in a channel, and what undoing someone's adding takes from the receipts.
part of history

pub data Newcomer { channel: Channel, person: Person }
pub Newcomer is Json

pub spec fn History.has_member(self, channel: Channel, person: Person) -> Bool {
  channel.began_with(person) or @newcomers.has(Newcomer { channel, person })
}

pub fn History.roster(self, channel: Channel) -> Roster {
  claim every person: Person { result.members.has(person) == @has_member(channel, person) }

  channel.roster(added: Person.all.filter(person => @newcomers.has(Newcomer { channel, person })))
}

pub fn History.add(edit self, newcomer: Newcomer) {
  claim every now: Moment {
    if old @receipts_hold(now) { @receipts_hold(now) }
  }

  claim @posts == old @posts and @departures == old @departures
  claim every other: Newcomer {
    @newcomers.has(other) == (other == newcomer or (old @newcomers).has(other))
  }

  @newcomers.push(newcomer)
}

pub fn History.remove(edit self, newcomer: Newcomer, now: Moment) {
  claim @receipts_hold(now) and @posts.size == old @posts.size
  claim every i in 0..@posts.size { @is_trimmed(@posts[i], (old @posts)[i], now, @bookmark()) }

  claim @departures == old @departures + [newcomer]
  claim every other: Newcomer {
    @newcomers.has(other) == (other != newcomer and (old @newcomers).has(other))
  }

  @newcomers.retain(other => other != newcomer)
  @departures.push(newcomer)
  @trim_receipts(now)
}

// Undoing someone's adding takes them out of every receipt for good, even if they're added again.
// But a deleted message isn't in the history just then, since its Undo is holding it. So each
// undone adding is put at the end of `departures`, and a deleted message keeps a bookmark, which is
// how long that list was. When it comes back, it loses whoever is listed after its bookmark.
pub type Bookmark { departures_before: Size }

// Nobody is listed after this one yet, so it trims a receipt of today's outsiders alone.
fn History.bookmark(self) -> Bookmark {
  claim result.departures_before == @departures.size

  Bookmark { departures_before: @departures.size }
}

// Whether they're a member, and have been all along since the bookmark.
pub spec fn History.has_stayed(self, channel: Channel, person: Person, bookmark: Bookmark) -> Bool {
  @has_member(channel, person) and every i in bookmark.departures_before..@departures.size {
    @departures[i] != Newcomer { channel, person }
  }
}

fn History.stayers(self, channel: Channel, bookmark: Bookmark) -> List<Person> {
  claim every person: Person { result.has(person) == @has_stayed(channel, person, bookmark) }

  // Start over may have erased some departures.
  left = @departures[min(bookmark.departures_before, @departures.size)..]
  @roster(channel).members.filter(person => not left.has(Newcomer { channel, person }))
}

fn History.trim_receipts(edit self, now: Moment) {
  claim @receipts_hold(now) and @posts.size == old @posts.size
  claim every i in 0..@posts.size { @is_trimmed(@posts[i], (old @posts)[i], now, @bookmark()) }

  claim @newcomers == old @newcomers and @departures == old @departures

  @posts = @posts.map(post => @trimmed(post, now, @bookmark()))
}

fn History.trimmed(self, post: Post, now: Moment, bookmark: Bookmark) -> Post {
  claim @is_trimmed(result, post, now, bookmark)

  members = @stayers(post.channel, bookmark)
  Post {
    ..post,
    notified: post.notified.filter(person => post.at <= now or members.has(person)),
    woken: post.woken.filter(person => post.at <= now or members.has(person)),
    waits: post.waits.filter(wait => wait.has_notified(now) or members.has(wait.person)),
  }
}

// A message loses just those who haven't stayed in its channel, and whom it has yet to notify.
pub spec fn History.is_trimmed(
  self,
  after: Post,
  before: Post,
  now: Moment,
  bookmark: Bookmark,
) -> Bool {
  after == Post { ..before, notified: after.notified, woken: after.woken, waits: after.waits }
    and (every person: Person {
      stays = before.at <= now or @has_stayed(before.channel, person, bookmark)
      after.notified.has(person) == (before.notified.has(person) and stays)
        and after.woken.has(person) == (before.woken.has(person) and stays)
    })
    and every wait: Wait {
      stays = wait.has_notified(now) or @has_stayed(before.channel, wait.person, bookmark)
      after.waits.has(wait) == (before.waits.has(wait) and stays)
    }
}
