// Send, and Send now.
part of history

// The message goes out at the start of `day`. `agreed` has those whom the writer has agreed to
// wake.
pub fn History.send(
  edit self,
  id: Int,
  channel: Channel,
  cells: [Cell],
  written_at: Moment,
  choice: Choice,
  day: Day,
  agreed: [Person],
) {
  spec setting = Setting { roster: old @roster(channel), clocks: day.start().clocks, choice }
  spec heard = Audience(mentions_in(cells), setting)

  claim every now: Moment {
    if old @receipts_hold(now) { @receipts_hold(now) }
  }

  claim @posts.size == old @posts.size + 1 and (old @posts).is_prefix_of(@posts)
  claim @newcomers == old @newcomers and @departures == old @departures
  claim @posts.last() is some(post)
    and post.channel == channel
    and post.cells == cells
    and post.at == day.start().at
    and every person in post.notified { @has_member(channel, person) }
  claim @posts.last() is some(post)
    and post.notified == heard.notified_now()
    and post.woken == heard.people(:woken)
    and (every person in heard.people(:later) {
      any wait in post.waits { wait.person == person }
    })
    and every wait in post.waits {
      heard.outcome(wait.person) == :later
        and not wait.is_stopped
        and day.is_first_free(wait.person, wait.until)
    }

  claim @posts.last() is some(post) and post.notifies_once()
  claim @posts.last() is some(post) and every person in post.woken { agreed.has(person) }

  (at, clocks) = (day.start().at, day.start().clocks)
  audience = Audience(mentions_in(cells), Setting { roster: @roster(channel), clocks, choice })
  woken = audience.people(:woken)
  if not woken.all(person => agreed.has(person)) { panic("nobody is woken without her yes") }
  @posts.push(Post {
    id,
    channel,
    cells,
    at,
    notified: audience.notified_now(),
    written_at,
    woken,
    waits: waits_for(audience.people(:later), day),
  })
}

pub type Unsendable = gone_out | deleted

// Sends a scheduled message at the start of `day`.
pub fn History.send_now(edit self, id: Int, day: Day) {
  spec found = (old @posts).find_where(post => post.id == id)

  claim succeeds == (found is some(i) and (old @posts)[i].can_send_now(day.start().at))
  claim if fails { identical(self, old self) }
  claim identical(self, History { ..old self, posts: @posts }) and @posts.size == old @posts.size
  claim every i, before in old @posts { found == i or @posts[i] == before }
  claim if succeeds and found is some(i) {
    @posts[i] == (old self).brought_forward((old @posts)[i], day)
  }

  claim if old @receipts_hold(day.start().at) { @receipts_hold(day.start().at) }

  place = @posts.find_where(post => post.id == id) else fail Unsendable.deleted
  if not @posts[place].can_send_now(day.start().at) { fail Unsendable.gone_out }
  @posts[place] = @brought_forward(@posts[place], day)
}

// Whoever is in their quiet hours by now has to wait, unless the writer agreed to wake them.
fn History.brought_forward(self, post: Post, day: Day) -> Post {
  claim result.id == post.id and result.channel == post.channel and result.cells == post.cells
  claim result.at == day.start().at and every now: Moment { not result.can_send_now(now) }

  // Nobody joins or is notified twice, and no member is lost.
  claim every person: Person {
    result.notices(person)
      == if post.notices(person) > 0 and @has_member(post.channel, person) { 1 } else { 0 }
  }

  // Nobody is woken without her yes, and the receipt says who was.
  claim every person: Person {
    is_quiet = person.quiet_hours.has(day.start().clocks.by_city[Int(person.city)])
    result.woken.has(person) == (result.notified.has(person) and is_quiet)
      and if result.woken.has(person) { post.woken.has(person) }
  }

  // Nobody waits who could be notified at once, or for longer than they have to.
  claim every wait in result.waits {
    if wait.is_stopped {
      post.waits.has(wait)
    } else {
      wait.person.quiet_hours.has(day.start().clocks.by_city[Int(wait.person.city)])
        and not post.woken.has(wait.person)
        and day.is_first_free(wait.person, wait.until)
    }
  }

  (start, listed) = (day.start(), @listed_on(post))
  notified = listed.filter(person => not start.clocks.is_quiet(person) or post.woken.has(person))
  held = listed.filter(person => start.clocks.is_quiet(person) and not post.woken.has(person))
  prove every person: Person {
    notified.count(it => it == person) + held.count(it => it == person)
      == listed.count(it => it == person)
  }

  waits = waits_for(held, day)
  prove every person: Person {
    waits.count(wait => wait.person == person and not wait.is_stopped)
      == waits.count(wait => wait.person == person)
  }

  Post {
    ..post,
    at: start.at,
    notified,
    woken: notified.filter(person => start.clocks.is_quiet(person)),
    waits: waits + post.waits.filter(wait => wait.is_stopped),
    is_sent_early: true,
  }
}

// The members whom a message notifies, as it goes out or later.
fn History.listed_on(self, post: Post) -> List<Person> {
  claim every person: Person {
    result.count(it => it == person)
      == if post.notices(person) > 0 and @has_member(post.channel, person) { 1 } else { 0 }
  }

  listed = post.notified + post.waits.filter(wait => not wait.is_stopped).map(wait => wait.person)
  prove every person: Person { listed.has(person) == (post.notices(person) > 0) }
  @without_outsiders(post.channel, once_each(listed))
}

// They come in the directory's order.
fn once_each(people: [Person]) -> List<Person> {
  claim every person: Person {
    result.count(it => it == person) == if people.has(person) { 1 } else { 0 }
  }

  prove every person: Person { Person.all.count(it => it == person) == 1 }
  Person.all.filter(person => people.has(person))
}
