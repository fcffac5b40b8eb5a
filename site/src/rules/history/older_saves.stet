// All that's here only for what earlier versions of the page saved. They knew nothing of waking,
// waiting, Send now or departures, so those fields have defaults that mean there was none. The two
// other differences are below.
part of history

// When Send was pressed, which is before `at` if the message was scheduled. The earliest versions
// didn't save it. So `Post.can_send_now` can't tell that one of their messages was sent at once.
pub fn time_of_writing(post: Post) -> Moment { post.written_at else post.at }

// Undoing an adding used to leave that person in a scheduled message's receipt.
pub fn History.may_need_mending(self, now: Moment) -> Bool { @posts.any(post => post.at > now) }

// The page does this once, as it opens.
pub fn History.mend_receipts(edit self, now: Moment) {
  claim @receipts_hold(now)

  @trim_receipts(now)
}

// Send now can't count on that, since an earlier version may still be saving from another tab.
fn History.without_outsiders(self, channel: Channel, people: [Person]) -> List<Person> {
  claim every person: Person {
    result.count(it => it == person)
      == if @has_member(channel, person) { people.count(it => it == person) } else { 0 }
  }

  members = @roster(channel).members
  people.filter(person => members.has(person))
}
