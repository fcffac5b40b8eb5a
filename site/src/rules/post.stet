// A message that has been sent or scheduled, with its receipt.
import json { Json }
import ../directory/channels { Channel }
import ../directory/people { Person }
import ./message { Cell }
import ./waiting { Wait }

// The defaults are for older saves, which history/older_saves.stet describes.
pub data Post {
  key id: Int,
  channel: Channel,
  cells: List<Cell>,
  at: Moment,
  notified: List<Person>,  // At the time of sending.
  written_at: Moment? = none,
  woken: List<Person> = [],  // They're among the notified.
  waits: List<Wait> = [],
  is_sent_early: Bool = false,
}

pub Post is Json

// Its time has to be ahead, but that isn't enough. A clock that's been set back puts any message's
// time ahead, and one that was sent at once, or by Send now, mustn't go out again.
pub fn Post.can_send_now(self, now: Moment) -> Bool {
  @at > now and @written_at != @at and not @is_sent_early
}

// Those whom it notifies as it goes out, and then those whose wait is over.
pub fn Post.notified_by(self, now: Moment) -> List<Person> {
  claim every person: Person {
    result.has(person)
      == (@notified.has(person)
        or any wait in @waits { wait.person == person and wait.has_notified(now) })
  }

  @notified + @waits.filter(wait => wait.has_notified(now)).map(wait => wait.person)
}

// Soonest first.
pub fn Post.waiting_at(self, now: Moment) -> List<Wait> {
  claim every wait: Wait {
    result.has(wait) == (@waits.has(wait) and wait.is_pending(now))
  }

  @waits.filter(wait => wait.is_pending(now)).sorted_by(wait => wait.until)
}

pub fn Post.stopped(self) -> List<Person> {
  @waits.filter(wait => wait.is_stopped).map(wait => wait.person)
}

// How many times it notifies them, if it's left alone.
pub spec fn Post.notices(self, person: Person) -> Int {
  @notified.count(it => it == person)
    + @waits.count(wait => wait.person == person and not wait.is_stopped)
}

pub spec fn Post.notifies_once(self) -> Bool {
  every person: Person {
    @notified.count(it => it == person) + @waits.count(wait => wait.person == person) <= 1
  }
}
