// When someone who's in their quiet hours can be notified.
import json { Json }
import ../directory/people { Person }
import ./clocks { Clocks }

pub data Reading { at: Moment, clocks: Clocks }

// The clocks at some moment, and then at each half hour for a day. Quiet hours end on the hour, and
// every city is a whole number of half hours from UTC, so each end is among these. Reading the
// clocks, and not adding hours, gets it right on a night when they change.
pub data Day { readings: List<Reading> } where not readings.is_empty()

pub fn Day.start(self) -> Reading { @readings[0] }

// Whether they're out of their quiet hours at this moment, and at no earlier one of the readings.
pub spec fn Day.is_first_free(self, person: Person, at: Moment) -> Bool {
  any i in 0..@readings.size {
    @readings[i].at == at
      and not person.quiet_hours.has(@readings[i].clocks.by_city[Int(person.city)])
      and every earlier in @readings[..i] {
        person.quiet_hours.has(earlier.clocks.by_city[Int(person.city)])
      }
  }
}

fn Day.first_free(self, person: Person) -> Reading {
  claim not person.quiet_hours.has(result.clocks.by_city[Int(person.city)])
  claim @readings.has(result) and @is_first_free(person, result.at)

  at = @readings.find_where(reading => not reading.clocks.is_quiet(person))
    else panic("nobody is quiet for a whole day")
  @readings[at]
}

// Someone whom a message notifies after its time of sending.
pub data Wait { key person: Person, until: Moment, is_stopped: Bool = false }
pub Wait is Json

pub fn Wait.has_notified(self, now: Moment) -> Bool { not @is_stopped and @until <= now }

pub fn Wait.is_pending(self, now: Moment) -> Bool { not @is_stopped and @until > now }

pub fn Wait.stopped(self, now: Moment) -> Wait {
  claim result.person == @person
  claim if @has_notified(now) {
    result == self
  } else {
    every later: Moment { not result.has_notified(later) }
  }

  if @has_notified(now) { self } else { Wait { ..self, is_stopped: true } }
}

// Takes up a wait again at the start of `day`. If its time has gone by, they may be back in their
// quiet hours.
pub fn Wait.resumed(self, day: Day) -> Wait {
  claim result.person == @person and not result.is_stopped
  claim if @until > day.start().at {
    result.until == @until
  } else {
    day.is_first_free(@person, result.until)
  }

  until = if @until > day.start().at { @until } else { day.first_free(@person).at }
  Wait { ..self, until, is_stopped: false }
}

// Soonest first.
pub fn waits_for(people: [Person], day: Day) -> List<Wait> {
  claim every wait in result {
    people.has(wait.person) and not wait.is_stopped and day.is_first_free(wait.person, wait.until)
  }

  claim every person: Person {
    result.count(wait => wait.person == person) == people.count(it => it == person)
  }

  claim every i in 1..result.size { result[i - 1].until <= result[i].until }

  var waits = List<Wait>()
  for person in people {
    waits.push(Wait { person, until: day.first_free(person).at })
  }

  waits.sorted_by(wait => wait.until)
}
