import ./helpers { day_from }

fn hours(count: Int) -> Moment { Moment.epoch() + 1h * count }

test "each waits for the end of their own quiet hours, and the soonest comes first" {
  expect waits_for([:yusuf, :priya, :owen, :marcus], day_from(hours(3))) == [
    Wait { person: :marcus, until: hours(6) },
    Wait { person: :priya, until: hours(7) },
    Wait { person: :owen, until: hours(7) },
    Wait { person: :yusuf, until: hours(9) },
  ]
}

test "a wait is over at the very moment that quiet hours are" {
  wait = Wait { person: :priya, until: day_from(hours(7) - 1ms).first_free(:priya).at }
  expect not wait.has_notified(hours(7) - 1ms) and wait.has_notified(hours(7))
}

test "someone who isn't in their quiet hours is free at once" {
  expect day_from(hours(7) + 5s).first_free(:priya).at == hours(7) + 5s
}

test "everyone's quiet hours end on a half hour, and well within a day" {
  for person in Person.all {
    quiet = person.quiet_hours
    expect quiet.until % 30 == 0 and (quiet.until - quiet.from).floor_mod(24 * 60) <= 20 * 60
  }
}
