import ./helpers { at_hour, day_from }

test "each person waits for the end of their own quiet hours, and the soonest comes first" {
  expect waits_for([:yusuf, :priya, :owen, :marcus], day_from(at_hour(3))) == [
    Wait { person: :marcus, until: at_hour(6) },
    Wait { person: :priya, until: at_hour(7) },
    Wait { person: :owen, until: at_hour(7) },
    Wait { person: :yusuf, until: at_hour(9) },
  ]
}

test "a wait is over at the very moment that quiet hours are" {
  wait = Wait { person: :priya, until: day_from(at_hour(7) - 1ms).first_free(:priya).at }
  expect not wait.has_notified(at_hour(7) - 1ms) and wait.has_notified(at_hour(7))
}

test "someone who isn't in their quiet hours is free at once" {
  expect day_from(at_hour(7) + 5s).first_free(:priya).at == at_hour(7) + 5s
}

test "everyone's quiet hours end on a half hour, and well within a day" {
  for person in Person.all {
    quiet = person.quiet_hours
    expect quiet.until % 30 == 0 and (quiet.until - quiet.from).floor_mod(24 * 60) <= 20 * 60
  }
}
