test "staff can read a public channel that they haven't joined, but guests can't" {
  launch = Channel.launch.roster()
  expect not launch.members.has(:carmen) and launch.can_read(:carmen)
  expect not launch.can_read(:otto)
}

test "only members can read a private channel, be they staff or guests" {
  incidents = Channel.incidents.roster()
  expect incidents.can_read(:ruth) and not incidents.can_read(:marcus)
  expect Channel.incidents.roster(added: [:marcus]).can_read(:marcus)
}
