test "a group comes before those that it holds, so none can hold itself" {
  for group in Group.all {
    expect subgroups(group).all(inner => Int(inner) > Int(group))
  }
}

test "a group has the members of the groups inside it" {
  expect Group.mobile.members() == [:jiwoo, :lucas, :tess, :arjun, :femi, :zoe]
  expect Group.checkout.members() == [:chloe, :priya, :tomas, :mei, :jonas, :alex_ux, :nadia]
  expect Group.engineering.members().size == 21
}

test "a path leads down to the group that a person is in" {
  expect Group.engineering.path_to(:tess) == [:engineering, :apps, :mobile, :ios]
  expect Group.leads.path_to(:tess) == [:leads]
  expect Group.design.path_to(:tess).is_empty()
}
