test "a group comes before those that it holds, so none can hold itself" {
  for group in Group.all {
    expect subgroups(group).all(inner => Int(inner) > Int(group))
  }
}

test "a group has the members of the groups inside it" {
  expect Group.mobile.members() == [:jiwoo, :lucas, :tess, :arjun, :femi, :zoe]
  expect Group.checkout.members() == [:chloe, :priya, :tomas, :mei, :jonas, :alex_ux, :nadia]
  expect Group.engineering.members().size == 21
}

test "every group is the size that was counted by hand" {
  expect Group.all.map(group => "{group.name} {group.members().size}") == [
    "engineering 21", "checkout 7", "platform 7", "infra 4", "security 3", "apps 10", "web 4",
    "mobile 6", "ios 3", "android 3", "payments 4", "design 7", "ux 4", "brand 3", "product 3",
    "customers 7", "support 4", "sales 3", "finance 2", "leads 10", "oncall 4",
  ]
}

test "a path leads down to the group that a person is in" {
  expect Group.engineering.path_to(:tess) == [:engineering, :apps, :mobile, :ios]
  expect Group.leads.path_to(:tess) == [:leads]
  expect Group.design.path_to(:tess).is_empty()
}
