fn Groups.visit(edit self, id: GroupId) {
  @join(id, 1, MemberId(1), "ann", MonotonicTime.distant_future())
  @remove_members(id, Set.of([MemberId(1)]), MonotonicTime.distant_future())
}

test "each topic has a quota of groups, and forgetting one makes room" {
  var groups = Groups()
  for i in 0..max_groups_per_topic { groups.visit(("t", "g{i}")) }

  expect groups.visit(("t", "another")) fails Rejection.too_many
  groups.visit(("t", "g0"))
  groups.visit(("u", "another"))

  groups.forget(("t", "g0"))
  groups.visit(("t", "another"))
}
