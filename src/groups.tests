fn Groups.visit(edit self, id: GroupId) {
  @join(id, [0], MemberId(1), "ann", MonotonicTime.distant_future())
  @remove_members(id, Set.of([MemberId(1)]), MonotonicTime.distant_future())
}

test "each topic has a quota of groups, and forgetting one makes room" {
  var groups = Groups()
  for i in 0..max_groups_per_topic { groups.visit(("t", "g{i}")) }

  expect groups.visit(("t", "another")) fails Rejection.too_many
  groups.visit(("t", "g0"))
  groups.visit(("u", "another"))

  groups.forget(("t", "g0"))
  groups.visit(("t", "another"))
}

// Epochs start again once a group has been empty, so only the member's id tells the leases apart.
test "a lease from before its group was empty is no good, then or afterward" {
  var groups = Groups()
  id: GroupId = ("t", "g")
  lease = Lease { member: MemberId(1), partition: 0, epoch: 1 }
  groups.visit(id)
  groups.evict_late_owners(id, MonotonicTime.distant_future(), MonotonicTime.distant_future())
  expect groups.commit(id, lease, 1, 1) fails Rejection.stale
  expect groups.release(id, lease) fails Rejection.stale

  groups.join(id, [0], MemberId(2), "ann", MonotonicTime.distant_future())
  expect groups.commit(id, lease, 1, 1) fails Rejection.stale
  expect groups.commit(id, Lease { ..lease, member: MemberId(2) }, 1, 1) succeeds
}
