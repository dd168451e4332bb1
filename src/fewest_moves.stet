// Proves that no fair plan moves fewer partitions than one that wastes no move, as those from
// `balance.rebalance` do. `roster.plan_is_shortest` applies that to a group. Nothing here runs.
import ./balance { MemberId, is_fair, share, wastes_no_move }

spec fn are_distinct(members: [MemberId]) -> Bool {
  every j in 0..members.size {
    every i in 0..j { members[i] != members[j] }
  }
}

// The number of partitions that change hands.
pub spec fn moves(owners: [MemberId], plan: [MemberId]) -> Int {
  range_list(0, plan.size).count(i => plan.get(i) != owners.get(i))
}

// The number of those that go to this member.
spec fn gains(owners: [MemberId], plan: [MemberId], member: MemberId) -> Int {
  range_list(0, plan.size).count(i => plan.get(i) == member and owners.get(i) != member)
}

// The number of partitions that this member gives up.
spec fn losses(owners: [MemberId], plan: [MemberId], member: MemberId) -> Int {
  gains(plan, owners, member)
}

// Each move is one member's gain, so the two plans are compared member by member.
pub proof fn thrift_is_best(
  owners: [MemberId],
  plan: [MemberId],
  other: [MemberId],
  members: [MemberId],
) {
  require are_distinct(members), plan.size == owners.size, other.size == owners.size
  require is_fair(plan, members), is_fair(other, members), wastes_no_move(owners, plan, members)
  claim moves(owners, plan) <= moves(owners, other)

  totals(owners, plan, members)
  totals(owners, other, members)
  prove every m in members {
    gains(owners, plan, m) - losses(owners, plan, m) == share(plan, m) - share(owners, m)
      and gains(owners, other, m) - losses(owners, other, m) == share(other, m) - share(owners, m)
  } by {
    net_gain(owners, plan, m)
    net_gain(owners, other, m)
  }

  prove every gainer in members {
    every loser in members {
      if gains(owners, plan, gainer) > 0 and losses(owners, plan, loser) > 0 {
        gainer != loser and share(plan, gainer) <= share(plan, loser)
      }
    }
  }

  if any m in members {
    losses(owners, plan, m) > 0 and share(other, m) > share(plan, m)
  } {
    // `other` spares one of our losers. It's fair, so it can't give any of our gainers less.
    sum_le(members, m => gains(owners, plan, m), m => gains(owners, other, m))
  } else {
    // Nobody keeps more of their own partitions under `other`.
    sum_le(
      members,
      m => gains(owners, plan, m) + share(other, m),
      m => gains(owners, other, m) + share(plan, m),
    )
  }
}

proof fn net_gain(owners: [MemberId], plan: [MemberId], member: MemberId) {
  require plan.size == owners.size
  claim gains(owners, plan, member) - losses(owners, plan, member)
    == share(plan, member) - share(owners, member)
}

// The members' shares add up to all the partitions, and their gains to all the moves.
proof fn totals(owners: [MemberId], plan: [MemberId], members: [MemberId]) {
  require are_distinct(members),
    plan.size == owners.size,
    every owner in plan { members.has(owner) }
  claim members.sum(m => share(plan, m)) == plan.size
  claim members.sum(m => gains(owners, plan, m)) == moves(owners, plan)

  sum_by_rows_or_columns(members, plan, (m, owner) => Int(m == owner), m => share(plan, m), _ => 1)
  sum_by_rows_or_columns(
    members,
    range_list(0, plan.size),
    (m, i) => Int(plan.get(i) == m and owners.get(i) != m),
    m => gains(owners, plan, m),
    i => Int(plan.get(i) != owners.get(i)),
  )
}
