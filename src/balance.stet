// Decides who should own each partition. A plan is a list with a member for each partition.

pub type MemberId = distinct Int

pub spec fn share(plan: [MemberId], member: MemberId) -> Int {
  plan.count(owner => owner == member)
}

// Every partition goes to a member, and no member has two more than another.
pub spec fn is_fair(plan: [MemberId], members: [MemberId]) -> Bool {
  (every owner in plan { members.has(owner) }) and every a in members {
    every b in members { share(plan, a) <= share(plan, b) + 1 }
  }
}

// Nobody both gains and loses a partition, and nobody who gains ends up with more than somebody who
// loses.
pub spec fn wastes_no_move(owners: [MemberId], plan: [MemberId], members: [MemberId]) -> Bool {
  owners.size == plan.size and every gained in 0..plan.size {
    every lost in 0..plan.size {
      if plan[gained] != owners[gained]
          and plan[lost] != owners[lost]
          and members.has(owners[lost]) {
        plan[gained] != owners[lost] and share(plan, plan[gained]) <= share(plan, owners[lost])
      }
    }
  }
}

// Returns a fair plan that moves as few partitions as it can. `owners` may name members that have
// gone. Where there's a choice, it moves the partitions that are already being handed over.
pub fn rebalance(
  owners: [MemberId],
  members: [MemberId],
  is_handing_over: [Bool],
) -> List<MemberId> {
  require members.size > 0, owners.size > 0, is_handing_over.size == owners.size
  claim result.size == owners.size
  claim is_fair(result, members)
  claim wastes_no_move(owners, result, members)  // fewest_moves.stet shows that this is enough.

  var plan = copy owners, shares = count_shares(owners, members)

  // The partitions of members that have gone have to move anyway, so they fill the gaps first.
  for partition in 0..owners.size {
    invariant plan.size == owners.size and are_shares_of(shares, plan, members)
    invariant every done in 0..partition { members.has(plan[done]) }
    invariant every i in 0..plan.size {
      if members.has(owners[i]) { plan[i] == owners[i] }
    }

    invariant every later in partition..plan.size { plan[later] == owners[later] }
    invariant gainers_are_poor(owners, plan, members)

    if members.has(owners[partition]) { continue }
    taker = poorest(shares, members)
    plan[partition] = taker
    shares[taker] += 1
  }

  loop {
    invariant plan.size == owners.size and are_shares_of(shares, plan, members)
    invariant every owner in plan { members.has(owner) }
    invariant gainers_are_poor(owners, plan, members) and losers_are_rich(owners, plan, members)
    invariant wastes_no_move(owners, plan, members)

    taker = poorest(shares, members)
    partition = partition_of_richest(plan, shares, is_handing_over)
    giver = plan[partition]
    if shares[giver] <= shares[taker] + 1 { return plan }
    plan[partition] = taker
    shares[giver] -= 1
    shares[taker] += 1
  }
}

// Whoever has gained a partition is within one of the smallest share, so won't be asked to give.
spec fn gainers_are_poor(owners: [MemberId], plan: [MemberId], members: [MemberId]) -> Bool {
  owners.size == plan.size and every i in 0..plan.size {
    if plan[i] != owners[i] {
      every member in members { share(plan, plan[i]) <= share(plan, member) + 1 }
    }
  }
}

// Whoever has lost a partition is within one of the largest share, so won't be asked to take.
spec fn losers_are_rich(owners: [MemberId], plan: [MemberId], members: [MemberId]) -> Bool {
  owners.size == plan.size and every i in 0..plan.size {
    if plan[i] != owners[i] and members.has(owners[i]) {
      every member in members { share(plan, member) <= share(plan, owners[i]) + 1 }
    }
  }
}

spec fn are_shares_of(shares: Map<MemberId, Int>, plan: [MemberId], members: [MemberId]) -> Bool {
  every member in members {
    shares.get(member) is some(count) and count == share(plan, member)
  }
}

fn count_shares(plan: [MemberId], members: [MemberId]) -> Map<MemberId, Int> {
  claim are_shares_of(result, plan, members)

  var shares = Map<MemberId, Int>()
  for member in members { shares[member] = plan.count(owner => owner == member) }

  shares
}

fn poorest(shares: Map<MemberId, Int>, members: [MemberId]) -> MemberId {
  claim members.has(result)
  claim every member in members { (shares.get(result) else 0) <= (shares.get(member) else 0) }

  members.min_by(member => shares[member]) else panic("a group has a member")
}

// Returns a partition of a member that has the largest share, and if it can, one that's already
// being handed over.
fn partition_of_richest(
  plan: [MemberId],
  shares: Map<MemberId, Int>,
  is_handing_over: [Bool],
) -> Size {
  require plan.size > 0
  claim result < plan.size
  claim every owner in plan {
    (shares.get(owner) else 0) <= (shares.get(plan[result]) else 0)
  }

  var best: Size = 0
  for partition, owner in plan {
    if (shares[owner], is_handing_over[partition]) >= (shares[plan[best]], is_handing_over[best]) {
      best = partition
    }
  }

  best
}
