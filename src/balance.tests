fn ids(numbers: [Int]) -> List<MemberId> { numbers.map(number => MemberId(number)) }

fn plan_for(owners: [Int], members: [Int]) -> List<Int> {
  rebalance(ids(owners), ids(members), List.filled(owners.size, false)).map(id => Int(id))
}

expect plan_for([1, 1, 1, 1], [1, 2]) == [1, 1, 2, 2]
expect plan_for([1, 1, 2, 2], [1, 2, 3]) == [1, 1, 2, 3]
expect plan_for([1, 2, 3, 1, 2, 3], [1, 3]) == [1, 1, 3, 1, 3, 3]
expect plan_for([1, 2], [1, 2, 3]) == [1, 2]

test "a partition that's already being handed over is the first to move" {
  expect rebalance(ids([1, 1, 2, 2]), ids([1, 2, 3]), [true, false, false, false])
    == ids([3, 1, 2, 2])
}

// Returns every way to give `size` partitions to the members numbered from 0 to `count` - 1.
fn all_plans(size: Size, count: Int) -> List<List<Int>> {
  List.filled_by(count.pow(size), code => List.filled_by(size, i => code / count.pow(i) % count))
}

fn is_even(plan: [Int], members: [Int]) -> Bool {
  counts = members.map(member => plan.count(owner => owner == member))
  counts.sum() == plan.size and counts.all(a => counts.all(b => a - b <= 1))
}

fn count_moves(before: [Int], after: [Int]) -> Int {
  List.filled_by(before.size, i => before[i] != after[i]).count(has_moved => has_moved)
}

// The owners are numbered 0 to 3, so with fewer than four members, some have gone.
test "in every small group, no fair plan moves fewer partitions" {
  (size, member_count) = (each(1..=5), each(1..=4))
  members = List.filled_by(member_count, i => i)
  fair_plans = all_plans(size, member_count).filter(plan => is_even(plan, members))
  for owners in all_plans(size, 4) {
    plan = plan_for(owners, members)
    expect is_even(plan, members)
    expect fair_plans.map(other => count_moves(owners, other)).min() == count_moves(owners, plan)
  }
}
