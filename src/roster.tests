const ann = MemberId(1)
const bob = MemberId(2)
const cy = MemberId(3)

fn at(seconds: Int) -> MonotonicTime {
  MonotonicTime.distant_past() + Duration.from_seconds(seconds)
}

fn Roster.lease_on(self, partition: Partition) -> Lease {
  Lease { member: @slots[partition].owner, partition, epoch: @slots[partition].epoch }
}

fn Roster.settle(edit self) {
  for partition in 0..@slots.size {
    if @slots[partition].handover is not none { @release(@lease_on(partition)) }
  }
}

fn Roster.leave(edit self, member: MemberId) {
  self = @without(Set.of([member]), at(0)) else panic("it was the last member")
}

fn Roster.owner_ids(self) -> List<Int> { @slots.map(slot => Int(slot.owner)) }

test "a partition stays with its owner until the owner releases it" {
  var roster = Roster(ann, "ann", 4)
  roster.join(bob, "bob", at(0))
  expect roster.owner_ids() == [1, 1, 1, 1] and not roster.is_settled()

  lease = roster.lease_on(3)
  expect roster.release(Lease { ..lease, member: bob }) fails Rejection.stale
  roster.release(lease)
  expect roster.owner_ids() == [1, 1, 1, 2]
  expect roster.release(lease) fails Rejection.stale

  roster.settle()
  expect roster.owner_ids() == [1, 1, 2, 2] and roster.is_settled()
}

test "a lease from before a partition went away and came back is no good" {
  var roster = Roster(ann, "ann", 2)
  lease = roster.lease_on(1)
  roster.join(bob, "bob", at(0))
  roster.settle()
  roster.leave(bob)
  expect roster.owner_ids() == [1, 1] and not roster.honors(lease)
}

test "a member that comes and goes before anything is released moves nothing" {
  var roster = Roster(ann, "ann", 6)
  roster.join(bob, "bob", at(0))
  roster.settle()
  before = roster.owner_ids()

  roster.join(cy, "cy", at(0))
  roster.leave(cy)
  roster.settle()
  expect roster.owner_ids() == before
}

test "a later join doesn't put off a deadline" {
  var roster = Roster(ann, "ann", 3)
  roster.join(bob, "bob", at(10))
  roster.join(cy, "cy", at(20))
  expect roster.slots.map(slot => slot.handover?.deadline) == [none, some(at(20)), some(at(10))]
}

test "members beyond the number of partitions wait for one to come free" {
  var roster = Roster(ann, "ann", 1)
  for id in 2..=max_members { roster.join(MemberId(id), "spare", at(0)) }
  expect roster.is_settled()
  expect roster.join(MemberId(0), "late", at(0)) fails Rejection.too_many

  roster.leave(ann)
  expect roster.owner_ids() == [2]
}

expect Roster(ann, "ann", 1).without(Set.of([ann]), at(0)) is none
