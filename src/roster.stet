// One group's members, and who owns each partition. A roster always has a member, and each
// partition has exactly one owner.
import ./balance { MemberId, is_fair, share, wastes_no_move }
import ./fewest_moves { moves }
import ./names { Name, Partition, PartitionCount }
import ./rejection { Rejection }

pub const max_members = 1_000

// Counts how often a partition has been assigned. A commit names the epoch that it was read in, so
// that it's refused if the partition has been assigned again since, even to the same member.
pub type Epoch = Size

// What a member says that it owns.
pub data Lease { member: MemberId, partition: Partition, epoch: Epoch }

// The owner has been asked to release the partition by the deadline. Until then it's still theirs.
// The request is never taken back, so if plans change, `to` may be the owner itself.
pub data Handover { to: MemberId, deadline: MonotonicTime }

pub data Slot { owner: MemberId, epoch: Epoch, handover: Handover? = none }

fn Slot.next_owner(self) -> MemberId { @handover?.to else @owner }

pub type Roster { pub readonly members: Map<MemberId, Name>, pub readonly slots: List<Slot> }
  claim 1 <= @slots.size <= names.max_partitions
  claim every slot in @slots { @members.has(slot.owner) }
  claim is_fair(next_owners(@slots), @members.keys())

spec fn owners(slots: [Slot]) -> [MemberId] { slots.map(slot => slot.owner) }
spec fn next_owners(slots: [Slot]) -> [MemberId] { slots.map(slot => slot.next_owner()) }

pub fn Roster.new(founder: MemberId, name: Name, partition_count: PartitionCount) -> Roster {
  claim result.is_founded_by(founder) and result.slots.size == partition_count

  Roster {
    members: Map.of_pairs([(founder, name)]),
    slots: List.filled(partition_count, Slot { owner: founder, epoch: 1 }),
  }
}

// The founder is the only member, and hasn't been asked to release anything.
pub spec fn Roster.is_founded_by(self, founder: MemberId) -> Bool {
  (every id: MemberId { @members.has(id) == (id == founder) })
    and every slot in @slots { slot.handover is none }
}

pub fn Roster.is_settled(self) -> Bool {
  // **Balance.** In a settled group, no member owns two partitions more than another.
  claim if result { is_fair(owners(@slots), @members.keys()) }
  claim result == every slot in @slots { slot.handover is none }

  @slots.all(slot => slot.handover is none)
}

pub fn Roster.honors(self, lease: Lease) -> Bool {
  @slots.get(lease.partition) is some(slot)
    and slot.owner == lease.member
    and slot.epoch == lease.epoch
}

// **One owner.** Two members never both have a good lease on a partition.
pub proof fn one_owner(roster: Roster, a: Lease, b: Lease) {
  require a.partition == b.partition, a.member != b.member
  claim not (roster.honors(a) and roster.honors(b))
}

// Any owner that has to give up a partition is asked to do so by `deadline`.
pub fn Roster.join(edit self, member: MemberId, name: Name, deadline: MonotonicTime) {
  claim succeeds == (old @members.size < max_members)
  claim if succeeds { @follows_join(old self, member, deadline) } else { identical(self, old self) }

  // Whatever the plan, a join costs nobody a lease.
  claim every lease: Lease { @honors(lease) == (old self).honors(lease) }

  if @members.size >= max_members { fail Rejection.too_many }
  @members[member] = name
  @slots = replan(@slots, @members, deadline)
}

// Removes members, whose partitions go straight to the others. Returns none if nobody is left.
pub fn Roster.without(self, gone: Set<MemberId>, deadline: MonotonicTime) -> Roster? {
  claim (result is none) == every member, _ in @members { gone.has(member) }
  claim if result is some(after) { after.follows_departure(self, gone, deadline) }

  // Those who stay keep their leases, and those who go keep none.
  claim if result is some(after) {
    every lease: Lease {
      if @honors(lease) { after.honors(lease) == not gone.has(lease.member) }
    }
  }

  var members = copy @members
  members.retain((member, _) => not gone.has(member))
  if members.is_empty() { return none }
  slots = replan(@slots, members, deadline)
  Roster { members, slots }
}

// The newcomer is a member, every earlier member still is, and nobody else.
pub spec fn Roster.follows_join(
  self,
  before: Roster,
  newcomer: MemberId,
  deadline: MonotonicTime,
) -> Bool {
  (every id: MemberId {
    @members.has(id) == (before.members.has(id) or id == newcomer)
  }) and @is_replan_of(before, deadline)
}

// Just those who have gone are no longer members.
pub spec fn Roster.follows_departure(
  self,
  before: Roster,
  gone: Set<MemberId>,
  deadline: MonotonicTime,
) -> Bool {
  (every id: MemberId {
    @members.has(id) == (before.members.has(id) and not gone.has(id))
  }) and @is_replan_of(before, deadline)
}

// What any change of members may do to the partitions.
pub spec fn Roster.is_replan_of(self, before: Roster, deadline: MonotonicTime) -> Bool {
  takes_nothing_from(@members, before.slots, @slots)
    and wastes_no_move(owners(before.slots), next_owners(@slots), @members.keys())
    and asks_only_for_moves(before.slots, @slots, deadline)
}

// **Fewest moves.** `join` and `without` waste no move, so no fair plan moves fewer partitions.
pub proof fn plan_is_shortest(
  before: Roster,
  after: Roster,
  deadline: MonotonicTime,
  other: [MemberId],
) {
  require after.is_replan_of(before, deadline)
  require other.size == before.slots.size, is_fair(other, after.members.keys())
  claim moves(owners(before.slots), next_owners(after.slots)) <= moves(owners(before.slots), other)

  fewest_moves.thrift_is_best(
    owners(before.slots),
    next_owners(after.slots),
    other,
    after.members.keys(),
  )
}

// Every one of these members still has each lease that it had, and every other lease has ended.
spec fn takes_nothing_from(members: Map<MemberId, Name>, before: [Slot], after: [Slot]) -> Bool {
  before.size == after.size and every i in 0..before.size {
    if members.has(before[i].owner) {
      after[i].owner == before[i].owner and after[i].epoch == before[i].epoch
    } else {
      after[i].epoch > before[i].epoch
    }
  }
}

// An owner is asked to release a partition only if it has to move, and has until `deadline`. An
// earlier request stands, with its own deadline, until its lease ends.
spec fn asks_only_for_moves(before: [Slot], after: [Slot], deadline: MonotonicTime) -> Bool {
  before.size == after.size and every i in 0..before.size {
    if after[i].epoch != before[i].epoch {
      after[i].handover is none
    } else if before[i].handover is some(earlier) {
      after[i].handover?.deadline == earlier.deadline
    } else if after[i].handover is some(request) {
      request.to != after[i].owner and request.deadline == deadline
    }
  }
}

// Plans from who owns what now, and not from the last plan, so that a member that comes and goes
// before anything was released moves nothing.
fn replan(slots: [Slot], members: Map<MemberId, Name>, deadline: MonotonicTime) -> List<Slot> {
  require slots.size > 0, members.size > 0
  claim takes_nothing_from(members, slots, result) and asks_only_for_moves(slots, result, deadline)
  claim every slot in result { members.has(slot.owner) }
  claim is_fair(next_owners(result), members.keys())
  claim wastes_no_move(owners(slots), next_owners(result), members.keys())

  plan = balance.rebalance(
    slots.map(slot => slot.owner),
    members.keys(),
    slots.map(slot => slot.handover is not none),
  )
  List.filled_by(
    slots.size,
    i => slots[i].bound_for(plan[i], members.has(slots[i].owner), deadline),
  )
}

fn Slot.bound_for(self, to: MemberId, is_owner_present: Bool, deadline: MonotonicTime) -> Slot {
  if not is_owner_present { return Slot { owner: to, epoch: @epoch + 1 } }
  if to == @owner and @handover is none { return self }

  // An earlier deadline stands, or a stream of joins could put it off forever.
  Slot { ..self, handover: Handover { to, deadline: @handover?.deadline else deadline } }
}

// Ends the lease, and assigns the partition as planned. If nobody asked for it, it goes back to the
// same member.
pub fn Roster.release(edit self, lease: Lease) {
  claim succeeds == (old self).honors(lease)
  claim not @honors(lease)
  claim if succeeds {
    @follows_release(old self, lease.partition)
  } else {
    identical(self, old self)
  }

  if not @honors(lease) { fail Rejection.stale }
  slot = @slots[lease.partition]
  @slots[lease.partition] = Slot { owner: slot.next_owner(), epoch: slot.epoch + 1 }
}

// The partition is with its planned owner, in a later epoch, and nothing else has changed.
pub spec fn Roster.follows_release(self, before: Roster, partition: Partition) -> Bool {
  identical(@members, before.members)
    and @slots.size == before.slots.size
    and next_owners(@slots) == next_owners(before.slots)
    and every i in 0..@slots.size {
      if i == partition {
        @slots[i].handover is none and @slots[i].epoch > before.slots[i].epoch
      } else {
        @slots[i] == before.slots[i]
      }
    }
}

// Each partition is as it was, or with its planned owner in a later epoch.
pub spec fn Roster.follows_releases(self, before: Roster) -> Bool {
  identical(@members, before.members)
    and @slots.size == before.slots.size
    and every i, was in before.slots {
      @slots[i] == was
        or (@slots[i].owner == was.next_owner()
          and @slots[i].handover is none
          and @slots[i].epoch > was.epoch)
    }
}

// Assigns each partition to its owner again, which makes the owner start over from the group's
// position. A handover that's under way goes on.
pub fn Roster.renew_leases(edit self) {
  claim every lease: Lease { not ((old self).honors(lease) and @honors(lease)) }
  claim @follows_renewal(old self)

  @slots = @slots.map(slot => Slot { ..slot, epoch: slot.epoch + 1 })
}

// Every partition is in a later epoch, with the same owner and any request to release it.
pub spec fn Roster.follows_renewal(self, before: Roster) -> Bool {
  identical(@members, before.members)
    and @slots.size == before.slots.size
    and every i in 0..@slots.size {
      @slots[i].epoch > before.slots[i].epoch
        and @slots[i].owner == before.slots[i].owner
        and @slots[i].handover == before.slots[i].handover
    }
}

// Returns the members that were asked to release a partition, and haven't done so in time.
pub fn Roster.late_owners(self, now: MonotonicTime) -> List<MemberId> {
  claim every member: MemberId {
    result.has(member) == any slot in @slots {
      slot.owner == member and slot.handover is some(handover) and handover.deadline <= now
    }
  }

  @slots
    .filter(slot => { slot.handover is some(handover) and handover.deadline <= now })
    .map(slot => slot.owner)
}
