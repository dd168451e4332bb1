// Every group's positions and members. Positions are saved. Members aren't, since a restart closes
// their connections.
import server/store
import ./balance { MemberId }
import ./names { Name, Offset, Partition }
import ./rejection { Rejection }
import ./roster { Lease, Roster, Slot }
import ./topics { Place, Topics }

const max_groups_per_topic = 1_000

// The topic's name, and then the group's.
pub type GroupId = (Name, Name)

// Where in each partition a new group begins.
pub type Origin = start | end

// For each partition, the offset of the first record that the group hasn't finished with.
data Positions { offsets: List<Offset> }

fn Positions.has_passed(self, place: Place) -> Bool { @offsets[place.partition] > place.offset }

pub type Groups {
  positions: store.Table<GroupId, Positions> = store.Table(),
  // If it has members.
  rosters: store.Table<GroupId, Frozen<Roster>, store.Unsaved> = store.Table(),
}

pub Groups is store.Tables

pub fn Groups.new() -> Groups { Groups {} }

pub fn Groups.of_topic(self, topic: Name) -> List<GroupId> { @positions.all().under(topic).keys() }

pub fn Groups.has(self, id: GroupId) -> Bool { @positions.has(id) }

pub fn Groups.roster(self, id: GroupId) -> Frozen<Roster>? { @rosters.get(id) }

pub fn Groups.offsets(self, id: GroupId) -> List<Offset> {
  @positions.get(id)?.offsets else fail Rejection.missing
}

// Some records, divided into those that no group still needs, and the rest. Each of those is listed
// under the first group by name that needs it.
pub data Holds { free: List<Place>, held_by: List<(Name, List<Place>)> }

// This is for reports and for finding work, so it has to be quick. It stops looking at groups once
// all of the records are held, which one idle group usually sees to.
pub fn Groups.holds_on(self, topic: Name, take places: List<Place>) -> Holds {
  var free = places, held_by = List<(Name, List<Place>)>()
  for row in @positions.all().under(topic) {
    if free.is_empty() { break }
    row.read(group => {
      if free.all(place => group.has_passed(place)) { return }
      held_by.push((row.key().1, free.filter(place => not group.has_passed(place))))
      free.retain(place => group.has_passed(place))
    })
  }

  Holds { free, held_by }
}

// Returns, for each of the topic's partitions, the lowest of the groups' positions and its end.
// That's how far a removal may go, so unlike `holds_on`, it reads every group and is proved.
pub fn Groups.passed_by_all(self, topic: Name, take ends: List<Offset>) -> List<Offset> {
  claim if succeeds {
    every group: Name { @is_past((topic, group), result) }
  }

  var lowest = ends
  ids = @of_topic(topic)
  for done, id in ids {
    invariant every earlier in ids[..done] { @is_past(earlier, lowest) }

    offsets = @offsets(id)
    lowest = List.filled_by(lowest.size, i => min(lowest[i], offsets[i]))
  }

  lowest
}

pub spec fn Groups.is_past(self, id: GroupId, offsets: [Offset]) -> Bool {
  every partition in 0..offsets.size {
    if @position(id, partition) is some(position) { position >= offsets[partition] }
  }
}

// Whether the lease is that of the partition's current owner.
pub spec fn Groups.honors(self, id: GroupId, lease: Lease) -> Bool {
  @rosters.row(id) is some(roster) and roster.honors(lease)
}

pub spec fn Groups.has_member(self, id: GroupId, member: MemberId) -> Bool {
  @rosters.row(id) is some(roster) and roster.members.has(member)
}

pub spec fn Groups.slot(self, id: GroupId, partition: Partition) -> Slot? {
  (try @rosters.row(id)).slots.get(partition)
}

pub spec fn Groups.position(self, id: GroupId, partition: Int) -> Int? {
  (try @positions.row(id)).offsets.get(partition)
}

// Every other group has the same positions, members and leases as before.
pub spec fn Groups.differs_only_in(self, before: Groups, id: GroupId) -> Bool {
  every other: GroupId {
    if other != id {
      @positions.row(other) == before.positions.row(other)
        and identical(@rosters.row(other), before.rosters.row(other))
    }
  }
}

// A group is created when it's first joined, and only then are its positions set to `beginning`.
pub fn Groups.join(
  edit self,
  id: GroupId,
  beginning: [Offset],
  member: MemberId,
  name: Name,
  deadline: MonotonicTime,
) {
  // Only a quota can refuse a join.
  claim succeeds == (old self).has_room_in(id)
  claim @differs_only_in(old self, id)
  claim if (old @positions).row(id) is not none {
    identical(@positions, old @positions)
  } else if succeeds {
    @positions.row(id) is some(row) and row.offsets == beginning
  }

  claim if succeeds {
    @rosters.row(id) is some(after) and match (old @rosters).row(id) {
      some(before) => after.follows_join(before, member, deadline)
      none => after.is_founded_by(member) and after.slots.size == beginning.size
    }
  }

  if not @positions.has(id) {
    if @positions.count_under(id.0) >= max_groups_per_topic { fail Rejection.too_many }
    @positions.insert(id, Positions { offsets: beginning })
  }

  var roster = @rosters.get(id)
    else return @rosters.insert(id, Frozen.of(Roster(member, name, beginning.size)))
  roster.edit_value(it => it.join(member, name, deadline))
  @rosters.put(id, roster)
}

pub spec fn Groups.has_room_in(self, id: GroupId) -> Bool {
  (@positions.row(id) is not none or @positions.count_in(:under(id.0)) < max_groups_per_topic)
    and (@rosters.row(id)?.members.size else 0) < roster.max_members
}

pub fn Groups.forget(edit self, id: GroupId) {
  // A group that's being read is never forgotten.
  claim succeeds == ((old @positions).row(id) is not none and (old @rosters).row(id) is none)
  claim if succeeds { @positions.row(id) is none } else { identical(self, old self) }
  claim @differs_only_in(old self, id) and identical(@rosters, old @rosters)

  if not @positions.has(id) { fail Rejection.missing }
  if @rosters.has(id) { fail Rejection.in_use }
  @positions.remove(id)
}

// It's fine if some of them have been removed already.
pub fn Groups.remove_members(edit self, id: GroupId, gone: Set<MemberId>, deadline: MonotonicTime) {
  claim @follows_departure(old self, id, gone, deadline)

  roster = @rosters.get(id) else return
  if not gone.any(member => roster.members.has(member)) { return }
  remaining = roster.without(gone, deadline) else return @rosters.remove(id)
  @rosters.put(id, Frozen.of(remaining))
}

// Just those members are out of the group, which is planned again only if that changed anything. No
// position has moved, and no other group has changed.
spec fn Groups.follows_departure(
  self,
  before: Groups,
  id: GroupId,
  gone: Set<MemberId>,
  deadline: MonotonicTime,
) -> Bool {
  identical(@positions, before.positions)
    and @differs_only_in(before, id)
    and if not any member in gone { before.has_member(id, member) } {
      identical(@rosters, before.rosters)
    } else {
      before.rosters.row(id) is some(was) and match @rosters.row(id) {
        some(now) => now.follows_departure(was, gone, deadline)
        none => every member, _ in was.members { gone.has(member) }
      }
    }
}

pub fn Groups.with_late_owners(self, now: MonotonicTime) -> List<GroupId> {
  // No late owner is overlooked.
  claim every id: GroupId {
    if @rosters.row(id) is some(roster) and not roster.late_owners(now).is_empty() {
      result.has(id)
    }
  }

  var found = List<GroupId>()
  for row in @rosters.all() {
    if not row.value().late_owners(now).is_empty() { found.push(row.key()) }
  }

  found
}

pub fn Groups.evict_late_owners(
  edit self,
  id: GroupId,
  now: MonotonicTime,
  deadline: MonotonicTime,
) {
  // A member is evicted if it's late, and for no other reason.
  claim match (old @rosters).row(id) {
    some(before) => @follows_departure(old self, id, Set.of(before.late_owners(now)), deadline)
    none => identical(self, old self)
  }

  roster = @rosters.get(id) else return
  @remove_members(id, Set.of(roster.late_owners(now)), deadline)
}

// Saves the group's position in one partition. `sent_up_to` is the offset after the last record
// that the member was sent.
pub fn Groups.commit(edit self, id: GroupId, lease: Lease, offset: Offset, sent_up_to: Offset) {
  // **Commits.** Only the current owner can commit, and it always can, between the group's position
  // and what it was sent.
  claim succeeds
    == ((old self).honors(id, lease)
      and (old self).position(id, lease.partition) is some(position)
      and position <= offset <= sent_up_to)

  // That's the only position that changes, and a refused commit changes none.
  claim every group: GroupId {
    every partition: Partition {
      if succeeds and group == id and partition == lease.partition {
        @position(group, partition) == offset
      } else {
        @position(group, partition) == (old self).position(group, partition)
      }
    }
  }

  claim identical(@rosters, old @rosters)
  claim if succeeds {
    @positions.differs_only_at(old @positions, id)
  } else {
    identical(self, old self)
  }

  roster = @rosters.get(id) else fail Rejection.stale
  if not roster.honors(lease) { fail Rejection.stale }

  var offsets = @offsets(id)
  if not (offsets[lease.partition] <= offset <= sent_up_to) { fail Rejection.range }
  offsets[lease.partition] = offset
  @positions.put(id, Positions { offsets })
}

pub fn Groups.release(edit self, id: GroupId, lease: Lease) {
  claim succeeds == (old self).honors(id, lease)
  claim not @honors(id, lease)
  claim identical(@positions, old @positions) and @differs_only_in(old self, id)
  claim if succeeds {
    (old @rosters).row(id) is some(before)
      and @rosters.row(id) is some(after)
      and after.follows_release(before, lease.partition)
  } else {
    identical(self, old self)
  }

  var roster = @rosters.get(id) else fail Rejection.stale
  roster.edit_value(it => it.release(lease))
  @rosters.put(id, roster)
}

// What any number of commits and releases may do to a group. No other group has changed.
pub spec fn Groups.follows_commits(self, before: Groups, id: GroupId) -> Bool {
  @differs_only_in(before, id)
    and @positions.differs_only_at(before.positions, id)
    and @positions.row(id)?.offsets.size == before.positions.row(id)?.offsets.size
    and (every partition: Partition {
      (@position(id, partition) else 0) >= (before.position(id, partition) else 0)
    })
    and match before.rosters.row(id) {
      some(was) => { @rosters.row(id) is some(now) and now.follows_releases(was) }
      none => @rosters.row(id) is none and @positions.row(id) == before.positions.row(id)
    }
}

// Moves each position back to its target, unless it's already before that. It ends every lease, or
// a commit that's on its way would undo the rewind.
pub fn Groups.rewind(edit self, id: GroupId, targets: [Offset]) {
  claim succeeds == ((old @positions).row(id) is not none)

  // **Rewinds.** A rewind never skips a record, and no commit from before it is accepted after it.
  claim if succeeds {
    every partition in 0..targets.size {
      if (old self).position(id, partition) is some(before) {
        @position(id, partition) is some(after) and after == min(before, targets[partition])
      }
    }
  }

  claim if succeeds {
    every lease: Lease { not ((old self).honors(id, lease) and @honors(id, lease)) }
  }

  // It's the same members that start over, and no other group is disturbed.
  claim if succeeds {
    match (old @rosters).row(id) {
      some(before) => {
        @rosters.row(id) is some(after) and after.follows_renewal(before)
      }
      none => @rosters.row(id) is none
    }
  }

  claim @differs_only_in(old self, id)

  offsets = @offsets(id)
  rewound = List<Offset>.filled_by(offsets.size, i => min(offsets[i], targets[i]))
  @positions.put(id, Positions { offsets: rewound })

  var roster = @rosters.get(id) else return
  roster.edit_value(it => it.renew_leases())
  @rosters.put(id, roster)
}

// A group has a position for each of its topic's partitions, and if it has members, an owner too.
pub spec fn Groups.has_partitions_of(self, log: Topics) -> Bool {
  every id: GroupId {
    match @positions.row(id) {
      some(row) => log.partition_count_of(id.0) == row.offsets.size
        and (if @rosters.row(id) is some(roster) { roster.slots.size == row.offsets.size })
      none => @rosters.row(id) is none
    }
  }
}

// An epoch never goes back, and has one owner, so a lease that has ended stays ended. A member that
// stays loses a partition only after it was asked to release it.
pub spec fn Groups.hands_over_in_order(self, before: Groups) -> Bool {
  every id: GroupId {
    if before.rosters.row(id) is some(was) and @rosters.row(id) is some(now) {
      was.slots.size == now.slots.size and every i, slot in was.slots {
        now.slots[i].epoch >= slot.epoch
          and if now.slots[i].owner != slot.owner {
            now.slots[i].epoch > slot.epoch
              and (slot.handover is not none or not now.members.has(slot.owner))
          }
      }
    }
  }
}

// A position begins at its partition's start or end, and goes forward only in a group that has
// members. It goes back, or is deleted, only if the partition's lease ends too, so that no commit
// from before can undo that.
pub spec fn Groups.moves_in_order(self, before: Groups, log: Topics) -> Bool {
  every id: GroupId, lease: Lease {
    spec ends_lease = not (before.honors(id, lease) and @honors(id, lease))
    match (before.position(id, lease.partition), @position(id, lease.partition)) {
      (some(was), some(now)) =>
        (if now > was { before.rosters.row(id) is not none }) and (if now < was { ends_lease })
      (some(_), none) => ends_lease
      (none, some(now)) =>
        now == log.start(id.0, lease.partition) or now == log.end(id.0, lease.partition)
      (none, none) => true
    }
  }
}

// No position is past its partition's end, where it would skip the records that are yet to come.
pub spec fn Groups.is_within(self, log: Topics) -> Bool {
  every id: GroupId, partition: Partition {
    if @position(id, partition) is some(position) { position <= log.end(id.0, partition) }
  }
}

// **Held records.** No position is before its partition's start, so a group has all that it hasn't
// finished with.
pub spec fn Groups.has_all_it_needs(self, log: Topics) -> Bool {
  every id: GroupId, partition: Partition {
    if @position(id, partition) is some(position) { position >= log.start(id.0, partition) }
  }
}

// `is_within`, of just the positions that have moved since `before`, which is quick to check.
pub fn Groups.moves_within(self, before: Groups, log: Topics) -> Bool {
  @positions.all_changes(before.positions, (id, was, now) => {
    row = now else return true
    row.moves_within(was, id.0, log)
  })
}

fn Positions.moves_within(self, before: Positions?, topic: Name, log: Topics) -> Bool {
  claim result == every partition: Partition {
    if @offsets.get(partition) is some(offset) {
      before?.offsets.get(partition) == offset or offset <= log.end(topic, partition)
    }
  }

  // No row is longer than this, but the store's proof needs a rule that can't panic on any row.
  every partition, offset in @offsets.first_items(names.max_partitions) {
    before?.offsets.get(partition) == offset or offset <= log.end(topic, partition)
  }
}
