// Every group's positions and members. Positions are saved. Members aren't, since a restart closes
// their connections.
import server/store
import ./balance { MemberId }
import ./names { Name, Offset, Partition, PartitionCount }
import ./rejection { Rejection }
import ./roster { Lease, Roster }

const max_groups_per_topic = 1_000

// The topic's name, and then the group's.
pub type GroupId = (Name, Name)

// For each partition, the offset of the first record that the group hasn't finished with.
data Positions { offsets: List<Offset> }

pub type Groups {
  positions: store.Table<GroupId, Positions> = store.Table(),
  // If it has members.
  rosters: store.Table<GroupId, Frozen<Roster>, store.Unsaved> = store.Table(),
}

pub Groups is store.Tables

pub fn Groups.new() -> Groups { Groups {} }

pub fn Groups.of_topic(self, topic: Name) -> List<GroupId> { @positions.all().under(topic).keys() }

pub fn Groups.roster(self, id: GroupId) -> Frozen<Roster>? { @rosters.get(id) }

pub fn Groups.offsets(self, id: GroupId) -> List<Offset> {
  @positions.get(id)?.offsets else fail Rejection.missing
}

// A group is created when it's first joined, and starts from the oldest records.
pub fn Groups.join(
  edit self,
  id: GroupId,
  partition_count: PartitionCount,
  member: MemberId,
  name: Name,
  deadline: MonotonicTime,
) {
  if not @positions.has(id) {
    if @positions.count_under(id.0) >= max_groups_per_topic { fail Rejection.too_many }
    @positions.insert(id, Positions { offsets: List<Offset>.filled(partition_count, 0) })
  }

  var roster = @rosters.get(id)
    else return @rosters.insert(id, Frozen.of(Roster(member, name, partition_count)))
  roster.edit_value(it => it.join(member, name, deadline))
  @rosters.put(id, roster)
}

pub fn Groups.forget(edit self, id: GroupId) {
  if not @positions.has(id) { fail Rejection.missing }
  if @rosters.has(id) { fail Rejection.in_use }
  @positions.remove(id)
}

// It's fine if some of them have been removed already.
pub fn Groups.remove_members(edit self, id: GroupId, gone: Set<MemberId>, deadline: MonotonicTime) {
  roster = @rosters.get(id) else return
  if not gone.any(member => roster.members.has(member)) { return }
  remaining = roster.without(gone, deadline) else return @rosters.remove(id)
  @rosters.put(id, Frozen.of(remaining))
}

pub fn Groups.with_late_owners(self, now: MonotonicTime) -> List<GroupId> {
  var found = List<GroupId>()
  for row in @rosters.all() {
    if not row.value().late_owners(now).is_empty() { found.push(row.key()) }
  }

  found
}

pub fn Groups.evict_late_owners(
  edit self,
  id: GroupId,
  now: MonotonicTime,
  deadline: MonotonicTime,
) {
  roster = @rosters.get(id) else return
  @remove_members(id, Set.of(roster.late_owners(now)), deadline)
}

// Whether the lease is that of the partition's current owner.
spec fn Groups.honors(self, id: GroupId, lease: Lease) -> Bool {
  @rosters.row(id) is some(roster) and roster.honors(lease)
}

spec fn Groups.position(self, id: GroupId, partition: Int) -> Int? {
  (try @positions.row(id)).offsets.get(partition)
}

// Saves the group's position in one partition. `sent_up_to` is the offset after the last record
// that the member was sent.
pub fn Groups.commit(edit self, id: GroupId, lease: Lease, offset: Offset, sent_up_to: Offset) {
  // **Commits.** Only the current owner can commit, and it always can, between the group's position
  // and what it was sent.
  claim succeeds
    == ((old self).honors(id, lease)
      and (old self).position(id, lease.partition) is some(position)
      and position <= offset <= sent_up_to)

  // That's the only position that changes, and a refused commit changes none.
  claim every group: GroupId {
    every partition: Partition {
      if succeeds and group == id and partition == lease.partition {
        @position(group, partition) == offset
      } else {
        @position(group, partition) == (old self).position(group, partition)
      }
    }
  }

  roster = @rosters.get(id) else fail Rejection.stale
  if not roster.honors(lease) { fail Rejection.stale }

  var offsets = @offsets(id)
  if not (offsets[lease.partition] <= offset <= sent_up_to) { fail Rejection.range }
  offsets[lease.partition] = offset
  @positions.put(id, Positions { offsets })
}

pub fn Groups.release(edit self, id: GroupId, lease: Lease) {
  claim succeeds == (old self).honors(id, lease)
  claim not @honors(id, lease)

  var roster = @rosters.get(id) else fail Rejection.stale
  roster.edit_value(it => it.release(lease))
  @rosters.put(id, roster)
}

// Moves each position back to its target, unless it's already before that. It ends every lease, or
// a commit that's on its way would undo the rewind.
pub fn Groups.rewind(edit self, id: GroupId, targets: [Offset]) {
  claim succeeds == ((old @positions).row(id) is not none)

  // **Rewinds.** A rewind never skips a record, and no commit from before it is accepted after it.
  claim if succeeds {
    every partition in 0..targets.size {
      if (old self).position(id, partition) is some(before) {
        @position(id, partition) is some(after) and after == min(before, targets[partition])
      }
    }
  }

  claim if succeeds {
    every lease: Lease { not ((old self).honors(id, lease) and @honors(id, lease)) }
  }

  offsets = @offsets(id)
  rewound = List<Offset>.filled_by(offsets.size, i => min(offsets[i], targets[i]))
  @positions.put(id, Positions { offsets: rewound })

  var roster = @rosters.get(id) else return
  roster.edit_value(it => it.renew_leases())
  @rosters.put(id, roster)
}
