// What one member has been told and sent so far. A poll compares that with the shared state, so no
// notice is queued anywhere, and none can be lost or arrive out of order.
import ./balance { MemberId }
import ./groups { GroupId }
import ./names { Offset, Partition, RecordLimit }
import ./rejection { Rejection }
import ./roster { Epoch, Lease }
import ./state { State }
import ./topics { Budget, Place, Record }

pub type Event =
  | assign(start: Place, epoch: Epoch)
  | revoke(partition: Partition, epoch: Epoch)
  | records(start: Place, records: List<Record>)

// A member's report that it has finished with a partition's records before `place`.
pub data Commit { place: Place, epoch: Epoch, releases: Bool }

data Cursor { epoch: Epoch, next: Offset, is_revoked: Bool = false }

pub type Consumer {
  pub readonly group: GroupId,
  pub readonly member: MemberId,
  cursors: Map<Partition, Cursor> = Map(),
  first_to_read: Size = 0,  // The partitions take turns, so that a busy one can't starve the rest.
}

pub fn Consumer.new(group: GroupId, member: MemberId) -> Consumer { Consumer { group, member } }

// Returns what the member hasn't heard yet, with notices first.
pub fn Consumer.poll(edit self, state: State, limit: RecordLimit) -> List<Event> {
  roster = state.groups.roster(@group) else fail Rejection.evicted
  if not roster.members.has(@member) { fail Rejection.evicted }

  offsets = state.groups.offsets(@group)
  var events = List<Event>(), readable = List<Partition>()
  for partition, slot in roster.slots {
    if slot.owner != @member { continue }
    if @cursors.get(partition)?.epoch != slot.epoch {
      @cursors[partition] = Cursor { epoch: slot.epoch, next: offsets[partition] }
      events.push(:assign(Place { partition, offset: offsets[partition] }, slot.epoch))
    }

    edit cursor = @cursors[partition]
    if slot.handover is none {
      readable.push(partition)
    } else if not cursor.is_revoked {
      cursor.is_revoked = true
      events.push(:revoke(partition, slot.epoch))
    }
  }

  events + @read(state, readable, limit)
}

fn Consumer.read(
  edit self,
  state: State,
  partitions: [Partition],
  limit: RecordLimit,
) -> List<Event> {
  (topic, _) = @group
  first = partitions.partition_point(partition => partition < @first_to_read)
  var events = List<Event>(), budget = Budget(limit)
  for partition in partitions[first..] + partitions[..first] {
    if budget.is_spent() { break }
    start = Place { partition, offset: @cursors[partition].next }
    if start.offset == state.topics.end(topic, partition) { continue }

    records = state.topics.read(topic, start, edit budget)
    @cursors[partition].next += records.size
    @first_to_read = partition + 1
    events.push(:records(start, records))
  }

  events
}

// Whether a poll would return anything, or fail.
pub fn Consumer.has_news(self, state: State, limit: RecordLimit) -> Bool {
  var trial = copy self
  events = trial.poll(state, min(limit, 1)) catch _ { return true }
  not events.is_empty()
}

pub fn Consumer.commit(self, edit state: State, commit: Commit) {
  Place { partition, offset } = commit.place
  cursor = @cursors.get(partition) else fail Rejection.stale
  if cursor.epoch != commit.epoch { fail Rejection.stale }

  lease = Lease { member: @member, partition, epoch: commit.epoch }
  state.groups.commit(@group, lease, offset, sent_up_to: cursor.next)
  if commit.releases { state.groups.release(@group, lease) }
}
