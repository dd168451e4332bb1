// What one member has been told and sent so far. A poll compares that with the shared state, so no
// notice is queued anywhere, and none can be lost or arrive out of order.
import ./balance { MemberId }
import ./groups { GroupId, Groups }
import ./names { Offset, Partition, RecordLimit }
import ./rejection { Rejection }
import ./roster { Epoch, Lease }
import ./state { State }
import ./topics { Budget, Place, Record, Topics }

pub type Event =
  | assign(start: Place, epoch: Epoch)
  | revoke(partition: Partition, epoch: Epoch)
  | records(start: Place, records: List<Record>)

// A member's report that it has finished with a partition's records before `place`.
pub data Commit { place: Place, epoch: Epoch, releases: Bool }

data Cursor { epoch: Epoch, next: Offset, is_revoked: Bool = false }

pub type Consumer {
  pub readonly group: GroupId,
  pub readonly member: MemberId,
  cursors: Map<Partition, Cursor> = Map(),
  first_to_read: Size = 0,  // The partitions take turns, so that a busy one can't starve the rest.
}

pub fn Consumer.new(group: GroupId, member: MemberId) -> Consumer {
  claim result.group == group and result.member == member and result.cursors.size == 0

  Consumer { group, member }
}

// Returns what the member hasn't heard yet, with notices first.
pub fn Consumer.poll(edit self, state: State, limit: RecordLimit) -> List<Event> {
  claim @group == old @group and @member == old @member
  claim if state.is_valid() and (old self).is_within(state.topics) {
    @is_within(state.topics) and if succeeds { state.groups.has_member(@group, @member) }
  }

  // A member never finds that its next record has been removed.
  claim if state.is_valid()
      and (old self).is_within(state.topics)
      and (old self).is_ahead_of(state.groups) {
    succeeds == state.groups.has_member(@group, @member)
      and if succeeds { @is_ahead_of(state.groups) }
  }

  // **Polls.** A member hears only of its own partitions, and gets their records with no gap.
  claim if succeeds {
    every event in result { (old self).may_hear(state, event) }
  }

  claim if succeeds { has_each_run_once_and_last(result) }

  // It gets every notice that it's due, and is counted as having been sent just these records.
  claim if succeeds {
    every partition: Partition { @has_heard(old self, state.groups, partition, result) }
  }

  // It gets no more records than it asked for, and gets some if there are any.
  claim if succeeds { count_records(result) <= limit }
  claim if succeeds and limit > 0 and count_records(result) == 0 {
    every partition: Partition {
      if @may_read(state.groups, partition) {
        @next(partition) == state.topics.end(@group.0, partition)
      }
    }
  }

  (notices, readable) = @announce(state)
  notices + @read(state, readable, limit)
}

// Returns the notices that the member is due, and the partitions that it may read.
fn Consumer.announce(edit self, state: State) -> (List<Event>, List<Partition>) {
  claim @group == old @group and @member == old @member
  claim if state.is_valid() { succeeds == state.groups.has_member(@group, @member) }
  claim if state.is_valid() and (old self).is_within(state.topics) { @is_within(state.topics) }
  claim if succeeds {
    (notices, readable) = result
    (every event in notices {
      event is not :records(..) and (old self).may_hear(state, event)
    })
      and is_ascending(readable)
      and every p: Partition {
        @has_heard(old self, state.groups, p, notices)
          and readable.has(p) == @may_read(state.groups, p)
      }
  }

  roster = state.groups.roster(@group) else fail Rejection.evicted
  if not roster.members.has(@member) { fail Rejection.evicted }

  offsets = state.groups.offsets(@group)
  var events = List<Event>(), readable = List<Partition>()
  for partition, slot in roster.slots {
    invariant every event in events {
      event is not :records(..) and (old self).may_hear(state, event)
    }

    invariant every p: Partition {
      if p < partition {
        @has_heard(old self, state.groups, p, events)
      } else {
        @cursors.get(p) == (old @cursors).get(p)
      }
    }

    invariant is_ascending(readable) and every p: Partition {
      readable.has(p) == (p < partition and @may_read(state.groups, p))
    }

    if slot.owner != @member { continue }
    if @cursors.get(partition)?.epoch != slot.epoch {
      @cursors[partition] = Cursor { epoch: slot.epoch, next: offsets[partition] }
      events.push(:assign(Place { partition, offset: offsets[partition] }, slot.epoch))
    }

    edit cursor = @cursors[partition]
    if slot.handover is none {
      readable.push(partition)
    } else if not cursor.is_revoked {
      cursor.is_revoked = true
      events.push(:revoke(partition, slot.epoch))
    }
  }

  (events, readable)
}

fn Consumer.read(
  edit self,
  state: State,
  partitions: [Partition],
  limit: RecordLimit,
) -> List<Event> {
  proved require is_ascending(partitions)
  claim @group == old @group and @member == old @member
  claim if (old self).is_within(state.topics) {
    @is_within(state.topics)
      and if every p in partitions {
        p < (state.topics.partition_count_of(@group.0) else 0)
          and ((old self).next(p) else 0) >= state.topics.start(@group.0, p)
      } {
        succeeds
      }
  }

  claim if succeeds {
    @has_read(old self, state.topics, partitions, result) and count_records(result) <= limit
  }

  claim if succeeds and limit > 0 and count_records(result) == 0 {
    every p in partitions { @next(p) == state.topics.end(@group.0, p) }
  }

  (topic, _) = @group
  first = partitions.partition_point(partition => partition < @first_to_read)
  in_turn = partitions[first..] + partitions[..first]
  prove every j in 0..in_turn.size {
    every i in 0..j { in_turn[i] != in_turn[j] }
  }

  prove every p: Partition { in_turn.has(p) == partitions.has(p) }

  var events = List<Event>(), budget = Budget(limit)
  for done, partition in in_turn {
    invariant @group == old @group and @member == old @member
    invariant if (old self).is_within(state.topics) { @is_within(state.topics) }
    invariant @has_read(old self, state.topics, in_turn[..done], events)
    invariant every later in done..in_turn.size {
      @cursors.get(in_turn[later]) == (old @cursors).get(in_turn[later])
    }

    invariant budget.records + count_records(events) == limit
    invariant if budget.records == limit {
      budget.bytes > 0 and every p in in_turn[..done] { @next(p) == state.topics.end(topic, p) }
    }

    if budget.is_spent() { break }
    start = Place { partition, offset: @cursors[partition].next }
    if start.offset == state.topics.end(topic, partition) { continue }

    records = state.topics.read(topic, start, edit budget)
    @cursors[partition].next += records.size
    @first_to_read = partition + 1
    events.push(:records(start, records))
  }

  events
}

// Whether a poll would return anything, or fail.
pub fn Consumer.has_news(self, state: State, limit: RecordLimit) -> Bool {
  // A poll never goes on waiting while the member is due something, or is out of its group.
  claim if not result and state.is_valid() and @is_within(state.topics) {
    state.groups.has_member(@group, @member) and every partition: Partition {
      @has_heard(self, state.groups, partition, [])
        and if limit > 0 and @may_read(state.groups, partition) {
          @next(partition) == state.topics.end(@group.0, partition)
        }
    }
  }

  var trial = copy self
  events = trial.poll(state, min(limit, 1)) catch _ { return true }
  not events.is_empty()
}

// Makes the commits in order, and returns for each one why it was refused, if it was.
pub fn Consumer.commit_each(self, edit state: State, commits: [Commit]) -> List<Rejection?> {
  claim result.size == commits.size
  claim identical(state.topics, (old state).topics)
  claim state.groups.follows_commits((old state).groups, @group)

  var refusals = List<Rejection?>()
  for commit in commits {
    @commit(edit state, commit) catch reason {
      refusals.push(reason)
      continue
    }

    refusals.push(none)
  }

  refusals
}

pub fn Consumer.commit(self, edit state: State, commit: Commit) {
  // **Commits.** The owner can commit just as far as it has been sent, and nobody else can at all.
  claim succeeds == @may_commit((old state).groups, commit)
  claim identical(state.topics, (old state).topics)
  claim if fails { identical(state, old state) }
  claim state.groups.follows_commits((old state).groups, @group)
  claim if succeeds {
    every partition: Partition {
      state.groups.position(@group, partition)
        == if partition == commit.place.partition {
          some(commit.place.offset)
        } else {
          (old state).groups.position(@group, partition)
        }
    }
  }

  // A lease ends if and only if its own holder releases it.
  claim if succeeds {
    every lease: Lease {
      if (old state).groups.honors(@group, lease) {
        state.groups.honors(@group, lease)
          != (commit.releases and lease.partition == commit.place.partition)
      }
    }
  }

  // So the store's check of positions never has to refuse a commit.
  claim if (old state).is_valid() and @is_within(state.topics) {
    state.groups.is_within(state.topics)
  }

  // Nor can it let a record be removed that the member has yet to be sent.
  claim if @is_ahead_of((old state).groups) { @is_ahead_of(state.groups) }

  Place { partition, offset } = commit.place
  cursor = @cursors.get(partition) else fail Rejection.stale
  if cursor.epoch != commit.epoch { fail Rejection.stale }

  lease = Lease { member: @member, partition, epoch: commit.epoch }
  state.groups.commit(@group, lease, offset, sent_up_to: cursor.next)
  if commit.releases { state.groups.release(@group, lease) }
}

// ## The terms of the claims

spec fn Event.partition(self) -> Partition {
  match self {
    :assign(start, _) | :records(start, _) => start.partition
    :revoke(partition, _) => partition
  }
}

spec fn Event.record_count(self) -> Int {
  if self is :records(_, records) { records.size } else { 0 }
}

spec fn count_records(events: [Event]) -> Int { events.sum(event => event.record_count()) }

spec fn count_sent(events: [Event], partition: Partition) -> Int {
  events.sum(event => if event.partition() == partition { event.record_count() } else { 0 })
}

// Records come after all of the notices, and each partition's come in one run.
spec fn has_each_run_once_and_last(events: [Event]) -> Bool {
  every j in 0..events.size {
    every i in 0..j {
      if events[i] is :records(..) {
        events[j] is :records(..) and events[j].partition() != events[i].partition()
      }
    }
  }
}

// The offset after the last record that it was sent, or else the one that it was assigned.
spec fn Consumer.next(self, partition: Partition) -> Int? { (try @cursors.get(partition)).next }

spec fn Consumer.is_within(self, log: Topics) -> Bool {
  every partition, cursor in @cursors { cursor.next <= log.end(@group.0, partition) }
}

// In the partitions that it holds, the group's position hasn't passed its next record.
spec fn Consumer.is_ahead_of(self, groups: Groups) -> Bool {
  every partition, cursor in @cursors {
    if @holds(groups, partition) { (groups.position(@group, partition) else 0) <= cursor.next }
  }
}

spec fn Consumer.owns(self, groups: Groups, partition: Partition) -> Bool {
  groups.slot(@group, partition)?.owner == @member
}

spec fn Consumer.must_release(self, groups: Groups, partition: Partition) -> Bool {
  @owns(groups, partition) and groups.slot(@group, partition)?.handover is not none
}

spec fn Consumer.may_read(self, groups: Groups, partition: Partition) -> Bool {
  @owns(groups, partition) and not @must_release(groups, partition)
}

// Whether it owns the partition, and has been told of the current epoch.
spec fn Consumer.holds(self, groups: Groups, partition: Partition) -> Bool {
  @cursors.get(partition) is some(cursor)
    and groups.honors(@group, Lease { member: @member, partition, epoch: cursor.epoch })
}

spec fn Consumer.knows_to_release(self, groups: Groups, partition: Partition) -> Bool {
  @holds(groups, partition) and @cursors.get(partition)?.is_revoked == true
}

spec fn Consumer.may_commit(self, groups: Groups, commit: Commit) -> Bool {
  Place { partition, offset } = commit.place
  cursor = @cursors.get(partition) else return false
  position = groups.position(@group, partition) else return false
  @holds(groups, partition) and commit.epoch == cursor.epoch and position <= offset <= cursor.next
}

// Its next record follows the last that it was sent, or in a new epoch, is at the group's position.
spec fn Consumer.resumes_at(self, groups: Groups, partition: Partition) -> Int? {
  if @holds(groups, partition) { @next(partition) } else { groups.position(@group, partition) }
}

// Whether the event is about a partition that it owns, and is both true and new to it.
spec fn Consumer.may_hear(self, state: State, event: Event) -> Bool {
  (groups, partition) = (state.groups, event.partition())
  @owns(groups, partition) and match event {
    :assign(start, epoch) => not @holds(groups, partition)
      and epoch == groups.slot(@group, partition)?.epoch
      and start.offset == groups.position(@group, partition)
    :revoke(_, epoch) => @must_release(groups, partition)
      and not @knows_to_release(groups, partition)
      and epoch == groups.slot(@group, partition)?.epoch
    :records(start, records) => @may_read(groups, partition)
      and start.offset == @resumes_at(groups, partition)
      and state.topics.has_run(@group.0, start, records)
  }
}

// Whether the events have all the notices that `before` was due of this partition, and its cursor
// has moved by just what's in them.
spec fn Consumer.has_heard(
  self,
  before: Consumer,
  groups: Groups,
  partition: Partition,
  events: [Event],
) -> Bool {
  if not before.owns(groups, partition) {
    return @cursors.get(partition) == before.cursors.get(partition)
  }

  is_assigned = any event in events { event is :assign(..) and event.partition() == partition }
  is_revoked = any event in events { event is :revoke(..) and event.partition() == partition }
  start = before.resumes_at(groups, partition) else return false
  @holds(groups, partition)
    and (before.holds(groups, partition) or is_assigned)
    and @knows_to_release(groups, partition)
      == (before.knows_to_release(groups, partition) or is_revoked)
    and (if @must_release(groups, partition) { @knows_to_release(groups, partition) })
    and @next(partition) == start + count_sent(events, partition)
}

// Whether the events are runs from those partitions, each from its cursor, which has passed it.
spec fn Consumer.has_read(
  self,
  before: Consumer,
  log: Topics,
  partitions: [Partition],
  events: [Event],
) -> Bool {
  has_each_run_once_and_last(events)
    and (every event in events {
      event is :records(start, records)
        and partitions.has(start.partition)
        and start.offset == before.next(start.partition)
        and log.has_run(@group.0, start, records)
    })
    and every p: Partition {
      match before.cursors.get(p) {
        some(was) => {
          @cursors.get(p) is some(now)
            and now.epoch == was.epoch
            and now.is_revoked == was.is_revoked
            and now.next == was.next + count_sent(events, p)
        }
        none => not @cursors.has(p)
      }
    }
}

spec fn is_ascending(partitions: [Partition]) -> Bool {
  every j in 0..partitions.size {
    every i in 0..j { partitions[i] < partitions[j] }
  }
}
