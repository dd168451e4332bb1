// Everything that the connections share. It's all in one store, so a request can check and change
// it in one step.
import server/saved_state
import server/store
import ./balance { MemberId }
import ./groups { GroupId, Groups, Holds, Origin }
import ./names { Name, Offset, Partition }
import ./rejection { Rejection }
import ./retention { Chore, Effort }
import ./roster { Lease }
import ./topics { Place, Topics }

pub type State { pub topics: Topics = Topics(), pub groups: Groups = Groups() }

pub State is store.Tables

pub State is saved_state.Stored {
  // This runs after every change, and nothing is saved if a rule is broken.
  fn rules(before: State, after: State, edit tx: saved_state.Tx) {
    keeps_history = after.topics.keeps_history_of(before.topics)
    kept_history = tx.keeps_rule("history is never rewritten", keeps_history)
    proved require kept_history

    // What a member was sent is counted outside the store, so this one has to be checked. The
    // claims in consumer.stet say why a commit passes it.
    is_within_log = after.groups.moves_within(before.groups, after.topics)
    tx.guard_rule("no position is past its partition's end", is_within_log)

    // These never run. They're proved of every change that the program makes.
    if not tx.skips_proof {
      proved require if before.is_valid() and is_within_log { after.is_valid() }
      proved require after.topics.is_no_shorter_than(before.topics)
      proved require after.groups.hands_over_in_order(before.groups)
      proved require after.groups.moves_in_order(before.groups, after.topics)
      proved require if before.is_valid() { after.removes_in_order(before, tx.now) }
    }
  }
}

// `origin` only matters if the group is new. Moving one that exists would skip its unread records.
pub fn State.join(
  edit self,
  id: GroupId,
  origin: Origin,
  member: MemberId,
  name: Name,
  deadline: MonotonicTime,
) {
  // Only a missing topic or a quota can refuse a join, and then nothing changes.
  claim succeeds == (@topics.partition_count_of(id.0) is not none and (old @groups).has_room_in(id))
  claim if fails and (old self).is_valid() { identical(self, old self) }
  claim identical(@topics, old @topics)

  // **Beginnings.** A new group begins at all of its partitions' starts, or at all of their ends.
  claim if succeeds and not (old @groups).has(id) {
    every partition in 0..(@topics.partition_count_of(id.0) else 0) {
      @groups.position(id, partition)
        == if origin is :end {
          @topics.end(id.0, partition)
        } else {
          @topics.start(id.0, partition)
        }
    }
  }

  // No join makes any group skip or repeat a record, not even the one that's joined.
  claim every group: GroupId, partition: Partition {
    if group != id or (old @groups).has(id) {
      @groups.position(group, partition) == (old @groups).position(group, partition)
    }
  }

  beginning = match origin {
    :start => @topics.starts(id.0)
    :end => @topics.ends(id.0)
  }

  @groups.join(id, beginning, member, name, deadline)
}

// `guesses` only make it faster. They're what a search of an earlier state found.
pub fn State.rewind(edit self, id: GroupId, time: Moment, guesses: [Offset] = []) {
  // A stamp only says in which millisecond a record was appended, so it may be from that time on
  // unless that's an earlier millisecond.
  //
  // It's refused, and changes nothing, exactly if a partition has lost such a record.
  claim if (old self).is_valid() {
    succeeds
      == ((old @groups).has(id)
        and every partition in 0..(@topics.partition_count_of(id.0) else 0) {
          if @topics.removed_through(id.0, partition) is some(last) { last.ms() < time.ms() }
        })
  }

  claim if fails { identical(self, old self) }

  // **Rewinds.** Of the records that the group had finished with, it reads again just those that
  // may be from that time on.
  claim if succeeds and (old self).is_valid() {
    every partition: Partition {
      if (old @groups).position(id, partition) is some(before) {
        @groups.position(id, partition) is some(after)
          and @topics.start(id.0, partition) <= after <= before
          and every offset in @topics.start(id.0, partition)..before {
            @topics.record_at(id.0, partition, offset) is some(record)
              and (record.time.ms() >= time.ms()) == (offset >= after)
          }
      }
    }
  }

  // No commit from before can undo it, and no other group is disturbed.
  claim if succeeds {
    every lease: Lease {
      not ((old @groups).honors(id, lease) and @groups.honors(id, lease))
    }
  }

  claim @groups.differs_only_in(old @groups, id)

  if not @groups.has(id) { fail Rejection.missing }
  if @topics.has_lost_since(id.0, time) { fail Rejection.gone }
  @groups.rewind(id, @topics.offsets_at(id.0, time, guesses))
}

pub fn State.rewind_to_start(edit self, id: GroupId) {
  claim if (old self).is_valid() { succeeds == (old @groups).has(id) }
  claim if succeeds and (old self).is_valid() {
    every partition: Partition {
      if (old @groups).position(id, partition) is not none {
        @groups.position(id, partition) == @topics.start(id.0, partition)
      }
    }
  }

  claim if succeeds {
    every lease: Lease {
      not ((old @groups).honors(id, lease) and @groups.honors(id, lease))
    }
  }

  claim @groups.differs_only_in(old @groups, id)

  @groups.rewind(id, @topics.starts(id.0))
}

// Says which of those partitions' oldest records are due, and who holds them.
pub fn State.due_holds(self, topic: Name, partitions: [Partition], now: Moment) -> Holds {
  @groups.holds_on(topic, @topics.due_oldest(topic, partitions, now))
}

// Returns those of the topic's partitions whose oldest record may be removed.
pub fn State.removable(self, topic: Name, partitions: [Partition], now: Moment) -> List<Partition> {
  @due_holds(topic, partitions, now).free.map(oldest => oldest.partition)
}

// How far a removal got through its chores. It reaches all of them unless its effort is spent.
pub data Progress { reached: Size, is_effort_spent: Bool }

// Removes records that are due and that every group is past. It does the chores in turn, until the
// effort is spent.
pub fn State.remove_due(edit self, chores: [Chore], now: Moment, effort: Effort) -> Progress {
  claim @follows_removal(old self, now)

  var left = effort, passed = Map<Name, List<Offset>>()
  for i, chore in chores {
    invariant @follows_removal(old self, now)
    invariant every topic, offsets in passed {
      every group: Name { @groups.is_past((topic, group), offsets) }
    }

    Chore { topic, partition, .. } = chore
    if not @topics.is_oldest_due(topic, partition, now) { continue }
    if not passed.has(topic) {
      passed[topic] = @groups.passed_by_all(topic, @topics.ends(topic))
    }

    stop = Place { partition, offset: passed[topic][partition] }
    if stop.offset == @topics.start(topic, partition) { continue }

    allowed = min(chore.effort, left)
    var unspent = allowed
    @topics.remove_due(topic, stop, now, edit unspent)
    left -= allowed - unspent
    if left <= 0 { return Progress { reached: i + 1, is_effort_spent: true } }
  }

  Progress { reached: chores.size, is_effort_spent: false }
}

// What any number of removals may do.
pub spec fn State.follows_removal(self, before: State, now: Moment) -> Bool {
  identical(@groups, before.groups)
    and @topics.is_trimmed_from(before.topics)
    and if before.is_valid() { @is_valid() and @removes_in_order(before, now) }
}

// A record goes only if it was due, and every group was past it, when the change began.
spec fn State.removes_in_order(self, before: State, now: Moment) -> Bool {
  @topics.loses_only_due(before.topics, now) and before.groups.has_all_it_needs(@topics)
}

pub spec fn State.is_valid(self) -> Bool {
  @topics.is_valid()
    and @groups.has_partitions_of(@topics)
    and @groups.is_within(@topics)
    and @groups.has_all_it_needs(@topics)
}

pub proof fn new_state_is_valid() { claim State {}.is_valid() }

pub const database = saved_state.Database<State>.new()
