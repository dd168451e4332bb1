// Removes due records from the start of a partition. It's for the caller to say how far the groups
// allow that to go.
part of topics

// Returns the time of the last record that was removed from the partition.
pub fn Topics.removed_through(self, topic: Name, partition: Partition) -> Moment? {
  (try @tails.get((topic, partition))).removed_through
}

// Whether any of the topic's partitions has lost a record from that time's millisecond on.
pub fn Topics.has_lost_since(self, topic: Name, time: Moment) -> Bool {
  claim succeeds == (@partition_count_of(topic) is not none)
  claim if succeeds {
    result == not every partition in 0..(@partition_count_of(topic) else 0) {
      @has_lost_only_before(topic, partition, stamp_for(time))
    }
  }

  stamp = stamp_for(time)
  any partition in 0..@partition_count(topic) {
    @removed_through(topic, partition) is some(last) and last >= stamp
  }
}

pub spec fn Topics.has_lost_only_before(
  self,
  topic: Name,
  partition: Partition,
  time: Moment,
) -> Bool {
  if @removed_through(topic, partition) is some(last) { last < time }
}

// **Due.** The record is more than the age limit old, or it and the later ones are over the size
// limit. This goes by the records themselves, and not by a partition's summary.
pub spec fn Topics.is_due(
  self,
  topic: Name,
  partition: Partition,
  offset: Offset,
  now: Moment,
) -> Bool {
  limits = @retention.row(topic) else return false
  record = @record_at(topic, partition, offset) else return false
  (limits.age_ms is some(age) and now.micros() - record.time.micros() > age * 1000)
    or (limits.bytes is some(bytes) and @size_from(topic, partition, offset) > bytes)
}

pub fn Topics.is_oldest_due(self, topic: Name, partition: Partition, now: Moment) -> Bool {
  claim if @is_valid() {
    result == @is_due(topic, partition, @start(topic, partition), now)
  }

  limits = @retention.get(topic) else return false
  kept = @kept(topic, partition) else return false
  limits.is_due(kept.oldest_time, kept.bytes, now)
}

// Returns the place of the oldest record in each of those partitions, if it's due.
pub fn Topics.due_oldest(self, topic: Name, partitions: [Partition], now: Moment) -> List<Place> {
  if not @has_limits(topic) { return [] }
  partitions
    .filter(partition => @is_oldest_due(topic, partition, now))
    .map(partition => Place { partition, offset: @start(topic, partition) })
}

// Removes a partition's due records before `stop`, oldest first, until the effort is spent.
pub fn Topics.remove_due(edit self, topic: Name, stop: Place, now: Moment, edit effort: Effort) {
  claim @is_trimmed_from(old self)
  claim if (old self).is_valid() { @is_valid() and @loses_only_due(old self, now) }
  claim every other: Name, partition: Partition {
    @start(other, partition) == (old self).start(other, partition)
      or (other == topic
        and partition == stop.partition
        and @start(other, partition) <= stop.offset)
  }

  if effort <= 0 { return }
  partition = stop.partition
  before = @tails.get((topic, partition)) else return
  after = @skip_due(topic, stop, before, now, edit effort)
  remove_run(edit @records, topic, partition, before.start, after.start)
  @tails.put((topic, partition), after)
  proof sizes_are_local(old @records, @records)
}

// This is two or three times as fast as removing them one by one.
fn remove_run(edit records: Records, topic: Name, partition: Partition, from: Offset, to: Offset) {
  claim every offset in from..to { records.row((topic, partition, offset)) is none }
  claim every key: (Text, Int, Int) {
    records.row(key) == (old records).row(key)
      or (key.0 == topic and key.1 == partition and from <= key.2 < to)
  }

  // A proof doesn't know which keys lie between two others, so that's checked.
  range: store.Range<(Text, Int, Int)> = :between((topic, partition, from), (topic, partition, to))
  keys = records.keys_in(range)
  is_run = keys.size == to - from and every i, key in keys { key == (topic, partition, from + i) }
  if not is_run { panic("a partition has no gaps") }

  _ = records.remove_range(range)
  prove every offset in from..to {
    keys[offset - from] == (topic, partition, offset) and records.row(keys[offset - from]) is none
  }
}

// Only the partitions' starts have moved, and only the records that they passed have gone.
pub spec fn Topics.is_trimmed_from(self, before: Topics) -> Bool {
  identical(self, Topics { ..before, tails: @tails, records: @records })
    and (every key: (Text, Int, Int) {
      @records.row(key) == before.records.row(key)
        or (@records.row(key) is none and key.2 < (@tails.row((key.0, key.1))?.start else 0))
    })
    and (every key: (Text, Int) {
      (@tails.row(key)?.start else 0) >= (before.tails.row(key)?.start else 0)
        and @tails.row(key)?.end == before.tails.row(key)?.end
        and @tails.row(key)?.latest_time == before.tails.row(key)?.latest_time
    })
    and every topic: Name, partition: Partition, offset: Offset {
      if offset >= @start(topic, partition) {
        @size_from(topic, partition, offset) == before.size_from(topic, partition, offset)
      }
    }
}

// **Removal.** A start passes only records that were due. `removed_through` covers each of them
// from then on, which is how a rewind knows what it would miss.
pub spec fn Topics.loses_only_due(self, before: Topics, now: Moment) -> Bool {
  every topic: Name, partition: Partition {
    @start(topic, partition) >= before.start(topic, partition)
      and (if before.removed_through(topic, partition) is some(last) {
        not @has_lost_only_before(topic, partition, last)
      })
      and every offset in before.start(topic, partition)..@start(topic, partition) {
        before.is_due(topic, partition, offset, now)
          and before.record_at(topic, partition, offset) is some(record)
          and not @has_lost_only_before(topic, partition, record.time)
      }
  }
}

// Returns the partition's tail as it will be once those records are gone.
fn Topics.skip_due(
  self,
  topic: Name,
  stop: Place,
  before: Tail,
  now: Moment,
  edit effort: Effort,
) -> Tail {
  proved require @tails.row((topic, stop.partition)) == before
  claim result.end == before.end and result.latest_time == before.latest_time
  claim result.start == before.start or before.start < result.start <= stop.offset
  claim if @is_valid() {
    @is_summed_up_by(topic, stop.partition, result)
      and (every offset in before.start..result.start {
        @is_due(topic, stop.partition, offset, now)
      })
      and result.removed_through == @time_before(topic, stop.partition, result.start)
  }

  limits = @retention.get(topic) else return before
  var bytes = before.kept?.bytes else return before
  var removed_through = before.removed_through
  for start in before.start..before.end {
    invariant start == before.start or start <= stop.offset
    invariant if @is_valid() {
      bytes == @size_from(topic, stop.partition, start)
        and removed_through == @time_before(topic, stop.partition, start)
        and every offset in before.start..start { @is_due(topic, stop.partition, offset, now) }
    }

    record = @record(topic, stop.partition, start)
    may_go = effort > 0 and start < stop.offset and limits.is_due(record.time, bytes, now)
    effort -= retention.effort_for(record.size())
    if not may_go {
      return Tail {
        ..before,
        start,
        removed_through,
        kept: Kept { bytes, oldest_time: record.time },
      }
    }

    bytes -= record.size()
    removed_through = record.time
  }

  Tail { ..before, start: before.end, removed_through, kept: none }
}

// The time of the record before that one, even if it was the last to be removed.
spec fn Topics.time_before(self, topic: Name, partition: Partition, offset: Offset) -> Moment? {
  if offset <= @start(topic, partition) { return @removed_through(topic, partition) }
  (try @records.row((topic, partition, offset - 1))).time
}
