// The topics and their records. A topic has a fixed number of partitions, so a key stays in the
// same one, and a partition only ever grows at its end and shrinks at its start.
part sizes, removal

import crc
import server/store
import ./names { Name, Offset, Partition, PartitionCount, RecordKey, RecordLimit, Value }
import ./rejection { Rejection }
import ./retention { Effort, Limits }

const max_topics = 1_000

pub data Record { time: Moment, key: RecordKey, value: Value }

pub fn Record.size(self) -> Size { @key.size + @value.size }

// The time that a record gets if it's appended at that moment, since the store's clock gives whole
// milliseconds. Compare a record's time with this, and not with the moment itself.
fn stamp_for(moment: Moment) -> Moment { moment.round_down(1ms) }

pub data Place { partition: Partition, offset: Offset }

// A summary of a partition's records, so that they needn't be read to see if the oldest is due.
pub data Kept { bytes: Size, oldest_time: Moment }

// What's known of a partition without reading its records. It outlasts them.
data Tail {
  end: Offset,
  latest_time: Moment,
  start: Offset = 0,
  removed_through: Moment? = none,  // The time of the record before `start`.
  kept: Kept? = none,  // None if it has no records, or an older release saved them (see `measure`).
} where start <= end

fn Tail.is_measured(self) -> Bool { @kept is not none or @start == @end }

fn Tail.after_append(self, record: Record) -> Tail {
  kept: Kept? = if @start == @end {
    Kept { bytes: record.size(), oldest_time: record.time }
  } else {
    @kept.map(it => Kept { ..it, bytes: it.bytes + record.size() })
  }

  Tail { ..self, end: @end + 1, latest_time: record.time, kept }
}

type Records = store.Table<(Text, Int, Int), Record, store.OnDisk>

pub type Topics {
  partition_counts: store.Table<Name, PartitionCount> = store.Table(),
  retention: store.Table<Name, Limits> = store.Table(),   // A topic with no limits has no row.
  tails: store.Table<(Text, Int), Tail> = store.Table(),  // An unused partition has no row.
  records: store.Table<(Text, Int, Int), Record, store.OnDisk> = store.Table(),
}

pub Topics is store.Tables

pub fn Topics.new() -> Topics { Topics {} }

// The topic's number of partitions, if it exists.
pub spec fn Topics.partition_count_of(self, topic: Name) -> PartitionCount? {
  @partition_counts.row(topic)
}

pub spec fn Topics.record_at(self, topic: Name, partition: Partition, offset: Offset) -> Record? {
  @records.row((topic, partition, offset))
}

// What the reads rely on. A new log is like this, and every change keeps it so.
pub spec fn Topics.is_valid(self) -> Bool {
  @has_no_gaps() and @is_in_time_order() and @keeps_keys_together() and @has_right_summaries()
}

spec fn Topics.has_no_gaps(self) -> Bool {
  every topic: Name, partition: Partition, offset: Offset {
    (@record_at(topic, partition, offset) is not none)
      == (@start(topic, partition) <= offset < @end(topic, partition))
  }
}

spec fn Topics.is_in_time_order(self) -> Bool {
  every topic: Name, partition: Partition, offset: Offset {
    if @record_at(topic, partition, offset) is some(record) {
      @tails.row((topic, partition)) is some(tail)
        and record.time <= tail.latest_time
        and every earlier in 0..offset {
          if @record_at(topic, partition, earlier) is some(other) { other.time <= record.time }
        }
    }
  }
}

spec fn Topics.keeps_keys_together(self) -> Bool {
  every topic: Name, partition: Partition, offset: Offset {
    if @record_at(topic, partition, offset) is some(record) {
      @partition_counts.row(topic) is some(count) and partition == partition_of(record.key, count)
    }
  }
}

pub fn Topics.create(edit self, topic: Name, partition_count: PartitionCount) {
  claim if succeeds {
    (old self).partition_count_of(topic) is none and @partition_count_of(topic) == partition_count
  }

  claim if (old self).is_valid() { @is_valid() }

  if @partition_counts.has(topic) { fail Rejection.exists }
  if @partition_counts.size() >= max_topics { fail Rejection.too_many }
  @partition_counts.insert(topic, partition_count)
}

// Returns each topic's name and its number of partitions, in order of name.
pub fn Topics.list(self) -> List<(Name, PartitionCount)> { @partition_counts.all().to_list() }

pub fn Topics.has(self, topic: Name) -> Bool { @partition_counts.has(topic) }

pub fn Topics.partition_count(self, topic: Name) -> PartitionCount {
  @partition_counts.get(topic) else fail Rejection.missing
}

pub fn Topics.partitions(self, topic: Name) -> List<Partition> {
  List.filled_by(@partition_count(topic), partition => partition)
}

pub fn Topics.limits(self, topic: Name) -> Limits {
  if not @has(topic) { fail Rejection.missing }
  @retention.get(topic) else Limits {}
}

pub fn Topics.has_limits(self, topic: Name) -> Bool { @retention.has(topic) }

pub fn Topics.with_limits(self) -> List<Name> { @retention.all().keys() }

pub fn Topics.set_limits(edit self, topic: Name, limits: Limits) {
  if not @has(topic) { fail Rejection.missing }
  if limits == Limits {} { @retention.remove(topic) } else { @retention.put(topic, limits) }
}

// Returns the offset that the partition's next record will get.
pub fn Topics.end(self, topic: Name, partition: Partition) -> Offset {
  @tails.get((topic, partition))?.end else 0
}

pub fn Topics.ends(self, topic: Name) -> List<Offset> {
  List.filled_by(@partition_count(topic), partition => @end(topic, partition))
}

// Returns the offset of the partition's oldest record, or its end if it has none.
pub fn Topics.start(self, topic: Name, partition: Partition) -> Offset {
  @tails.get((topic, partition))?.start else 0
}

pub fn Topics.starts(self, topic: Name) -> List<Offset> {
  List.filled_by(@partition_count(topic), partition => @start(topic, partition))
}

// Saved records depend on this. A change to it would split a key's records over two partitions.
fn partition_of(key: RecordKey, partition_count: PartitionCount) -> Partition {
  Int(crc.crc32(0, key)) % partition_count
}

pub fn Topics.partition_for(self, topic: Name, key: RecordKey) -> Partition {
  partition_of(key, @partition_count(topic))
}

pub fn Topics.append(edit self, topic: Name, key: RecordKey, value: Value, now: Moment) -> Place {
  // **Order.** A record goes at the end of a partition that depends only on its key and on the
  // topic's number of partitions.
  claim succeeds == ((old @partition_counts).row(topic) is not none)
  claim if succeeds {
    @partition_counts.row(topic) is some(count)
      and result.partition == partition_of(key, count)
      and result.offset == (old self).end(topic, result.partition)
      and @end(topic, result.partition) == result.offset + 1
  }

  claim if succeeds {
    @records.row((topic, result.partition, result.offset)) is some(record)
      and record.key == key
      and record.value == value
      and record.time >= now
  }

  claim if (old self).is_valid() { @is_valid() }

  // It comes after every earlier record that has its key.
  claim if succeeds and (old self).is_valid() {
    every partition: Partition, offset: Offset {
      if (old self).record_at(topic, partition, offset)?.key == key {
        partition == result.partition and offset < result.offset
      }
    }
  }

  partition = @partition_for(topic, key)
  tail = @tails.get((topic, partition)) else Tail { end: 0, latest_time: now }

  // Times never go back within a partition, even if the clock does, so they can be searched.
  record = Record { time: max(now, tail.latest_time), key, value }
  @tails.put((topic, partition), tail.after_append(record))
  @records.insert((topic, partition, tail.end), record)
  proof sizes_are_local(old @records, @records)
  proof size_adds_last(@records, topic, partition, tail.start, tail.end)
  Place { partition, offset: tail.end }
}

fn Topics.record(self, topic: Name, partition: Partition, offset: Offset) -> Record {
  @records.get((topic, partition, offset)) else panic("a partition has no gaps")
}

// How much more fits in one reply. The record that uses up the bytes is still sent, so that a large
// one can't block its partition.
pub type Budget { pub readonly records: RecordLimit, pub readonly bytes: Int = 1 << 20 }

pub fn Budget.new(records: RecordLimit) -> Budget { Budget { records } }

pub fn Budget.is_spent(self) -> Bool { @records == 0 or @bytes <= 0 }

// Returns consecutive records from `start` on, as many as the budget allows.
pub fn Topics.read(self, topic: Name, start: Place, edit budget: Budget) -> List<Record> {
  claim succeeds
    == (@partition_count_of(topic) is some(count)
      and start.partition < count
      and @start(topic, start.partition) <= start.offset <= @end(topic, start.partition))

  // **Reads.** They're the log's own records, in order and with none left out.
  claim if succeeds { @has_run(topic, start, result) }

  // It keeps to the limit, and stops early only if the budget is spent.
  claim if succeeds {
    budget.records == old budget.records - result.size
      and budget.bytes == old budget.bytes - result.sum(it => it.key.size + it.value.size)
      and (start.offset + result.size == @end(topic, start.partition)
        or budget.records == 0
        or budget.bytes <= 0)
  }

  if start.partition >= @partition_count(topic) { fail Rejection.missing }
  end = @end(topic, start.partition)
  if start.offset > end { fail Rejection.range }
  if start.offset < @start(topic, start.partition) { fail Rejection.gone }

  // A walk over the table would read ahead of the budget, which is slow when records are large.
  var found = List<Record>()
  for offset in start.offset..end {
    if budget.is_spent() { break }
    record = @record(topic, start.partition, offset)
    budget.records -= 1
    budget.bytes -= record.size()
    found.push(record)
  }

  found
}

// Whether these are the partition's records, one after another from `start` on.
pub spec fn Topics.has_run(self, topic: Name, start: Place, records: [Record]) -> Bool {
  start.offset + records.size <= @end(topic, start.partition) and every i, record in records {
    @record_at(topic, start.partition, start.offset + i) == record
  }
}

// Returns, for each partition, the offset of its first record from that time's millisecond on, or
// else its end. Where a guess is right, it reads only the two records around it.
pub fn Topics.offsets_at(self, topic: Name, time: Moment, guesses: [Offset] = []) -> List<Offset> {
  claim succeeds == (@partition_counts.row(topic) is not none)
  claim if succeeds and @is_valid() {
    @partition_counts.row(topic) == result.size and every partition in 0..result.size {
      @divides_at(topic, partition, result[partition], stamp_for(time))
    }
  }

  stamp = stamp_for(time)
  List.filled_by(@partition_count(topic), partition => {
    @offset_at(topic, partition, stamp, guesses.get(partition) else 0)
  })
}

// **Search.** The records before `boundary` are just those that are older than `time`.
pub spec fn Topics.divides_at(
  self,
  topic: Name,
  partition: Partition,
  boundary: Offset,
  time: Moment,
) -> Bool {
  @start(topic, partition) <= boundary <= @end(topic, partition) and every offset: Offset {
    if @record_at(topic, partition, offset) is some(record) {
      (record.time < time) == (offset < boundary)
    }
  }
}

fn Topics.offset_at(
  self,
  topic: Name,
  partition: Partition,
  time: Moment,
  guess: Offset,
) -> Offset {
  claim if @is_valid() { @divides_at(topic, partition, result, time) }

  var low = @start(topic, partition), high = @end(topic, partition)
  while low < high {
    invariant @start(topic, partition) <= low <= high <= @end(topic, partition)
    invariant if @is_valid() {
      every offset: Offset {
        if @record_at(topic, partition, offset) is some(record) {
          (if offset < low { record.time < time }) and (if offset >= high { record.time >= time })
        }
      }
    }

    middle = if low <= guess <= high { max(guess - 1, low) } else { low + (high - low) / 2 }
    if @record(topic, partition, middle).time < time { low = middle + 1 } else { high = middle }
  }

  low
}

// Whether every earlier record is still there unchanged, unless its partition's start has passed
// it, and every earlier topic has the same partitions.
pub fn Topics.keeps_history_of(self, before: Topics) -> Bool {
  keeps_records = @records.all_changes(before.records, ((topic, partition, offset), was, now) => {
    was is none or (now is none and offset < (@tails.get((topic, partition))?.start else 0))
  })

  keeps_records and @partition_counts.all_old_rows(before.partition_counts, _ => false)
}

// So what a member was sent is still within the log, however long ago that was.
pub spec fn Topics.is_no_shorter_than(self, before: Topics) -> Bool {
  every topic: Name, partition: Partition { @end(topic, partition) >= before.end(topic, partition) }
}
