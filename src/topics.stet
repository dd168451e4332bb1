// The topics and their records. A topic has a fixed number of partitions, so a key stays in the
// same one, and a partition only ever grows at its end and shrinks at its start.
import crc
import server/store
import ./names { Name, Offset, Partition, PartitionCount, RecordKey, RecordLimit, Value }
import ./rejection { Rejection }
import ./retention { Effort, Limits }

const max_topics = 1_000

pub data Record { time: Moment, key: RecordKey, value: Value }

pub fn Record.size(self) -> Size { @key.size + @value.size }

pub data Place { partition: Partition, offset: Offset }

// A summary of a partition's records, so that they needn't be read to see if the oldest is due.
pub data Kept { bytes: Size, oldest_time: Moment }

// What's known of a partition without reading its records. It outlasts them.
data Tail {
  end: Offset,
  latest_time: Moment,
  start: Offset = 0,
  removed_through: Moment? = none,  // The time of the record before `start`.
  kept: Kept? = none,  // None if it has no records, or an older release saved them (see `measure`).
} where start <= end

fn Tail.is_measured(self) -> Bool { @kept is not none or @start == @end }

fn Tail.after_append(self, record: Record) -> Tail {
  kept: Kept? = if @start == @end {
    Kept { bytes: record.size(), oldest_time: record.time }
  } else {
    @kept.map(it => Kept { ..it, bytes: it.bytes + record.size() })
  }

  Tail { ..self, end: @end + 1, latest_time: record.time, kept }
}

type Records = store.Table<(Text, Int, Int), Record, store.OnDisk>

pub type Topics {
  partition_counts: store.Table<Name, PartitionCount> = store.Table(),
  retention: store.Table<Name, Limits> = store.Table(),   // A topic with no limits has no row.
  tails: store.Table<(Text, Int), Tail> = store.Table(),  // An unused partition has no row.
  records: store.Table<(Text, Int, Int), Record, store.OnDisk> = store.Table(),
}

pub Topics is store.Tables

pub fn Topics.new() -> Topics { Topics {} }

// The topic's number of partitions, if it exists.
pub spec fn Topics.size_of(self, topic: Name) -> PartitionCount? { @partition_counts.row(topic) }

pub spec fn Topics.record_at(self, topic: Name, partition: Partition, offset: Offset) -> Record? {
  @records.row((topic, partition, offset))
}

// What the reads rely on. A new log is like this, and every change keeps it so.
pub spec fn Topics.is_valid(self) -> Bool {
  @has_no_gaps() and @is_in_time_order() and @keeps_keys_together() and @has_right_summaries()
}

spec fn Topics.has_no_gaps(self) -> Bool {
  every topic: Name, partition: Partition, offset: Offset {
    (@record_at(topic, partition, offset) is not none)
      == (@start(topic, partition) <= offset < @end(topic, partition))
  }
}

spec fn Topics.is_in_time_order(self) -> Bool {
  every topic: Name, partition: Partition, offset: Offset {
    if @record_at(topic, partition, offset) is some(record) {
      @tails.row((topic, partition)) is some(tail)
        and record.time <= tail.latest_time
        and every earlier in 0..offset {
          if @record_at(topic, partition, earlier) is some(other) { other.time <= record.time }
        }
    }
  }
}

spec fn Topics.keeps_keys_together(self) -> Bool {
  every topic: Name, partition: Partition, offset: Offset {
    if @record_at(topic, partition, offset) is some(record) {
      @partition_counts.row(topic) is some(count) and partition == partition_of(record.key, count)
    }
  }
}

// A partition that has been measured has its true size, and the time of its oldest record.
spec fn Topics.has_right_summaries(self) -> Bool {
  every topic: Name, partition: Partition {
    if @tails.row((topic, partition)) is some(tail) { @is_summed_up_by(topic, partition, tail) }
  }
}

spec fn Topics.is_summed_up_by(self, topic: Name, partition: Partition, tail: Tail) -> Bool {
  (if tail.kept is some(kept) {
    tail.start < tail.end
      and kept.bytes == size_between(@records, topic, partition, tail.start, tail.end)
      and kept.oldest_time == @record_at(topic, partition, tail.start)?.time
  })
    and match tail.removed_through {
      some(last) => last <= tail.latest_time and every offset in tail.start..tail.end {
        if @record_at(topic, partition, offset) is some(record) { last <= record.time }
      }
      none => tail.start == 0
    }
}

spec fn size_at(records: Records, topic: Name, partition: Partition, offset: Offset) -> Int {
  record = records.row((topic, partition, offset)) else return 0
  record.key.size + record.value.size
}

spec fn size_between(
  records: Records,
  topic: Name,
  partition: Partition,
  from: Offset,
  to: Offset,
) -> Int {
  decreases to - from
  claim result >= 0

  if from >= to { return 0 }
  size_at(records, topic, partition, from) + size_between(records, topic, partition, from + 1, to)
}

proof fn size_adds_last(
  records: Records,
  topic: Name,
  partition: Partition,
  from: Offset,
  last: Offset,
) {
  require from <= last < Size.largest()
  decreases last - from
  claim size_between(records, topic, partition, from, last + 1)
    == size_between(records, topic, partition, from, last)
      + size_at(records, topic, partition, last)

  if from < last { size_adds_last(records, topic, partition, from + 1, last) }
}

proof fn size_is_local(
  a: Records,
  b: Records,
  topic: Name,
  partition: Partition,
  from: Offset,
  to: Offset,
) {
  decreases to - from
  claim if every offset in from..to {
    a.row((topic, partition, offset)) == b.row((topic, partition, offset))
  } {
    size_between(a, topic, partition, from, to) == size_between(b, topic, partition, from, to)
  }

  if from < to { size_is_local(a, b, topic, partition, from + 1, to) }
}

// An edit of some records changes the size of no run that it leaves alone.
proof fn sizes_are_local(a: Records, b: Records) {
  claim every topic: Name, partition: Partition, from: Offset, to: Offset {
    if every offset in from..to {
      a.row((topic, partition, offset)) == b.row((topic, partition, offset))
    } {
      size_between(a, topic, partition, from, to) == size_between(b, topic, partition, from, to)
    }
  } by {
    size_is_local(a, b, topic, partition, from, to)
  }
}

pub fn Topics.create(edit self, topic: Name, partition_count: PartitionCount) {
  claim if succeeds {
    (old self).size_of(topic) is none and @size_of(topic) == partition_count
  }

  claim if (old self).is_valid() { @is_valid() }

  if @partition_counts.has(topic) { fail Rejection.exists }
  if @partition_counts.size() >= max_topics { fail Rejection.too_many }
  @partition_counts.insert(topic, partition_count)
}

// Returns each topic's name and its number of partitions, in order of name.
pub fn Topics.list(self) -> List<(Name, PartitionCount)> { @partition_counts.all().to_list() }

pub fn Topics.has(self, topic: Name) -> Bool { @partition_counts.has(topic) }

pub fn Topics.partition_count(self, topic: Name) -> PartitionCount {
  @partition_counts.get(topic) else fail Rejection.missing
}

pub fn Topics.limits(self, topic: Name) -> Limits {
  if not @has(topic) { fail Rejection.missing }
  @retention.get(topic) else Limits {}
}

pub fn Topics.with_limits(self) -> List<Name> { @retention.all().keys() }

pub fn Topics.set_limits(edit self, topic: Name, limits: Limits) {
  if not @has(topic) { fail Rejection.missing }
  if limits == Limits {} { @retention.remove(topic) } else { @retention.put(topic, limits) }
}

// Returns the offset that the partition's next record will get.
pub fn Topics.end(self, topic: Name, partition: Partition) -> Offset {
  @tails.get((topic, partition))?.end else 0
}

pub fn Topics.ends(self, topic: Name) -> List<Offset> {
  List.filled_by(@partition_count(topic), partition => @end(topic, partition))
}

// Returns the offset of the partition's oldest record, or its end if it has none.
pub fn Topics.start(self, topic: Name, partition: Partition) -> Offset {
  @tails.get((topic, partition))?.start else 0
}

pub fn Topics.starts(self, topic: Name) -> List<Offset> {
  List.filled_by(@partition_count(topic), partition => @start(topic, partition))
}

// Returns the time of the last record that was removed from the partition.
pub fn Topics.removed_through(self, topic: Name, partition: Partition) -> Moment? {
  (try @tails.get((topic, partition))).removed_through
}

// Whether any of the topic's partitions has lost a record from that time on.
pub fn Topics.has_lost_since(self, topic: Name, time: Moment) -> Bool {
  claim succeeds == (@size_of(topic) is not none)
  claim if succeeds {
    result == not every partition in 0..(@size_of(topic) else 0) {
      @has_lost_only_before(topic, partition, time)
    }
  }

  any partition in 0..@partition_count(topic) {
    @removed_through(topic, partition) is some(last) and last >= time
  }
}

pub spec fn Topics.has_lost_only_before(
  self,
  topic: Name,
  partition: Partition,
  time: Moment,
) -> Bool {
  if @removed_through(topic, partition) is some(last) { last < time }
}

// Returns none if the partition has no records.
pub fn Topics.kept(self, topic: Name, partition: Partition) -> Kept? {
  tail = try @tails.get((topic, partition))
  if not tail.is_measured() { panic("main measures every partition before it listens") }
  tail.kept
}

// Saved records depend on this. A change to it would split a key's records over two partitions.
fn partition_of(key: RecordKey, partition_count: PartitionCount) -> Partition {
  Int(crc.crc32(0, key)) % partition_count
}

pub fn Topics.append(edit self, topic: Name, key: RecordKey, value: Value, now: Moment) -> Place {
  // **Order.** A record goes at the end of a partition that depends only on its key and on the
  // topic's number of partitions.
  claim succeeds == ((old @partition_counts).row(topic) is not none)
  claim if succeeds {
    @partition_counts.row(topic) is some(count)
      and result.partition == partition_of(key, count)
      and result.offset == (old self).end(topic, result.partition)
      and @end(topic, result.partition) == result.offset + 1
  }

  claim if succeeds {
    @records.row((topic, result.partition, result.offset)) is some(record)
      and record.key == key
      and record.value == value
      and record.time >= now
  }

  claim if (old self).is_valid() { @is_valid() }

  // It comes after every earlier record that has its key.
  claim if succeeds and (old self).is_valid() {
    every partition: Partition, offset: Offset {
      if (old self).record_at(topic, partition, offset)?.key == key {
        partition == result.partition and offset < result.offset
      }
    }
  }

  partition = partition_of(key, @partition_count(topic))
  tail = @tails.get((topic, partition)) else Tail { end: 0, latest_time: now }

  // Times never go back within a partition, even if the clock does, so they can be searched.
  record = Record { time: max(now, tail.latest_time), key, value }
  @tails.put((topic, partition), tail.after_append(record))
  @records.insert((topic, partition, tail.end), record)
  proof sizes_are_local(old @records, @records)
  proof size_adds_last(@records, topic, partition, tail.start, tail.end)
  Place { partition, offset: tail.end }
}

fn Topics.record(self, topic: Name, partition: Partition, offset: Offset) -> Record {
  @records.get((topic, partition, offset)) else panic("a partition has no gaps")
}

// Adds up the records of each partition that was saved by a release that didn't keep sizes.
pub fn Topics.measure(edit self) {
  claim @differs_only_in_sizes(old self)
  claim if (old self).is_valid() { @is_valid() }

  for (topic, count) in @list() {
    for partition in 0..count { @measure_partition(topic, partition) }
  }
}

fn Topics.measure_partition(edit self, topic: Name, partition: Partition) {
  claim @differs_only_in_sizes(old self)
  claim if (old self).is_valid() { @is_valid() }

  tail = @tails.get((topic, partition)) else return
  if tail.is_measured() { return }

  var bytes: Size = 0
  for offset in tail.start..tail.end {
    invariant bytes == size_between(@records, topic, partition, tail.start, offset)

    proof size_adds_last(@records, topic, partition, tail.start, offset)
    bytes += @record(topic, partition, offset).size()
  }

  kept = Kept { bytes, oldest_time: @record(topic, partition, tail.start).time }
  @tails.put((topic, partition), Tail { ..tail, kept })
}

spec fn Topics.differs_only_in_sizes(self, before: Topics) -> Bool {
  identical(self, Topics { ..before, tails: @tails }) and every key: (Text, Int) {
    match before.tails.row(key) {
      some(was) => {
        @tails.row(key) is some(now) and now == Tail { ..was, kept: now.kept }
      }
      none => @tails.row(key) is none
    }
  }
}

// **Due.** The record is more than the age limit old, or it and the later ones are over the size
// limit. This goes by the records themselves, and not by a partition's summary.
pub spec fn Topics.is_due(
  self,
  topic: Name,
  partition: Partition,
  offset: Offset,
  now: Moment,
) -> Bool {
  limits = @retention.row(topic) else return false
  record = @record_at(topic, partition, offset) else return false
  (limits.age_ms is some(age) and now.micros() - record.time.micros() > age * 1000)
    or (limits.bytes is some(bytes) and @size_from(topic, partition, offset) > bytes)
}

spec fn Topics.size_from(self, topic: Name, partition: Partition, offset: Offset) -> Int {
  size_between(@records, topic, partition, offset, @end(topic, partition))
}

pub fn Topics.is_oldest_due(self, topic: Name, partition: Partition, now: Moment) -> Bool {
  claim if @is_valid() {
    result == @is_due(topic, partition, @start(topic, partition), now)
  }

  limits = @retention.get(topic) else return false
  kept = @kept(topic, partition) else return false
  limits.is_due(kept.oldest_time, kept.bytes, now)
}

// Returns the partitions whose oldest record is due.
pub fn Topics.due_partitions(self, topic: Name, now: Moment) -> List<Partition> {
  var due = List<Partition>()
  if not @retention.has(topic) { return due }
  for partition in 0..@partition_count(topic) {
    if @is_oldest_due(topic, partition, now) { due.push(partition) }
  }

  due
}

// Removes a partition's due records before `stop`, oldest first, until the effort is spent.
pub fn Topics.remove_due(edit self, topic: Name, stop: Place, now: Moment, edit effort: Effort) {
  claim @is_trimmed_from(old self)
  claim if (old self).is_valid() { @is_valid() and @loses_only_due(old self, now) }
  claim every other: Name, partition: Partition {
    @start(other, partition) == (old self).start(other, partition)
      or (other == topic
        and partition == stop.partition
        and @start(other, partition) <= stop.offset)
  }

  if effort <= 0 { return }
  partition = stop.partition
  before = @tails.get((topic, partition)) else return
  after = @skip_due(topic, stop, before, now, edit effort)
  remove_run(edit @records, topic, partition, before.start, after.start)
  @tails.put((topic, partition), after)
  proof sizes_are_local(old @records, @records)
}

// This is two or three times as fast as removing them one by one.
fn remove_run(edit records: Records, topic: Name, partition: Partition, from: Offset, to: Offset) {
  claim every offset in from..to { records.row((topic, partition, offset)) is none }
  claim every key: (Text, Int, Int) {
    records.row(key) == (old records).row(key)
      or (key.0 == topic and key.1 == partition and from <= key.2 < to)
  }

  // A proof doesn't know which keys lie between two others, so that's checked.
  range: store.Range<(Text, Int, Int)> = :between((topic, partition, from), (topic, partition, to))
  keys = records.keys_in(range)
  is_run = keys.size == to - from and every i, key in keys { key == (topic, partition, from + i) }
  if not is_run { panic("a partition has no gaps") }

  _ = records.remove_range(range)
  prove every key in keys { records.row(key) is none }
  prove every offset in from..to {
    keys[offset - from] == (topic, partition, offset) and records.row(keys[offset - from]) is none
  }
}

// Only the partitions' starts have moved, and only the records that they passed have gone.
pub spec fn Topics.is_trimmed_from(self, before: Topics) -> Bool {
  identical(self, Topics { ..before, tails: @tails, records: @records })
    and (every key: (Text, Int, Int) {
      @records.row(key) == before.records.row(key)
        or (@records.row(key) is none and key.2 < (@tails.row((key.0, key.1))?.start else 0))
    })
    and (every key: (Text, Int) {
      (@tails.row(key)?.start else 0) >= (before.tails.row(key)?.start else 0)
        and @tails.row(key)?.end == before.tails.row(key)?.end
        and @tails.row(key)?.latest_time == before.tails.row(key)?.latest_time
    })
    and every topic: Name, partition: Partition, offset: Offset {
      if offset >= @start(topic, partition) {
        @size_from(topic, partition, offset) == before.size_from(topic, partition, offset)
      }
    }
}

// **Removal.** A start passes only records that were due. `removed_through` covers each of them
// from then on, which is how a rewind knows what it would miss.
pub spec fn Topics.loses_only_due(self, before: Topics, now: Moment) -> Bool {
  every topic: Name, partition: Partition {
    @start(topic, partition) >= before.start(topic, partition)
      and (if before.removed_through(topic, partition) is some(last) {
        not @has_lost_only_before(topic, partition, last)
      })
      and every offset in before.start(topic, partition)..@start(topic, partition) {
        before.is_due(topic, partition, offset, now)
          and before.record_at(topic, partition, offset) is some(record)
          and not @has_lost_only_before(topic, partition, record.time)
      }
  }
}

// Returns the partition's tail as it will be once those records are gone.
fn Topics.skip_due(
  self,
  topic: Name,
  stop: Place,
  before: Tail,
  now: Moment,
  edit effort: Effort,
) -> Tail {
  proved require @tails.row((topic, stop.partition)) == before
  claim result.end == before.end and result.latest_time == before.latest_time
  claim result.start == before.start or before.start < result.start <= stop.offset
  claim if @is_valid() {
    @is_summed_up_by(topic, stop.partition, result)
      and (every offset in before.start..result.start {
        @is_due(topic, stop.partition, offset, now)
      })
      and result.removed_through == @time_before(topic, stop.partition, result.start)
  }

  limits = @retention.get(topic) else return before
  var bytes = before.kept?.bytes else return before
  var removed_through = before.removed_through
  for start in before.start..before.end {
    invariant start == before.start or start <= stop.offset
    invariant if @is_valid() {
      bytes == @size_from(topic, stop.partition, start)
        and removed_through == @time_before(topic, stop.partition, start)
        and every offset in before.start..start { @is_due(topic, stop.partition, offset, now) }
    }

    record = @record(topic, stop.partition, start)
    may_go = effort > 0 and start < stop.offset and limits.is_due(record.time, bytes, now)
    effort -= retention.effort_for(record.size())
    if not may_go {
      return Tail {
        ..before,
        start,
        removed_through,
        kept: Kept { bytes, oldest_time: record.time },
      }
    }

    bytes -= record.size()
    removed_through = record.time
  }

  Tail { ..before, start: before.end, removed_through, kept: none }
}

// The time of the record before that one, even if it was the last to be removed.
spec fn Topics.time_before(self, topic: Name, partition: Partition, offset: Offset) -> Moment? {
  if offset <= @start(topic, partition) { return @removed_through(topic, partition) }
  (try @records.row((topic, partition, offset - 1))).time
}

// How much more fits in one reply. The record that uses up the bytes is still sent, so that a large
// one can't block its partition.
pub type Budget { pub readonly records: RecordLimit, pub readonly bytes: Int = 1 << 20 }

pub fn Budget.new(records: RecordLimit) -> Budget { Budget { records } }

pub fn Budget.is_spent(self) -> Bool { @records == 0 or @bytes <= 0 }

// Returns consecutive records from `start` on, as many as the budget allows.
pub fn Topics.read(self, topic: Name, start: Place, edit budget: Budget) -> List<Record> {
  claim succeeds
    == (@size_of(topic) is some(count)
      and start.partition < count
      and @start(topic, start.partition) <= start.offset <= @end(topic, start.partition))

  // **Reads.** They're the log's own records, in order and with none left out.
  claim if succeeds { @has_run(topic, start, result) }

  // It keeps to the limit, and stops early only if the budget is spent.
  claim if succeeds {
    budget.records == old budget.records - result.size
      and budget.bytes == old budget.bytes - result.sum(it => it.key.size + it.value.size)
      and (start.offset + result.size == @end(topic, start.partition)
        or budget.records == 0
        or budget.bytes <= 0)
  }

  if start.partition >= @partition_count(topic) { fail Rejection.missing }
  end = @end(topic, start.partition)
  if start.offset > end { fail Rejection.range }
  if start.offset < @start(topic, start.partition) { fail Rejection.gone }

  // A walk over the table would read ahead of the budget, which is slow when records are large.
  var found = List<Record>()
  for offset in start.offset..end {
    invariant offset == start.offset + found.size and @has_run(topic, start, found)

    if budget.is_spent() { break }
    record = @record(topic, start.partition, offset)
    budget.records -= 1
    budget.bytes -= record.size()
    found.push(record)
  }

  found
}

// Whether these are the partition's records, one after another from `start` on.
pub spec fn Topics.has_run(self, topic: Name, start: Place, records: [Record]) -> Bool {
  start.offset + records.size <= @end(topic, start.partition) and every i, record in records {
    @record_at(topic, start.partition, start.offset + i) == record
  }
}

// Returns, for each partition, the offset of its first record from that time on, or else its end.
// Where a guess is right, it reads only the two records around it.
pub fn Topics.offsets_at(self, topic: Name, time: Moment, guesses: [Offset] = []) -> List<Offset> {
  claim succeeds == (@partition_counts.row(topic) is not none)
  claim if succeeds and @is_valid() {
    @partition_counts.row(topic) == result.size and every partition in 0..result.size {
      @divides_at(topic, partition, result[partition], time)
    }
  }

  List.filled_by(@partition_count(topic), partition => {
    @offset_at(topic, partition, time, guesses.get(partition) else 0)
  })
}

// **Search.** The records before `boundary` are just those that are older than `time`.
pub spec fn Topics.divides_at(
  self,
  topic: Name,
  partition: Partition,
  boundary: Offset,
  time: Moment,
) -> Bool {
  @start(topic, partition) <= boundary <= @end(topic, partition) and every offset: Offset {
    if @record_at(topic, partition, offset) is some(record) {
      (record.time < time) == (offset < boundary)
    }
  }
}

fn Topics.offset_at(
  self,
  topic: Name,
  partition: Partition,
  time: Moment,
  guess: Offset,
) -> Offset {
  claim if @is_valid() { @divides_at(topic, partition, result, time) }

  var low = @start(topic, partition), high = @end(topic, partition)
  while low < high {
    invariant @start(topic, partition) <= low <= high <= @end(topic, partition)
    invariant if @is_valid() {
      every offset: Offset {
        if @record_at(topic, partition, offset) is some(record) {
          (if offset < low { record.time < time }) and (if offset >= high { record.time >= time })
        }
      }
    }

    middle = if low <= guess <= high { max(guess - 1, low) } else { low + (high - low) / 2 }
    if @record(topic, partition, middle).time < time { low = middle + 1 } else { high = middle }
  }

  low
}

// Whether every earlier record is still there unchanged, unless its partition's start has passed
// it, and every earlier topic has the same partitions.
pub fn Topics.keeps_history_of(self, before: Topics) -> Bool {
  keeps_records = @records.all_changes(before.records, ((topic, partition, offset), was, now) => {
    was is none or (now is none and offset < (@tails.get((topic, partition))?.start else 0))
  })

  keeps_records and @partition_counts.all_old_rows(before.partition_counts, _ => false)
}

// So what a member was sent is still within the log, however long ago that was.
pub spec fn Topics.is_no_shorter_than(self, before: Topics) -> Bool {
  every topic: Name, partition: Partition { @end(topic, partition) >= before.end(topic, partition) }
}
