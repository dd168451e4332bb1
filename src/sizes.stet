// How large each partition is. Appends and removals keep that up to date in its tail.
part of topics

// Returns none if the partition has no records.
pub fn Topics.kept(self, topic: Name, partition: Partition) -> Kept? {
  tail = try @tails.get((topic, partition))
  if not tail.is_measured() { panic("main measures every partition before it listens") }
  tail.kept
}

// Adds up the records of each partition that was saved by a release that didn't keep sizes.
pub fn Topics.measure(edit self) {
  claim @differs_only_in_sizes(old self)
  claim if (old self).is_valid() { @is_valid() }

  for (topic, count) in @list() {
    for partition in 0..count { @measure_partition(topic, partition) }
  }
}

fn Topics.measure_partition(edit self, topic: Name, partition: Partition) {
  claim @differs_only_in_sizes(old self)
  claim if (old self).is_valid() { @is_valid() }

  tail = @tails.get((topic, partition)) else return
  if tail.is_measured() { return }

  var bytes: Size = 0
  for offset in tail.start..tail.end {
    invariant bytes == size_between(@records, topic, partition, tail.start, offset)

    bytes += @record(topic, partition, offset).size()
  }

  kept = Kept { bytes, oldest_time: @record(topic, partition, tail.start).time }
  @tails.put((topic, partition), Tail { ..tail, kept })
}

spec fn Topics.differs_only_in_sizes(self, before: Topics) -> Bool {
  identical(self, Topics { ..before, tails: @tails }) and every key: (Text, Int) {
    match before.tails.row(key) {
      some(was) => {
        @tails.row(key) is some(now) and now == Tail { ..was, kept: now.kept }
      }
      none => @tails.row(key) is none
    }
  }
}

// ## The terms of the claims

// A partition that has been measured has its true size, and the time of its oldest record.
spec fn Topics.has_right_summaries(self) -> Bool {
  every topic: Name, partition: Partition {
    if @tails.row((topic, partition)) is some(tail) { @is_summed_up_by(topic, partition, tail) }
  }
}

spec fn Topics.is_summed_up_by(self, topic: Name, partition: Partition, tail: Tail) -> Bool {
  (if tail.kept is some(kept) {
    tail.start < tail.end
      and kept.bytes == size_between(@records, topic, partition, tail.start, tail.end)
      and kept.oldest_time == @record_at(topic, partition, tail.start)?.time
  })
    and match tail.removed_through {
      some(last) => last <= tail.latest_time and every offset in tail.start..tail.end {
        if @record_at(topic, partition, offset) is some(record) { last <= record.time }
      }
      none => tail.start == 0
    }
}

spec fn size_at(records: Records, topic: Name, partition: Partition, offset: Offset) -> Int {
  record = records.row((topic, partition, offset)) else return 0
  record.key.size + record.value.size
}

spec fn size_between(
  records: Records,
  topic: Name,
  partition: Partition,
  from: Offset,
  to: Offset,
) -> Int {
  decreases to - from
  claim result >= 0

  if from >= to { return 0 }
  size_at(records, topic, partition, from) + size_between(records, topic, partition, from + 1, to)
}

spec fn Topics.size_from(self, topic: Name, partition: Partition, offset: Offset) -> Int {
  size_between(@records, topic, partition, offset, @end(topic, partition))
}

proof fn size_adds_last(
  records: Records,
  topic: Name,
  partition: Partition,
  from: Offset,
  last: Offset,
) {
  require from <= last < Size.largest()
  decreases last - from
  claim size_between(records, topic, partition, from, last + 1)
    == size_between(records, topic, partition, from, last)
      + size_at(records, topic, partition, last)

  if from < last { size_adds_last(records, topic, partition, from + 1, last) }
}

// An edit of some records changes the size of no run that it leaves alone.
proof fn sizes_are_local(a: Records, b: Records) {
  claim every topic: Name, partition: Partition, from: Offset, to: Offset {
    if every offset in from..to {
      a.row((topic, partition, offset)) == b.row((topic, partition, offset))
    } {
      size_between(a, topic, partition, from, to) == size_between(b, topic, partition, from, to)
    }
  }
}
