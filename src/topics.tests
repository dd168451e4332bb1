fn topics_with(partition_count: PartitionCount) -> Topics {
  var topics = Topics()
  topics.create("t", partition_count)
  topics
}

fn at(seconds: Int) -> Moment { Moment.from_seconds(seconds) }

fn Topics.read_from(
  self,
  partition: Partition,
  offset: Offset,
  limit: RecordLimit,
) -> List<Record> {
  var budget = Budget(limit)
  @read("t", Place { partition, offset }, edit budget)
}

// The CRC-32 of "123456789" is 0xcbf43926.
expect partition_of("123456789", 256) == 0x26
expect partition_of("123456789", 7) == 0xcbf43926 % 7

type FewKeys = ann | bob | cy | di

test "each key's records are in one partition, in the order they were appended" (
  keys: List<FewKeys>,
) {
  var topics = topics_with(3)
  for i, key in keys { _ = topics.append("t", key.name, "{i}", at(0)) }

  partitions = List.filled_by(3, partition => topics.read_from(partition, 0, 10_000))
  for key in FewKeys.all {
    var sent = List<Value>()
    for i, each in keys {
      if each == key { sent.push("{i}") }
    }

    expect partitions.any(
      records => records.filter(record => record.key == key.name).map(record => record.value)
        == sent
    )
  }

  expect partitions.sum(records => records.size) == keys.size
}

test "a read stops at its limit, or just after a megabyte" {
  var topics = topics_with(1)
  for _ in 0..5 { _ = topics.append("t", "k", "x".repeat(400_000), at(0)) }

  expect topics.read_from(0, 0, 0).size == 0
  expect topics.read_from(0, 0, 2).size == 2
  expect topics.read_from(0, 0, 9).size == 3
  expect topics.read_from(0, 4, 9).size == 1
  expect topics.read_from(0, 5, 9).size == 0
  expect topics.read_from(0, 6, 9) fails Rejection.range
  expect topics.read_from(1, 0, 9) fails Rejection.missing
}

test "times don't go back when the clock does" {
  var topics = topics_with(1)
  for seconds in [10, 5, 20] { _ = topics.append("t", "k", "", at(seconds)) }

  expect topics.read_from(0, 0, 9).map(record => record.time) == [at(10), at(10), at(20)]
}

test "a search by time finds the first record from then on, even with ties or a wild clock" (
  clock: List<u8>,
  chosen: u8,
  guess: u8,
) {
  var topics = topics_with(1)
  for reading in clock { _ = topics.append("t", "k", "", at(reading % 8)) }

  first_due = clock.find_where(reading => reading % 8 >= chosen % 10) else clock.size
  expect topics.offsets_at("t", at(chosen % 10)) == [first_due]
  expect topics.offsets_at("t", at(chosen % 10), [guess]) == [first_due]
}

test "there's a quota of topics" {
  var topics = Topics()
  for i in 0..max_topics { topics.create("t{i}", 1) }

  expect topics.create("another", 1) fails Rejection.too_many
}

test "the store's rule allows an append, but not an edit or a new number of partitions" {
  var before = topics_with(1)
  _ = before.append("t", "k", "first", at(0))

  var appended = copy before, edited = copy before, resized = copy before
  _ = appended.append("t", "k", "second", at(0))
  _ = edited.records.update(("t", 0, 0), record => { record.value = "forged" })
  resized.partition_counts.put("t", 2)
  expect appended.keeps_history_of(before)
  expect not edited.keeps_history_of(before)
  expect not resized.keeps_history_of(before)
}

test "an older release's partitions are measured, to the sizes that appends would have kept" (
  keys: List<FewKeys>,
) {
  var topics = topics_with(3)
  for i, key in keys { _ = topics.append("t", key.name, "é".repeat(i), at(i)) }

  var older = copy topics
  for key in older.tails.all().keys() {
    _ = older.tails.update(key, tail => { tail.kept = none })
  }

  older.measure()
  for partition in 0..3 {
    records = topics.read_from(partition, 0, 10_000)
    kept = older.kept("t", partition)
    expect kept == topics.kept("t", partition) and kept?.oldest_time == records.first()?.time
    expect (kept?.bytes else 0) == records.sum(it => it.key.size + it.value.size)
  }
}

fn Topics.remove_before(edit self, offset: Offset) {
  var effort = 1 << 30
  @set_limits("t", Limits { bytes: 0 })
  @remove_due("t", Place { partition: 0, offset }, at(0), edit effort)
}

test "an emptied partition goes on from its last offset and time, and what it lost is gone" {
  var topics = topics_with(1)
  for seconds in [10, 20] { _ = topics.append("t", "k", "", at(seconds)) }

  topics.remove_before(9)
  expect topics.kept("t", 0) is none and topics.removed_through("t", 0) == at(20)
  expect topics.read_from(0, 1, each(0, 9)) fails Rejection.gone
  expect topics.read_from(0, 2, 9).is_empty()

  expect topics.append("t", "k", "é", at(5)).offset == 2
  expect topics.kept("t", 0) == Kept { bytes: 3, oldest_time: at(20) }
}

test "the store's rule allows a removal from the start, but not one that leaves a gap" {
  var before = topics_with(1)
  for _ in 0..3 { _ = before.append("t", "k", "", at(0)) }

  var trimmed = copy before
  trimmed.remove_before(1)
  expect trimmed.keeps_history_of(before)

  trimmed.records.remove(("t", 0, each(1, 2)))
  expect not trimmed.keeps_history_of(before)
}
