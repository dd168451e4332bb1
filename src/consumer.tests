import ./protocol

const group: GroupId = ("t", "g")
const ann = MemberId(1)
const bob = MemberId(2)

// Ann is alone in a group on two partitions. The key "d" goes to the first, and "a" to the second.
fn state_with(keys: [Str]) -> State {
  var state = State {}
  state.topics.create("t", 2)
  for key in keys { _ = state.topics.append("t", key, "v", Moment.epoch()) }

  state.groups.join(group, [0, 0], ann, "ann", MonotonicTime.distant_future())
  state
}

// Polls, and returns each line without its time, key or value.
fn Consumer.hear(edit self, state: State, limit: RecordLimit) -> Text {
  protocol.event_lines(@poll(state, limit)).map(line => line.cut_text(" 1970").0).join(", ")
}

test "a member hears of each partition once, and then gets each record once" {
  state = state_with(["d", "a", "a"])
  var consumer = Consumer(group, ann)
  expect consumer.hear(state, 0) == "ASSIGN 0 1 0, ASSIGN 1 1 0"
  expect consumer.has_news(state, 9) and not consumer.has_news(state, 0)
  expect consumer.hear(state, 9) == "RECORD 0 0, RECORD 1 0, RECORD 1 1"
  expect not consumer.has_news(state, 9)
}

test "a busy partition doesn't starve the others" {
  state = state_with(["d", "d", "d", "d", "d", "a"])
  var consumer = Consumer(group, ann)
  _ = consumer.hear(state, 0)
  expect consumer.hear(state, 2) == "RECORD 0 0, RECORD 0 1"
  expect consumer.hear(state, 2) == "RECORD 1 0, RECORD 0 2"
}

test "a partition that's being handed over is read by nobody" {
  var state = state_with(["d", "a"])
  state.groups.join(group, [0, 0], bob, "bob", MonotonicTime.distant_future())
  var owner = Consumer(group, ann), heir = Consumer(group, bob)
  expect owner.hear(state, 9) == "ASSIGN 0 1 0, ASSIGN 1 1 0, REVOKE 1 1, RECORD 0 0"
  expect owner.hear(state, 9) == "" and heir.hear(state, 9) == ""

  state.groups.remove_members(group, Set.of([ann]), MonotonicTime.distant_future())
  expect owner.poll(state, 9) fails Rejection.evicted
  expect heir.hear(state, 9) == "ASSIGN 0 2 0, ASSIGN 1 2 0, RECORD 0 0, RECORD 1 0"
}
