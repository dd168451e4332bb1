// The report that shows operators how much history a topic has, and who is holding it.
import time
import ./names { Name }
import ./state { State }

// Returns a line for each partition: its number, start, end and size, the time of the last record
// that it lost, and the group that's holding back its oldest.
pub fn of_topic(state: State, topic: Name, now: Moment) -> List<Text> {
  log = state.topics
  starts = log.starts(topic)
  holders = find_holders(state, topic, now)
  List.filled_by(starts.size, partition => {
    bytes = log.kept(topic, partition)?.bytes else 0
    removed_through = log.removed_through(topic, partition).map(it => time.format(it)) else "-"
    holder = holders.get(partition) else "-"
    "{partition} {starts[partition]} {log.end(topic, partition)} {bytes} {removed_through} {holder}"
  })
}

// For each partition whose oldest record is due, finds the first group by name that's still at it.
fn find_holders(state: State, topic: Name, now: Moment) -> Map<Int, Name> {
  (starts, due) = (state.topics.starts(topic), state.topics.due_partitions(topic, now))
  var holders = Map<Int, Name>()
  for id in state.groups.of_topic(topic) {
    offsets = state.groups.offsets(id)
    for partition in due {
      if offsets[partition] == starts[partition] { _ = holders.get_or_insert(partition, id.1) }
    }
  }

  holders
}
