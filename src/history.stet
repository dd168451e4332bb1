// The report that shows operators how much history a topic has, and who is holding it.
import time
import ./names { Name }
import ./state { State }

// Returns a line for each partition: its number, start, end and size, the time of the last record
// that it lost, and the group that's holding back its oldest.
pub fn of_topic(state: State, topic: Name, now: Moment) -> List<Text> {
  log = state.topics
  starts = log.starts(topic)
  var holders = List<Text>.filled(starts.size, "-")
  for (group, places) in state.due_holds(topic, log.partitions(topic), now).held_by {
    for place in places { holders[place.partition] = group }
  }

  List.filled_by(starts.size, partition => {
    bytes = log.kept(topic, partition)?.bytes else 0
    removed_through = log.removed_through(topic, partition).map(it => time.format(it)) else "-"
    holder = holders[partition]
    "{partition} {starts[partition]} {log.end(topic, partition)} {bytes} {removed_through} {holder}"
  })
}
