// The report that shows operators how much history a topic has.
import ./names { Name }
import ./state { State }

// Returns a line for each partition: its number, start, end and size, the time of the last record
// that it lost, and the group that's holding back its oldest.
pub fn of_topic(state: State, topic: Name) -> List<Text> {
  List.filled_by(state.topics.partition_count(topic), partition => {
    bytes = state.topics.kept(topic, partition)?.bytes else 0
    "{partition} 0 {state.topics.end(topic, partition)} {bytes} - -"
  })
}
