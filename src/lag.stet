// The reports that show operators how far behind each group is.
import ./groups { GroupId }
import ./names { Name }
import ./roster { Roster }
import ./state { State }

// Returns a line for each partition: its number, the group's position, its end, the lag, and its
// owner.
pub fn of_group(state: State, id: GroupId) -> List<Text> {
  offsets = state.groups.offsets(id)
  ends = state.topics.ends(id.0)
  roster = state.groups.roster(id)
  List.filled_by(ends.size, partition => {
    (offset, end) = (offsets[partition], ends[partition])
    owner: Text = if roster is some(active) { describe_owner(active, partition) } else { "-" }
    "{partition} {offset} {end} {end - offset} {owner}"
  })
}

fn describe_owner(roster: Roster, partition: Size) -> Text {
  owner = roster.slots[partition].owner
  "{roster.members[owner]}#{Int(owner)}"
}

// Returns a line for each of the topic's groups: its name, its total lag, its number of members,
// and whether it has settled.
pub fn of_topic(state: State, topic: Name) -> List<Text> {
  record_count = state.topics.ends(topic).sum()
  state.groups.of_topic(topic).map(id => {
    lag = record_count - state.groups.offsets(id).sum()
    roster = state.groups.roster(id) else return "{id.1} {lag} 0 empty"
    status = if roster.is_settled() { "settled" } else { "rebalancing" }
    "{id.1} {lag} {roster.members.size} {status}"
  })
}
