// Carries out an operator's rewind. Either kind returns the group's lag afterward.
import server/rules
import server/store
import ./changes
import ./groups { GroupId }
import ./lag
import ./state { database }

pub fn to_time(group: GroupId, time: Moment) -> List<Text> {
  // A first search holds up no writers, and leaves little for the one in the change to do.
  guesses = store.read_state(database.state(), state => state.topics.offsets_at(group.0, time))
  changes.fail_if_stopped(() => database.change(rules.no_caller(), (state, tx) => {
    tx.allow_when_full()
    state.rewind(group, time, guesses)
    lag.of_group(state, group)
  }))
}

pub fn to_start(group: GroupId) -> List<Text> {
  database.change(rules.no_caller(), (state, tx) => {
    tx.allow_when_full()
    state.rewind_to_start(group)
    lag.of_group(state, group)
  })
}
