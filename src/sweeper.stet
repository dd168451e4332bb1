// Removes due records in the background. It works in short changes, so that other requests get in
// between, and each change decides afresh by the limits and positions that it finds.
import tasks
import server/rules
import server/store
import ./names { Name }
import ./retention { Effort }
import ./state { database }

const check_interval = 500ms
const retry_delay = 1s

// That's at most 4,096 records, or 256 topics, whose partitions and groups have to be looked at.
const effort_per_change: Effort = 4 << 20
const effort_per_topic: Effort = 16 << 10

pub fn run() {
  while tasks.sleep(check_interval) is :woke {
    // A change that can't read a record is stopped, which mustn't end the server.
    tasks.isolated(count_frozen: false, () => catch_up()) catch e {
      if tasks.is_canceled() { return }
      Log.line("can't remove records yet: {e}")
      if tasks.sleep(retry_delay) is not :woke { return }
    }
  }
}

// Topics take turns, so that one's backlog doesn't keep the others waiting.
fn catch_up() {
  loop {
    now = Clock.now()
    topics = store.read_state(database.state(), state => {
      state.topics.with_limits().filter(topic => not state.removable(topic, now).is_empty())
    })

    var done: Size = 0, is_behind = false
    while done < topics.size and sweep(topics[done..]) is some(reached) {
      done += reached
      is_behind = true
    }

    if not is_behind { return }
  }
}

// Makes one change. Returns how many of the topics it reached, or none if it finished them all.
fn sweep(topics: [Name]) -> Size? {
  database.change(rules.no_caller(), (state, tx) => {
    tx.allow_when_full()
    var effort = effort_per_change
    spec before = state
    for i, topic in topics {
      invariant state.follows_removal(before, tx.now)

      state.remove_due(topic, tx.now, edit effort)
      effort -= effort_per_topic
      if effort <= 0 { return some(i + 1) }
    }

    none
  })
}
