// Removes due records in the background. It works in short changes, so that other requests get in
// between, and each change decides afresh by the limits and positions that it finds.
import tasks
import server/rules
import server/store
import ./names { Name }
import ./retention { Effort, Share }
import ./state { database }

const check_interval = 500ms
const retry_delay = 1s

// That's at most 4,096 records.
const effort_per_change: Effort = 4 << 20

// A change has to look at each topic's partitions and groups, however little it removes.
const topics_per_change = 256

pub fn run() {
  while tasks.sleep(check_interval) is :woke {
    // A change that can't read a record is stopped, which mustn't end the server.
    tasks.isolated(count_frozen: false, () => catch_up()) catch e {
      if tasks.is_canceled() { return }
      Log.line("can't remove records yet: {e}")
      if tasks.sleep(retry_delay) is not :woke { return }
    }
  }
}

fn catch_up() {
  loop {
    var is_behind = false
    for topics in database.state().topics.with_limits().chunks(topics_per_change) {
      if take_turns(topics) { is_behind = true }
    }

    if not is_behind { return }
  }
}

// Each topic gets one turn, so that its backlog doesn't keep the others waiting. Returns whether
// any of them may need another.
fn take_turns(topics: [Name]) -> Bool {
  shares = find_backlogs(topics)
  var done: Size = 0
  while done < shares.size and remove(shares[done..], effort_per_change) is some(reached) {
    done += reached
    while done < shares.size and shares[done].topic == shares[done - 1].topic { done += 1 }
  }

  done > 0
}

// Returns a whole change's share for each partition that has records to remove.
fn find_backlogs(topics: [Name]) -> List<Share> {
  now = Clock.now()
  store.read_state(database.state(), state => topics.flat_map(topic => {
    state.removable(topic, state.topics.partitions(topic), now)
      .map(partition => Share { topic, partition, effort: effort_per_change })
  }))
}

fn remove(shares: [Share], effort: Effort) -> Size? {
  database.change(rules.no_caller(), (state, tx) => {
    tx.allow_when_full()
    state.remove_due(shares, tx.now, effort)
  })
}
