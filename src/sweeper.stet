// Removes due records in the background. It works in short changes, so that other requests get in
// between, and each change decides afresh by the limits and positions that it finds.
import tasks
import server/rules
import server/store
import ./ledger { Debts }
import ./names { Name, Partition }
import ./retention { Chore, Effort }
import ./state { database }

const check_interval = 500ms
const retry_delay = 1s
const damage_retry_delay = 10s

// Other writers wait for a change, so it's kept short. This is at most 4,096 records.
const effort_per_change: Effort = 4 << 20

// A change has to look at each topic's partitions and groups, however little it removes.
const topics_per_change = 256

// When to try again in each partition where a record couldn't be read.
type Sweeper { retry_times: Map<(Name, Partition), MonotonicTime> = Map() }

pub fn run() {
  _ = tasks.all(() => clear_backlogs(), () => keep_up_with_appends())
}

fn clear_backlogs() {
  var sweeper = Sweeper {}
  while tasks.sleep(check_interval) is :woke {
    sweeper.catch_up() catch e {
      if tasks.is_canceled() { return }
      Log.line("can't remove records yet: {e}")
      if tasks.sleep(retry_delay) is not :woke { return }
    }
  }
}

fn Sweeper.catch_up(edit self) {
  loop {
    var is_behind = false
    for topics in database.state().topics.with_limits().chunks(topics_per_change) {
      if @take_turns(topics) { is_behind = true }
    }

    if not is_behind { return }
  }
}

// Each topic gets one turn, so that its backlog doesn't keep the others waiting. Returns whether
// any of them may need another.
fn Sweeper.take_turns(edit self, topics: [Name]) -> Bool {
  chores = @without_damaged(find_backlogs(topics))
  var done: Size = 0
  while done < chores.size and @sweep(chores[done..], effort_per_change) is some(reached) {
    done += reached
    while done < chores.size and chores[done].topic == chores[done - 1].topic { done += 1 }
  }

  done > 0
}

// Returns a chore of a whole change's effort for each partition that has records to remove.
fn find_backlogs(topics: [Name]) -> List<Chore> {
  now = Clock.now()
  store.read_state(database.state(), state => topics.flat_map(topic => {
    state.removable(topic, state.topics.partitions(topic), now)
      .map(partition => Chore { topic, partition, effort: effort_per_change })
  }))
}

// Debts that can't be paid are dropped, and `clear_backlogs` finds any records that this leaves.
fn keep_up_with_appends() {
  var sweeper = Sweeper {}
  while ledger.next_debts() is some(debts) {
    for topics in debts.keys().chunks(topics_per_change) {
      sweeper.pay(debts, topics) catch e {
        if tasks.is_canceled() { return }
        Log.line("can't remove records yet: {e}")
      }
    }
  }
}

fn Sweeper.pay(edit self, debts: Debts, topics: [Name]) {
  chores = @without_damaged(find_payable(debts, topics))
  if chores.is_empty() { return }

  // Removal also reads the record that it stops at, so it may take twice what was appended. It
  // would take far more if each small chore met a large record, so it ends there, largest chores
  // first.
  _ = @sweep(chores.sorted_by(chore => -chore.effort), 2 * chores.sum(chore => chore.effort))
}

// Returns the debts of those of the topics' partitions that have records to remove.
fn find_payable(debts: Debts, topics: [Name]) -> List<Chore> {
  now = Clock.now()
  store.read_state(database.state(), state => topics.flat_map(topic => {
    efforts = debts[topic]
    state.removable(topic, efforts.keys(), now)
      .map(partition => Chore { topic, partition, effort: efforts[partition] })
  }))
}

fn Sweeper.without_damaged(edit self, chores: [Chore]) -> List<Chore> {
  now = Clock.monotonic()
  @retry_times.retain((_, time) => time > now)
  chores.filter(chore => not @retry_times.has((chore.topic, chore.partition)))
}

// Usually makes one change, and returns what `State.remove_due` does. But the store stops a change
// that can't read a record, without saying which. Each half of the chores is then tried by itself,
// until the partition is found and can be left alone for a while.
fn Sweeper.sweep(edit self, chores: [Chore], effort: Effort) -> Size? {
  decreases chores.size

  tasks.isolated(count_frozen: false, () => remove(chores, effort)) catch tasks.StopReport(stop) {
    if stop.reason is not :panic or tasks.is_canceled() { fail stop }
    if chores.size > 1 {
      half = chores.size / 2
      return @sweep(chores[..half], effort) else @sweep(chores[half..], effort).map(it => half + it)
    }

    Chore { topic, partition, .. } = chores[0]
    Log.line("can't remove records yet from partition {partition} of {topic}: {stop}")
    @retry_times[(topic, partition)] = Clock.monotonic() + damage_retry_delay
    none
  }
}

fn remove(chores: [Chore], effort: Effort) -> Size? {
  database.change(rules.no_caller(), (state, tx) => {
    tx.allow_when_full()
    state.remove_due(chores, tx.now, effort)
  })
}
