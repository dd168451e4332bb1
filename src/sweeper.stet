// Removes due records in the background. It works in short changes, so that other requests get in
// between, and each change decides afresh by the limits and positions that it finds.
import tasks
import server/rules
import server/store
import ./changes
import ./ledger { Debts }
import ./names { Name, Partition }
import ./rejection { Rejection }
import ./retention { Chore, Effort }
import ./state { Progress, database }
import ./topics { Topics }

const check_interval = 500ms
const retry_delay = 1s
const damage_retry_delay = 10s

// Other writers wait for a change, so it's kept short. This is at most 4,096 records.
const effort_per_change: Effort = 4 << 20

// A change has to look at each topic's partitions and groups, however little it removes.
const topics_per_change = 256

// When to try again in each partition where a record couldn't be read.
type Sweeper { retry_times: Map<(Name, Partition), MonotonicTime> = Map() }

// Both tasks find chores and sweep them, and differ in where they look and how much they do. They
// run side by side because appends wait in line for payments, and mustn't wait for a whole backlog.
//
// Each has its own Sweeper, since two tasks can't edit one value. Sharing it through a port would
// only save the second task from finding a damaged partition for itself.
pub fn run() { _ = tasks.all(() => clear_backlogs(), () => pay_debts()) }

// ## Backlogs

// Looks at every partition that has limits, and so finds whatever is due in the end.
fn clear_backlogs() {
  var sweeper = Sweeper {}
  while tasks.sleep(check_interval) is :woke {
    if not attempt(() => sweeper.catch_up()) { _ = tasks.sleep(retry_delay) }
  }
}

fn Sweeper.catch_up(edit self) {
  loop {
    var is_behind = false
    for topics in database.state().topics.with_limits().chunks(topics_per_change) {
      if @take_turns(topics) { is_behind = true }
    }

    if not is_behind { return }
  }
}

// Each topic gets one turn, so that its backlog doesn't keep the others waiting. Returns whether
// any of them may need another.
fn Sweeper.take_turns(edit self, topics: [Name]) -> Bool {
  chores = @find_removable(topics, (log, topic) => log.partitions(topic))
    .map(((topic, partition)) => Chore { topic, partition, effort: effort_per_change })

  var done: Size = 0, is_behind = false
  while done < chores.size {
    progress = @sweep(chores[done..], effort_per_change)
    if progress.is_effort_spent { is_behind = true }
    done += progress.reached

    // The topic in which that change ended has had its turn.
    while done < chores.size and chores[done].topic == chores[done - 1].topic { done += 1 }
  }

  is_behind
}

// ## Debts

// Looks only at the partitions that were appended to, and removes as much as they got. Debts that
// can't be paid are dropped, and `clear_backlogs` finds any records that this leaves.
fn pay_debts() {
  var sweeper = Sweeper {}
  while ledger.next_debts() is some(debts) {
    for topics in debts.keys().chunks(topics_per_change) {
      _ = attempt(() => sweeper.pay(debts, topics))
    }
  }
}

fn Sweeper.pay(edit self, debts: Debts, topics: [Name]) {
  chores = @find_removable(topics, (_, topic) => debts[topic].keys())
    .map(((topic, partition)) => Chore { topic, partition, effort: debts[topic][partition] })
  if chores.is_empty() { return }

  // Removal also reads the record that it stops at, so it may take twice what was appended. It
  // would take far more if each small chore met a large record, so it ends there, largest chores
  // first.
  _ = @sweep(chores.sorted_by(chore => -chore.effort), 2 * chores.sum(chore => chore.effort))
}

// ## What both use

// Returns whether the work succeeded. A failure is logged, unless the server is shutting down.
fn attempt<E: Shown>(work: fn() fails E) -> Bool {
  work() catch e {
    if not tasks.is_canceled() { Log.line("can't remove records yet: {e}") }
    return false
  }

  true
}

// Returns those of each topic's `candidates` that have records to remove, apart from any that are
// being left alone for damage. It only reads, so finding nothing holds up no writer.
fn Sweeper.find_removable(
  edit self,
  topics: [Name],
  candidates: pure fn(Topics, Name) -> List<Partition> fails Rejection,
) -> List<(Name, Partition)> {
  now = Clock.now()
  var found = store.read_state(database.state(), state => topics.flat_map(topic => {
    state.removable(topic, candidates(state.topics, topic), now)
      .map(partition => (topic, partition))
  }))

  checked_at = Clock.monotonic()
  @retry_times.retain((_, time) => time > checked_at)
  found.retain(it => not @retry_times.has(it))
  found
}

// Usually does the chores in one change. But the store stops a change that can't read a record,
// without saying which. Each half of the chores is then tried by itself, until the partition is
// found and can be left alone for a while.
fn Sweeper.sweep(edit self, chores: [Chore], effort: Effort) -> Progress {
  decreases chores.size

  changes.isolated(() => remove(chores, effort)) catch tasks.StopReport(stop) {
    if stop.reason is not :panic or tasks.is_canceled() { fail stop }
    if chores.size <= 1 {
      @leave_alone(chores[0], stop)
      return Progress { reached: 1, is_effort_spent: false }
    }

    half = chores.size / 2
    first = @sweep(chores[..half], effort)
    if first.is_effort_spent { return first }
    second = @sweep(chores[half..], effort)
    Progress { ..second, reached: half + second.reached }
  }
}

fn Sweeper.leave_alone(edit self, chore: Chore, stop: tasks.StopReport) {
  Chore { topic, partition, .. } = chore
  Log.line("can't remove records yet from partition {partition} of {topic}: {stop}")
  @retry_times[(topic, partition)] = Clock.monotonic() + damage_retry_delay
}

fn remove(chores: [Chore], effort: Effort) -> Progress {
  database.change(rules.no_caller(), (state, tx) => {
    tx.allow_when_full()
    state.remove_due(chores, tx.now, effort)
  })
}
