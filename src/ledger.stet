// Keeps removal in step with appends. The sweeper gets one turn at the store for each of every
// producer's, so by itself it couldn't keep up with many of them. An append to a topic with limits
// therefore leaves a debt, of as much removal from its partition as it added, and waits in line
// while the sweeper has too much of that still to take on.
import tasks
import ./names { Name, Partition }
import ./protocol { Append }
import ./retention { Chore, Effort }
import ./topics { Topics }

// Debts are taken together, since it costs a look at the groups and a sync to pay any.
const min_payment: Effort = 4 << 20
const max_outstanding: Effort = 8 << 20

// Other appends go ahead of those that are waiting, up to this much for each payment. The rest wait
// too, or a crowd of them would take nearly all of the store's time.
const max_overtaking: Effort = 1 << 20

const payment_due = tasks.Notify.new()
const room_made = tasks.Notify.new()

// For each topic and partition, what has been appended to it.
pub type Debts = Map<Name, Map<Partition, Effort>>

pub shared port Ledger = Books { get_in_line, is_turn_of, charge, is_payment_due, take_debts }

// A place in line is the effort of all the appends that got in line before.
pub type Books {
  next_place: Effort = 0,
  last_debtor_place: Effort = 0,
  taken: Effort = 0,     // The effort of the appends that ended before the last payment.
  ended: Effort = 0,     // The effort of those that have ended since.
  overtook: Effort = 0,  // The effort of those that have gone ahead of the line since.
  debts: Debts = Map(),
}

pub fn Books.new() -> Books { Books {} }

// Returns the appends' place, or none if they needn't take one.
pub fn Books.get_in_line(edit self, effort: Effort, leaves_debts: Bool) -> Effort? {
  if leaves_debts {
    @last_debtor_place = @next_place
  } else if @is_turn_of(@last_debtor_place) {
    return none
  } else if @overtook < max_overtaking {
    @overtook += effort
    return none
  }

  replace(edit @next_place, @next_place + effort)
}

pub fn Books.is_turn_of(self, place: Effort) -> Bool { place - @taken < max_outstanding }

pub fn Books.charge(edit self, effort: Effort, chores: [Chore]) {
  @ended += effort
  for chore in chores {
    @debts
      .get_or_insert_by(chore.topic, () => Map())
      .get_or_insert(chore.partition, 0) += chore.effort
  }

  if @is_payment_due() { payment_due.wake_all() }
}

pub fn Books.is_payment_due(self) -> Bool { @ended >= min_payment }

pub fn Books.take_debts(edit self) -> Debts {
  @taken += replace(edit @ended, 0)
  @overtook = 0
  room_made.wake_all()
  replace(edit @debts, Map())
}

// What some appends cost. `effort` is that of all of them, and there's a chore for each one whose
// topic has limits.
pub type Bill { effort: Effort = 0, chores: List<Chore> = [] }

pub fn bill_for(log: Topics, appends: [Append]) -> Bill {
  var bill = Bill {}
  for append in appends {
    topic = append.topic
    effort = retention.effort_for(append.key.size + append.value.size)
    bill.effort += effort
    if log.has_limits(topic) {
      bill.chores.push(Chore { topic, partition: log.partition_for(topic, append.key), effort })
    }
  }

  bill
}

// However its appends end, it's dropped and charged, or those behind it would wait forever.
unique type Ticket { place: Effort, bill: Bill } cleanup Ledger.charge(bill.effort, bill.chores)

// Calls `append` in its turn, and then leaves the bill's chores as debts.
pub fn in_turn<R: Owned, E>(take bill: Bill, append: fn() -> R fails E) -> R fails E {
  place =
    Ledger.get_in_line(bill.effort, leaves_debts: not bill.chores.is_empty()) else return append()
  ticket = Ticket { place, bill }

  // This only gives up if the task is canceled, and then the store saves nothing.
  _ = room_made.wait_until(forever, () => Ledger.is_turn_of(ticket.place))
  append()
}

// Waits for enough debts to be worth paying. Returns none if it's canceled.
pub fn next_debts() -> Debts? {
  if not payment_due.wait_until(forever, () => Ledger.is_payment_due()) { return none }
  Ledger.take_debts()
}
