// Keeps removal in step with appends. The sweeper gets one turn at the store for each of every
// producer's, so by itself it couldn't keep up with many of them. An append to a topic with limits
// therefore leaves a debt, of as much removal from its partition as it added, and waits in line
// while the sweeper has too much of that still to take on.
import tasks
import ./names { Name, Partition }
import ./retention { Effort, Share }

// Debts are taken together, since it costs a look at the groups and a sync to pay any.
const min_payment: Effort = 4 << 20
const max_outstanding: Effort = 8 << 20

const payment_due = tasks.Notify.new()
const room_made = tasks.Notify.new()

// For each topic and partition, what has been appended to it.
pub type Debts = Map<Name, Map<Partition, Effort>>

pub shared port Ledger = Books { get_in_line, is_turn_of, charge, is_payment_due, take_debts }

// `lined_up` and `taken` are running totals, and `owed` is that of the debts.
pub type Books { lined_up: Effort = 0, taken: Effort = 0, owed: Effort = 0, debts: Debts = Map() }

pub fn Books.new() -> Books { Books {} }

// Returns the place in line, which is the effort of all that came before.
pub fn Books.get_in_line(edit self, effort: Effort) -> Effort {
  replace(edit @lined_up, @lined_up + effort)
}

pub fn Books.is_turn_of(self, place: Effort) -> Bool { place - @taken < max_outstanding }

pub fn Books.charge(edit self, shares: [Share]) {
  for share in shares {
    @debts
      .get_or_insert_by(share.topic, () => Map())
      .get_or_insert(share.partition, 0) += share.effort
    @owed += share.effort
  }

  if @is_payment_due() { payment_due.wake_all() }
}

pub fn Books.is_payment_due(self) -> Bool { @owed >= min_payment }

pub fn Books.take_debts(edit self) -> Debts {
  @taken += replace(edit @owed, 0)
  room_made.wake_all()
  replace(edit @debts, Map())
}

// However its appends end, it's dropped and charged, or those behind it would wait forever.
unique type Ticket { place: Effort, shares: List<Share> } cleanup Ledger.charge(shares)

// Calls `append` in its turn, and then leaves the shares as debts.
pub fn in_turn<R: Owned, E>(take shares: List<Share>, append: fn() -> R fails E) -> R fails E {
  if shares.is_empty() { return append() }
  ticket = Ticket { place: Ledger.get_in_line(shares.sum(share => share.effort)), shares }

  // This only gives up if the task is canceled, and then the store saves nothing.
  _ = room_made.wait_until(forever, () => Ledger.is_turn_of(ticket.place))
  append()
}

// Waits for enough debts to be worth paying. Returns none if it's canceled.
pub fn next_debts() -> Debts? {
  if not payment_due.wait_until(forever, () => Ledger.is_payment_due()) { return none }
  Ledger.take_debts()
}
