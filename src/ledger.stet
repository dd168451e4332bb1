// Keeps removal in step with appends. The sweeper gets one turn at the store for each of every
// producer's, so by itself it couldn't keep up with many of them. An append to a topic with limits
// therefore leaves a debt, of as much removal from its partition as it added, and waits in line
// while the sweeper has too much of that still to take on.
//
// The line can't stall. Appends that end are always charged, even if they failed, and the sweeper
// always takes the debts, even if it can't pay them. Now suppose that a ticket is still waiting
// when all of those ahead of it have ended. Then at least `max_outstanding` has ended since the
// last payment. That's no less than `min_payment`, so a payment is due, which lets the ticket go.
import tasks
import ./names { Name, Partition }
import ./protocol { Append }
import ./retention { Chore, Effort }
import ./topics { Topics }

// Debts are taken together, since it costs a look at the groups and a sync to pay any.
const min_payment: Effort = 4 << 20

// How far appends may get ahead of the last payment before the next ones wait.
const max_outstanding: Effort = 8 << 20

// Otherwise the line could wait for a payment, while the payment waited for more appends.
claim min_payment <= max_outstanding

// Other appends go ahead of those that are waiting, up to this much for each payment. The rest wait
// too, or a crowd of them would take nearly all of the store's time.
const max_overtaking: Effort = 1 << 20

const payment_due = tasks.Notify.new()
const room_made = tasks.Notify.new()

// For each topic and partition, what has been appended to it.
pub type Debts = Map<Name, Map<Partition, Effort>>

pub shared port Ledger = Books { get_in_line, is_turn_of, charge, is_payment_due, take_debts }

// Tickets are numbered by effort. A ticket's number is the total of all that got in line before it.
type TicketNumber = Effort

// Appends have ended once they've been saved or have failed. A payment counts from when the sweeper
// takes the debts.
pub type Books {
  next_number: TicketNumber = 0,
  last_debtor_number: TicketNumber = 0,
  ended_before_payment: Effort = 0,
  ended_since_payment: Effort = 0,
  overtook_since_payment: Effort = 0,
  debts: Debts = Map(),
}

pub fn Books.new() -> Books { Books {} }

// Returns the appends' number, or none if they needn't wait in line.
pub fn Books.get_in_line(edit self, effort: Effort, leaves_debts: Bool) -> TicketNumber? {
  if leaves_debts {
    @last_debtor_number = @next_number
  } else if @is_turn_of(@last_debtor_number) {
    return none
  } else if @overtook_since_payment < max_overtaking {
    @overtook_since_payment += effort
    return none
  }

  replace(edit @next_number, @next_number + effort)
}

pub fn Books.is_turn_of(self, number: TicketNumber) -> Bool {
  // The first in line never waits unless a payment is due.
  claim if number <= @total_ended() { result or @is_payment_due() }

  number - @ended_before_payment < max_outstanding
}

// Once all that were ahead of a ticket have ended, this is at least its number.
spec fn Books.total_ended(self) -> Effort { @ended_before_payment + @ended_since_payment }

pub fn Books.charge(edit self, effort: Effort, chores: [Chore]) {
  @ended_since_payment += effort
  for chore in chores {
    @debts
      .get_or_insert_by(chore.topic, () => Map())
      .get_or_insert(chore.partition, 0) += chore.effort
  }

  if @is_payment_due() { payment_due.wake_all() }
}

pub fn Books.is_payment_due(self) -> Bool { @ended_since_payment >= min_payment }

pub fn Books.take_debts(edit self) -> Debts {
  // One payment is enough for the first in line.
  claim @is_turn_of((old self).total_ended())

  @ended_before_payment += replace(edit @ended_since_payment, 0)
  @overtook_since_payment = 0
  room_made.wake_all()
  replace(edit @debts, Map())
}

// What some appends cost. `effort` is that of all of them, and there's a chore for each one whose
// topic has limits.
pub type Bill { effort: Effort = 0, chores: List<Chore> = [] }

pub fn bill_for(log: Topics, appends: [Append]) -> Bill {
  var bill = Bill {}
  for append in appends {
    topic = append.topic
    effort = retention.effort_for(append.key.size + append.value.size)
    bill.effort += effort
    if log.has_limits(topic) {
      bill.chores.push(Chore { topic, partition: log.partition_for(topic, append.key), effort })
    }
  }

  bill
}

// However its appends end, it's dropped and charged, or those behind it would wait forever.
unique type Ticket { number: TicketNumber, bill: Bill }
  cleanup Ledger.charge(bill.effort, bill.chores)

// Calls `append` in its turn, and then leaves the bill's chores as debts.
pub fn in_turn<R: Owned, E>(take bill: Bill, append: fn() -> R fails E) -> R fails E {
  number =
    Ledger.get_in_line(bill.effort, leaves_debts: not bill.chores.is_empty()) else return append()
  ticket = Ticket { number, bill }

  // This only gives up if the task is canceled, and then the store saves nothing.
  _ = room_made.wait_until(forever, () => Ledger.is_turn_of(ticket.number))
  append()
}

// Waits for enough debts to be worth paying. Returns none if it's canceled.
pub fn next_debts() -> Debts? {
  if not payment_due.wait_until(forever, () => Ledger.is_payment_due()) { return none }
  Ledger.take_debts()
}
