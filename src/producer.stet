// Saves a producer's appends, in their turn.
import server/rules
import ./changes
import ./ledger
import ./protocol { Append }
import ./state { database }

// Saves all of the records or none, and returns a line of reply for each.
pub fn append_all(appends: [Append]) -> Text {
  bill = ledger.bill_for(database.state().topics, appends)
  ledger.in_turn(bill, () => changes.fail_if_stopped(() => save(appends)))
}

fn save(appends: [Append]) -> Text {
  database.change(rules.no_caller(), (state, tx) => {
    var replies = ""
    for append in appends {
      place = state.topics.append(append.topic, append.key, append.value, tx.now)
      replies.add("OK {place.partition} {place.offset}\n")
    }

    replies
  })
}
