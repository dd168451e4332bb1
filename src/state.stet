// Everything that the connections share. It's all in one store, so a request can check and change
// it in one step.
import server/saved_state
import server/store
import ./groups { Groups }
import ./topics { Topics }

pub type State { pub topics: Topics = Topics(), pub groups: Groups = Groups() }

pub State is store.Tables

pub State is saved_state.Stored {
  // This runs after every change, and nothing is saved if a rule is broken.
  fn rules(before: State, after: State, edit tx: saved_state.Tx) {
    keeps_history = after.topics.keeps_history_of(before.topics)
    kept_history = tx.keeps_rule("history is never rewritten", keeps_history)
    proved require kept_history

    // This never runs. It's proved of every change that the program makes.
    if not tx.skips_proof {
      proved require if before.is_valid() { after.is_valid() }
    }
  }
}

pub spec fn State.is_valid(self) -> Bool { @topics.is_valid() }

pub proof fn new_state_is_valid() { claim State {}.is_valid() }

pub const database = saved_state.Database<State>.new()
