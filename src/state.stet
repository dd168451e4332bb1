// Everything that the connections share. It's all in one store, so a request can check and change
// it in one step.
import server/saved_state
import server/store
import ./groups { Groups }
import ./topics { Topics }

pub type State { pub topics: Topics = Topics(), pub groups: Groups = Groups() }

pub State is store.Tables

pub State is saved_state.Stored {
  // This runs after every change, and nothing is saved if a rule is broken.
  fn rules(before: State, after: State, edit tx: saved_state.Tx) {
    tx.guard_rule("history is never rewritten", after.topics.keeps_history_of(before.topics))
  }
}

pub const database = saved_state.Database<State>.new()
