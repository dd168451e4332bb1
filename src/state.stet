// Everything that the connections share. It's all in one store, so a request can check and change
// it in one step.
import server/saved_state
import server/store
import ./topics { Topics }

pub type State { pub topics: Topics = Topics() }

pub State is store.Tables

pub State is saved_state.Stored {
  fn rules(_before: State, _after: State, edit _tx: saved_state.Tx) {}
}

pub const database = saved_state.Database<State>.new()
