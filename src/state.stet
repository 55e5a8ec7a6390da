// Everything that the server knows.
import server/saved_state
import server/store
import ./crew { Crew }
import ./runs { Runs }
import ./traces { Traces }

pub type State { pub traces: Traces = Traces(), pub runs: Runs = Runs(), pub crew: Crew = Crew() }
pub State is store.Tables

pub const database = saved_state.Database<State>.new()

pub State is saved_state.Stored {
  fn rules(_before: State, _after: State, edit _tx: saved_state.Tx) {}
}
