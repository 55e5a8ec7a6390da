// Everything that the server knows.
import server/rules
import server/saved_state
import server/store
import ./crew { Crew }
import ./runs { Runs }
import ./terms { Count, Name, Rejection }
import ./traces { Traces }

// What a run keeps only while the server is up. The defaults are what it needs after a restart.
pub data Playback {
  // The open requests after this many may have no driver. It's none if they all have one.
  resending_after: Count? = 0,
}

pub type State {
  pub traces: Traces = Traces(),
  pub runs: Runs = Runs(),
  pub crew: Crew = Crew(),
  pub playbacks: store.Table<Name, Playback, store.Unsaved> = store.Table(),
}

pub State is store.Tables

pub const database = saved_state.Database<State>.new()

pub State is saved_state.Stored {
  fn rules(_before: State, _after: State, edit _tx: saved_state.Tx) {}
}

// Makes a change that adds little or nothing. One large upload mustn't stall every run.
pub fn change_even_if_full<T: Copy + Owned>(
  apply: pure fn(edit State) -> T fails Rejection uses nothing,
) -> T {
  database.change(rules.no_caller(), (state, tx) => {
    tx.allow_when_full()
    apply(edit state)
  })
}
