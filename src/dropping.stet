// Removes traces and runs. One may have too many rows for a single change, so it's first marked,
// which hides it from every command, and is then swept away in batches. Its name stays taken until
// the last batch. If that's interrupted, dropping it again finishes the job.
import ./causes
import ./replay
import ./state { change_even_if_full, State }
import ./terms { Name, Rejection }

const rows_per_sweep = 5_000

pub type Target = trace(Name) | run(Name)

pub fn drop(target: Target) {
  _ = causes.act_on(:drop(target))
  while change_even_if_full((state, _) => sweep(edit state, target, rows_per_sweep)) {}
}

pub fn mark(edit state: State, target: Target) {
  claim if succeeds { causes.justifies(:drop(target), old state, state) }

  match target {
    :trace(name) => {
      if state.runs.has_run_of(name) { fail Rejection.in_use }
      state.traces.mark_dropping(name)
    }
    :run(name) => {
      state.runs.mark_dropping(name)
      replay.stop(edit state, name)
      prove if (old state).is_valid() { state.is_valid() }
    }
  }
}

// Removes up to `limit` rows from each table, and returns whether there may be more. It leaves
// alone what isn't marked, since another client may have finished the job and used the name again.
fn sweep(edit state: State, target: Target, limit: Int) -> Bool {
  claim causes.justifies(none, old state, state)

  match target {
    :trace(name) => state.traces.sweep(name, limit)
    :run(name) => {
      if not state.runs.is_dropping(name) { return false }
      if replay.sweep(edit state, name, limit) { return true }

      prove causes.justifies(none, old state, state)
      has_more = state.runs.sweep(name, limit)
      prove if (old state).is_valid() { state.is_valid() }
      has_more
    }
  }
}
