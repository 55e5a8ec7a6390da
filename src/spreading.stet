// Has a run's sessions dealt again. That needs its open requests to be indexed by session, which
// slows a run down, so the index is only built at its first SPREAD.
import ./state { change_even_if_full, State }
import ./terms { max_count, Name }

const requests_per_batch = 1_000

// Other writers wait for a change, so a wide run's index is built in several before `spread`.
pub fn prepare(name: Name) {
  while change_even_if_full((state, _) => index_batch(edit state, name)) {}
}

// It frees no request, so there's no need to advance the run.
pub fn spread(edit state: State, name: Name) {
  while index_batch(edit state, name) {}

  state.crew.spread(name)
}

// Returns whether there may be more to index.
fn index_batch(edit state: State, name: Name) -> Bool {
  trace = state.runs.run(name).trace
  if state.crew.size(name) == 0 { return false }

  var count = state.crew.indexed_count(name)
  for _ in 0..requests_per_batch {
    number = state.runs.first_open(name, count) else {
      count = max_count
      break
    }

    state.crew.index(name, number, state.traces.request(trace, number).session)
    count = number
  }

  state.crew.note_indexed(name, count)
  count < max_count
}
