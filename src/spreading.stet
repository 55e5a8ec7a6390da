// Has a run's sessions dealt again. That needs its open requests to be indexed by session, which
// slows a run down, so the index is only built at its first SPREAD.
import ./causes
import ./sessions
import ./state { change_even_if_full, State }
import ./terms { max_count, Name }

const requests_per_batch = 1_000

// Other writers wait for a change, so a wide run's index is built in several before `spread`.
pub fn prepare(name: Name) {
  while change_even_if_full((state, _) => index_batch(edit state, name)) {}
}

// It frees no request, so there's no need to advance the run.
pub fn spread(edit state: State, name: Name) {
  claim if succeeds { causes.justifies(:command(:spread(name)), old state, state) }
  claim leaves_requests_alone(old state, state)

  while index_batch(edit state, name) {
    invariant leaves_requests_alone(old state, state)
    invariant if (old state).is_valid() { state.goes_on_from(old state) }
  }

  spec indexed = state
  state.crew.spread(name)
  prove leaves_requests_alone(indexed, state)
  prove if (old state).is_valid() { state.crew.is_indexed() }
  prove if (old state).is_valid() { state.is_valid() }
  prove if (old state).is_valid() { sessions.stay(old state, state) }
}

// Only the crew has changed, and each request is with the same driver, at the same place and stage.
spec fn leaves_requests_alone(before: State, after: State) -> Bool {
  identical(after, State { ..before, crew: after.crew })
    and after.crew.has_same_queues_as(before.crew)
}

// Returns whether there may be more to index.
fn index_batch(edit state: State, name: Name) -> Bool {
  claim leaves_requests_alone(old state, state)
  claim if (old state).is_valid() { state.goes_on_from(old state) }
  claim if succeeds and not result {
    state.crew.connected_count(name) == 0 or state.crew.indexed_count(name) == max_count
  }

  trace = state.runs.run(name).trace
  if state.crew.size(name) == 0 { return false }

  var count = state.crew.indexed_count(name)
  for _ in 0..requests_per_batch {
    invariant leaves_requests_alone(old state, state)
    invariant if (old state).is_valid() {
      state.goes_on_from(old state) and state.crew.has_indexed(name, count)
    }

    number = state.runs.first_open(name, count) else {
      count = max_count
      break
    }

    state.crew.index(name, number, state.traces.request(trace, number).session)
    count = number
  }

  state.crew.note_indexed(name, count)
  count < max_count
}
