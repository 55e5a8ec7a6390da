// Works out whether the requests that overlap a given one have begun.
import ./state { State }
import ./terms { Name, Number }

// Returns the lowest-numbered request that overlaps this released one and hasn't begun. One counts
// as begun once it's released, and none starts sooner than the next.
pub fn waits_for(state: State, name: Name, number: Number) -> Number? {
  run = state.runs.run(name)
  start = try state.runs.next_start(state.traces, name)
  if start < state.traces.request(run.trace, number).finish { run.released + 1 } else { none }
}
