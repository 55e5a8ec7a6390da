// Works out whether the requests that overlap a given one have begun. Nothing here waits.
//
// A run's open requests all overlap each other, or the later one wouldn't have been released. And
// of those that are still to be released, the next starts soonest. So it's enough to look at one
// request: the first in the whole run that hasn't begun.
import ./holding
import ./state { State }
import ./terms { Count, Name, Number }

// Returns how many requests come before the first that hasn't begun.
pub fn count_begun(state: State, name: Name) -> Count {
  claim if succeeds and state.is_valid() { holding.is_begun_count(state, name, result) }

  run = state.runs.run(name)
  if run.settings.overlaps is :free { return run.released }

  var count: Count = state.playbacks.get(name)?.begun else 0
  while state.runs.first_open(name, count) is some(number) {
    invariant if state.is_valid() { holding.have_begun(state, name, count) }

    if state.crew.find(name, number)?.stage is none | some(:sent) { return number - 1 }
    count = number
  }

  run.released
}

// The same, but the next count goes on from this one, so that a wide run is gone through just once.
pub fn note_begun(edit state: State, name: Name) -> Count {
  claim if (old state).is_valid() {
    state.goes_on_from(old state) and if succeeds { holding.is_begun_count(state, name, result) }
  }

  claim identical(state, State { ..old state, playbacks: state.playbacks })

  run = state.runs.run(name)
  if run.settings.overlaps is :free { return run.released }

  count = count_begun(state, name)
  _ = state.playbacks.update(name, playback => { playback.begun = count })
  count
}

// Returns the lowest-numbered request that overlaps this one and hasn't begun. This one has begun
// and is open, or has only just been acknowledged. `begun` is from `count_begun`.
pub fn waits_for(state: State, name: Name, number: Number, begun: Count) -> Number? {
  claim if succeeds
      and state.is_valid()
      and holding.is_begun_count(state, name, begun)
      and holding.has_begun(state, name, number)
      and holding.overlaps_all_open(state, name, number) {
    holding.first_misses(state, name, number, result)
  }

  run = state.runs.run(name)
  if begun == run.size { return none }

  other: Number = begun + 1
  earlier = state.traces.request(run.trace, min(number, other))
  later = state.traces.request(run.trace, max(number, other))
  if later.start < earlier.finish { other } else { none }
}
