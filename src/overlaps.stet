// Works out whether the requests that overlap a given one have begun. Nothing here waits.
//
// A run's open requests all overlap each other, or the later one wouldn't have been released. And
// of those that are still to be released, the next starts soonest. So it's enough to look at one
// request: the first in the whole run that hasn't begun.
import ./state { State }
import ./terms { Count, Name, Number }

// Returns how many requests come before the first that hasn't begun.
pub fn count_begun(state: State, name: Name) -> Count {
  run = state.runs.run(name)
  if run.settings.overlaps is :free { return run.released }

  var count: Count = state.playbacks.get(name)?.begun else 0
  while state.runs.first_open(name, count) is some(number) {
    if state.crew.stage(name, number) is none | some(:sent) { return number - 1 }
    count = number
  }

  run.released
}

// The same, but the next count goes on from this one, so that a wide run is gone through just once.
pub fn note_begun(edit state: State, name: Name) -> Count {
  count = count_begun(state, name)
  _ = state.playbacks.update(name, playback => { playback.begun = count })
  count
}

// Returns the lowest-numbered request that overlaps this one and hasn't begun. This one has begun
// and is open, or has only just been acknowledged. `begun` is from `count_begun`.
pub fn waits_for(state: State, name: Name, number: Number, begun: Count) -> Number? {
  run = state.runs.run(name)
  if begun == run.size { return none }

  other: Number = begun + 1
  earlier = state.traces.request(run.trace, min(number, other))
  later = state.traces.request(run.trace, max(number, other))
  if later.start < earlier.finish { other } else { none }
}
