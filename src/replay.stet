// Moves a run forward, by handing its requests to its drivers. Nothing here waits.
import ./crew { DriverId }
import ./state { Playback, State }
import ./terms { Name, Number, Rejection }

pub fn join(edit state: State, name: Name, id: DriverId) {
  _ = state.runs.run(name)
  state.crew.join(name, id)
  advance(edit state, name)
}

// It's safe to repeat, and to call for a driver that never joined.
pub fn leave(edit state: State, name: Name, id: DriverId) {
  if state.crew.driver(name, id) is none { return }
  state.crew.leave(name, id)
  _ = state.playbacks.update(name, playback => { playback.resending_after = 0 })
  advance(edit state, name)
}

// The caller advances the run afterward, once for a whole batch.
pub fn acknowledge(edit state: State, name: Name, id: DriverId, number: Number) {
  if state.crew.holder(name, number) != id { fail Rejection.unsent }
  state.runs.acknowledge(name, number)
  state.crew.finish(name, number)
}

// Hands out all that may go out. Call it after anything that could free a request.
pub fn advance(edit state: State, name: Name) {
  if state.runs.is_done(name) {
    state.crew.dismiss_all(name)
    return state.playbacks.remove(name)
  }

  if state.crew.size(name) < state.runs.run(name).settings.drivers { return }
  var playback = state.playbacks.get(name) else Playback {}
  while step(edit state, name, edit playback) {}

  state.playbacks.put(name, playback)
}

// Hands out one request at most, and returns whether there may be more.
fn step(edit state: State, name: Name, edit playback: Playback) -> Bool {
  // Repeats come first, or a session's new driver would get its requests out of order.
  if playback.resending_after is some(skipped) {
    next = state.runs.first_open(name, skipped)
    if next is some(number) { resend_if_orphaned(edit state, name, number) }
    playback.resending_after = next
    return true
  }

  :released(number, request) = state.runs.release_next(state.traces, name) else return false
  state.crew.assign(name, number, request.session, is_repeat: false)
  true
}

fn resend_if_orphaned(edit state: State, name: Name, number: Number) {
  if state.crew.holder(name, number) is not none { return }
  request = state.traces.request(state.runs.run(name).trace, number)
  state.crew.assign(name, number, request.session, is_repeat: true)
}
