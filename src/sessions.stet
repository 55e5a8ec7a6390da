// What's proved about which driver has each session and request. None of this runs.
import ./state { Playback, State }
import ./terms { Name, Number }

pub spec fn are_valid(state: State) -> Bool {
  state.crew.is_valid()
    and drivers_have_live_runs(state)
    and requests_are_with_their_sessions(state)
    and requests_are_in_order(state)
    and every name: Name {
      if state.playbacks.row(name) is some(playback) { has_resent(state, name, playback) }
    }
}

// **One driver.** A request that a driver has is open, and that driver has its session.
spec fn requests_are_with_their_sessions(state: State) -> Bool {
  every name: Name, number: Number {
    if state.crew.delivery(name, number) is some(delivery) {
      state.runs.is_open(name, number)
        and session_of(state, name, number) is some(session)
        and state.crew.has_session(name, delivery.driver, session)
    }
  }
}

// **In order.** If a driver has a request, each earlier open one of that session is ahead of it in
// the same driver's line.
spec fn requests_are_in_order(state: State) -> Bool {
  every name: Name, earlier: Number, later: Number {
    if state.crew.delivery(name, later) is some(second)
        and earlier < later
        and state.runs.is_open(name, earlier)
        and session_of(state, name, earlier) == session_of(state, name, later) {
      state.crew.delivery(name, earlier) is some(first)
        and first.driver == second.driver
        and first.turn < second.turn
    }
  }
}

// **Handover.** Every open request has a driver, except those that are still to be resent.
pub spec fn has_resent(state: State, name: Name, playback: Playback) -> Bool {
  every number: Number {
    if state.runs.is_open(name, number) and number <= (playback.resending_after else number) {
      state.crew.delivery(name, number) is not none
    }
  }
}

spec fn drivers_have_live_runs(state: State) -> Bool {
  every name: Name, id: Int {
    if state.crew.is_connected(name, id) { state.runs.is_live(name) }
  }
}

pub spec fn session_of(state: State, name: Name, number: Number) -> Name? {
  run = try state.runs.runs.row(name)
  state.traces.requests.row((run.trace, number))?.session
}
