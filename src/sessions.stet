// What's proved about which driver has each session and request. None of this runs.
import ./state { State }
import ./terms { Count, Name, Number }

// ## What's always true

pub spec fn are_valid(state: State) -> Bool {
  state.crew.is_valid()
    and state.crew.is_indexed()
    and state.crew.owners.is_valid()
    and owners_have_their_sessions(state)
    and drivers_have_live_runs(state)
    and requests_are_with_their_sessions(state)
    and requests_are_in_order(state)
    and every name: Name {
      if state.playbacks.row(name) is some(playback) {
        has_resent(state, name, playback.resending_after)
      }
    }
}

// A session is found by the request that its owner gives for it.
spec fn owners_have_their_sessions(state: State) -> Bool {
  every name: Name, session: Name {
    if state.crew.owners.row((name, session)) is some(owner) {
      session_of(state, name, owner.request) == session
    }
  }
}

// **One driver.** A request that a driver has is open, and that driver has its session.
spec fn requests_are_with_their_sessions(state: State) -> Bool {
  every name: Name, number: Number {
    if state.crew.delivery(name, number) is some(delivery) {
      state.runs.is_open(name, number)
        and session_of(state, name, number) is some(session)
        and state.crew.has_session(name, delivery.driver, session)
        and (delivery.session is none or delivery.session == session)
    }
  }
}

// **In order.** If a driver has a request, each earlier open one of that session is ahead of it in
// the same driver's queue.
spec fn requests_are_in_order(state: State) -> Bool {
  every name: Name, earlier: Number, later: Number {
    if state.crew.delivery(name, later) is some(second)
        and earlier < later
        and state.runs.is_open(name, earlier)
        and session_of(state, name, earlier) == session_of(state, name, later) {
      state.crew.delivery(name, earlier) is some(first)
        and first.driver == second.driver
        and first.turn < second.turn
    }
  }
}

// **Handover.** Every open request has a driver, up to `through` if there is one.
pub spec fn has_resent(state: State, name: Name, through: Count?) -> Bool {
  every number: Number {
    if state.runs.is_open(name, number) and number <= (through else number) {
      state.crew.delivery(name, number) is not none
    }
  }
}

pub spec fn all_have_drivers(state: State, name: Name) -> Bool { has_resent(state, name, none) }

pub spec fn is_next_to_resend(state: State, name: Name, number: Number) -> Bool {
  state.runs.is_open(name, number) and has_resent(state, name, number - 1)
}

spec fn drivers_have_live_runs(state: State) -> Bool {
  every name: Name, id: Int {
    if state.crew.is_connected(name, id) { state.runs.is_live(name) }
  }
}

pub spec fn session_of(state: State, name: Name, number: Number) -> Name? {
  run = try state.runs.runs.row(name)
  state.traces.requests.row((run.trace, number))?.session
}

// ## What no change does

// **Staying.** While a driver is connected it keeps each session that isn't due to be dealt again,
// and each of its requests keeps its place in the queue until it's acknowledged. A session that has
// just changed drivers isn't due.
pub spec fn stay(before: State, after: State) -> Bool {
  (every name: Name, id: Int, session: Name {
    if before.crew.has_session(name, id, session) and after.crew.is_connected(name, id) {
      after.crew.has_session(name, id, session) or before.crew.is_due(name, id, session)
    }
  })
    and (every name: Name, id: Int, session: Name {
      if after.crew.is_due(name, id, session) { before.crew.has_session(name, id, session) }
    })
    and (every name: Name, number: Number {
      if before.crew.delivery(name, number) is some(delivery)
          and after.crew.is_connected(name, delivery.driver) {
        (after.crew.delivery(name, number) is some(kept) and kept.follows(delivery))
          or after.runs.is_acknowledged(name, number)
      }
    })
    and queues_grow_at_the_back(before, after)
}

// A request joins a queue behind all that the driver has been given. It's marked as a repeat if it
// had been released already.
spec fn queues_grow_at_the_back(before: State, after: State) -> Bool {
  (every name: Name, id: Int {
    if before.crew.is_connected(name, id) and after.crew.is_connected(name, id) {
      after.crew.turns(name, id) >= before.crew.turns(name, id)
    }
  })
    and every name: Name, number: Number {
      if after.crew.delivery(name, number) is some(added)
          and not (before.crew.delivery(name, number) is some(was) and added.follows(was)) {
        added.turn > before.crew.turns(name, added.driver)
          and (added.is_repeat or not before.runs.is_open(name, number))
      }
    }
}

// Unlike `stay` alone, this holds of several steps if it holds of each.
pub spec fn stay_and_none_join(before: State, after: State) -> Bool {
  stay(before, after)
    and after.crew.has_no_more_due_than(before.crew)
    and every name: Name, id: Int {
      if after.crew.is_connected(name, id) { before.crew.is_connected(name, id) }
    }
}
