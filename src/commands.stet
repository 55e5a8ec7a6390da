// Carries out an engineer's commands, and words their replies. Nothing here waits.
import ./causes
import ./protocol { Addition, Change, Steering }
import ./replay
import ./spreading
import ./state { State }
import ./terms { Name }

// Returns a line for each request, since some may be rejected and others not.
pub fn add_all(edit state: State, batch: [Addition]) -> Text {
  claim causes.justifies(none, old state, state)

  replies = batch.map(addition => {
    invariant causes.justifies(none, old state, state)

    add(edit state, addition)
  })

  replies.join("\n")
}

fn add(edit state: State, addition: Addition) -> Text {
  claim causes.justifies(none, old state, state)
  claim identical(state, State { ..old state, traces: state.traces })

  state.traces.add(addition.trace, addition.number, addition.request, addition.payload) catch e {
    return e.reply()
  }

  "OK"
}

pub fn apply(edit state: State, change: Change, now: MonotonicTime) -> Text {
  claim if succeeds { causes.justifies(:command(change), old state, state) }

  match change {
    :create_trace(name) => state.traces.create(name)
    :seal(name, size) => state.traces.seal(name, size)
    :create_run(run, trace, settings) => state.runs.create(state.traces, run, trace, settings)
    :steer(run, steering) => return steer(edit state, run, steering, now)
    :spread(run) => spreading.spread(edit state, run)
  }

  "OK"
}

fn steer(edit state: State, run: Name, steering: Steering, now: MonotonicTime) -> Text {
  claim if succeeds {
    causes.justifies(:command(:steer(run, steering)), old state, state)
  }

  var reply = "OK"
  match steering {
    :set_breakpoint(number) => state.runs.set_breakpoint(run, number)
    :clear_breakpoint(number) => state.runs.clear_breakpoint(run, number)
    :continue_from(number) => state.runs.continue_from(run, number)
    :set_speed(speed) => replay.set_speed(edit state, run, speed, now)
    :pause => reply = "OK {state.runs.pause(run)}"
  }

  // The proof is far quicker if it takes the command and the advance one at a time.
  spec steered = state
  prove causes.justifies(:command(:steer(run, steering)), old state, steered)
  replay.advance(edit state, run, now)
  proof causes.advancing_needs_no_cause(:steer(run, steering), old state, steered, state)
  reply
}
