// Helpers for the tests that work on the state directly, with no server. The trace is named "t",
// and its run "r".
import ./runs { Settings }
import ./state { State }
import ./terms { Micros, Name }
import ./traces { Request, Traces }

// By default, requests all overlap.
pub fn request_of(session: Name, start: Micros = 0, finish: Micros = 9) -> Request {
  Request { session, start, finish, outcome: "ok" }
}

// Adds a sealed trace, whose payloads are empty.
pub fn add_trace(edit traces: Traces, requests: [Request]) {
  traces.create("t")
  for index, request in requests { traces.add("t", index + 1, request, []) }

  traces.seal("t", requests.size)
}

// Adds a trace, and a run of it that's past its first breakpoint but has no drivers yet.
pub fn add_run(edit state: State, requests: [Request], settings: Settings = Settings {}) {
  add_trace(edit state.traces, requests)
  state.runs.create(state.traces, "r", "t", settings)
  if not requests.is_empty() { state.runs.continue_from("r", 1) }
}

pub fn state_with_run(requests: [Request], settings: Settings = Settings {}) -> State {
  var state = State {}
  add_run(edit state, requests, settings)
  state
}
