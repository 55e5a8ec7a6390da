// Carries out an engineer's commands, and words their replies. Nothing here waits.
import ./protocol { Addition, Change, Query }
import ./state { State }

// Returns a line for each request, since some may be rejected and others not.
pub fn add_all(edit state: State, batch: [Addition]) -> Text {
  batch.map(addition => add(edit state, addition)).join("\n")
}

fn add(edit state: State, addition: Addition) -> Text {
  state.traces.add(addition.trace, addition.number, addition.request, addition.payload) catch e {
    return "ERR {e.name}"
  }

  "OK"
}

pub fn apply(edit state: State, change: Change) -> Text {
  match change {
    :create_trace(name) => state.traces.create(name)
    :seal(name, size) => state.traces.seal(name, size)
  }

  "OK"
}

pub fn answer(state: State, query: Query) -> Text {
  match query {
    :list_traces => {
      traces = state.traces.traces.all().to_list()
      listing(traces.map(((name, trace)) => "{name} {trace.stage.name} {trace.size}"))
    }
  }
}

fn listing(lines: List<Text>) -> Text { (["OK {lines.size}"] + lines).join("\n") }
