// Answers an engineer's questions.
import ./protocol { Query }
import ./state { State }
import ./terms { Name, Number }

pub fn answer(state: State, query: Query) -> Text {
  match query {
    :list_traces => {
      traces = state.traces.traces.all().to_list()
      listing(traces.map(((name, trace)) => "{name} {trace.stage.name} {trace.size}"))
    }
    :list_runs => {
      runs = state.runs.runs.all().to_list()
      listing(runs.map(((name, run)) => "{name} {phase(state, name)} {run.trace}"))
    }
    :status(name) => status(state, name)
  }
}

fn listing(lines: List<Text>) -> Text { (["OK {lines.size}"] + lines).join("\n") }

fn phase(state: State, name: Name) -> Str {
  if state.runs.is_done(name) { return "done" }
  if state.runs.is_paused(name) { return "paused" }
  "running"
}

fn status(state: State, name: Name) -> Text {
  run = state.runs.run(name)
  fields: List<Text> = [
    "size={run.size}",
    "released={run.released}",
    "acknowledged={run.released - state.runs.open_count(name)}",
    "oldest={number_or_dash(state.runs.first_open(name))}",
    "break={number_or_dash(state.runs.next_breakpoint(name))}",
  ]
  "OK {phase(state, name)} {fields.join(" ")}"
}

fn number_or_dash(number: Number?) -> Text {
  if number is some(n) { "{n}" } else { "-" }
}
