// Answers an engineer's questions.
import ./overlaps
import ./protocol { Query }
import ./report { Departures }
import ./runs { Run }
import ./state { State }
import ./terms { Count, Name, Number }
import ./traces { Request }

const max_pending_lines = 10_000

pub fn answer(state: State, query: Query) -> Text {
  match query {
    :list_traces => {
      traces = state.traces.traces.all().to_list()
      listing(traces.map(((name, trace)) => "{name} {trace.stage.name} {trace.size}"))
    }
    :list_runs => {
      runs = state.runs.runs.all().to_list()
      listing(runs.map(((name, run)) => "{name} {phase(state, name, run)} {run.trace}"))
    }
    :status(name) => status(state, name)
    :report(name) => report(state, name)
    :pending(name) => pending(state, name)
  }
}

fn listing(lines: List<Text>) -> Text { (["OK {lines.size}"] + lines).join("\n") }

fn phase(state: State, name: Name, run: Run) -> Str {
  if run.is_dropping { return "dropping" }
  if state.runs.is_done(name) { return "done" }
  if state.runs.is_paused(name) { return "paused" }
  if state.crew.size(name) < run.settings.drivers { return "waiting" }
  "running"
}

fn status(state: State, name: Name) -> Text {
  run = state.runs.run(name)
  fields: List<Text> = [
    "size={run.size}",
    "released={run.released}",
    "acknowledged={run.released - state.runs.open_count(name)}",
    "oldest={number_or_dash(state.runs.first_open(name))}",
    "break={number_or_dash(state.runs.next_breakpoint(name))}",
    "drivers={state.crew.size(name)}",
  ]
  "OK {phase(state, name, run)} {fields.join(" ")}"
}

fn number_or_dash(number: Number?) -> Text {
  if number is some(n) { "{n}" } else { "-" }
}

fn report(state: State, name: Name) -> Text {
  run = state.runs.run(name)

  // A departure after this point may yet turn out not to be the first.
  settled = if state.runs.first_open(name) is some(oldest) { oldest - 1 } else { run.released }
  outcomes = describe(state, run, run.report.outcomes, (request, seen) => {
    "traced={request.outcome} replayed={seen.outcome}"
  })

  timings = describe(state, run, run.report.timings, (request, seen) => {
    took = seen.took else panic("only a request that was timed can depart in its timing")
    "traced={request.duration()} replayed={took}"
  })

  lost = match run.report.overlaps {
    some(departures) => describe(state, run, departures, (_, missed) => "missed={missed}")
    none => "unknown"
  }

  listing([
    "settled {settled} of {run.size}",
    "outcomes {outcomes}",
    "timings {timings}",
    "overlaps {lost}",
  ])
}

fn describe<T: Copy + Equal>(
  state: State,
  run: Run,
  departures: Departures<T>,
  compare: fn(Request, T) -> Text,
) -> Text {
  (number, seen) = departures.first else return "departed=0"
  request = state.traces.request(run.trace, number)
  place = "first={number} session={request.session} start={request.start}"
  "departed={departures.count} {place} {compare(request, seen)}"
}

fn pending(state: State, name: Name) -> Text {
  run = state.runs.run(name)
  begun = overlaps.count_begun(state, name)
  listing(state.runs.lowest_open(name, max_pending_lines).map(number => {
    session = state.traces.request(run.trace, number).session
    "{number} {session} {standing(state, name, number, begun)}"
  }))
}

fn standing(state: State, name: Name, number: Number, begun: Count) -> Text {
  match state.crew.find(name, number)?.stage {
    none => "unassigned"
    some(:sent) => "sent"
    some(:held(_)) if overlaps.waits_for(state, name, number, begun) is some(other) =>
      "held waits={other}"
    // One that's held for nothing is in a large burst, and is about to be told.
    some(:held(_) | :finishing(_)) => "finishing"
  }
}
