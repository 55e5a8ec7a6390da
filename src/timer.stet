// The background task that advances each run when its alarm goes off.
import tasks
import ./holding
import ./replay
import ./state { change_even_if_full, database, State }
import ./terms { Count, Name }

// Other writers wait for a change, so one doesn't take on every run that's due.
const max_runs_per_change = 10

pub fn keep_time() {
  while not tasks.is_canceled() {
    serve_next_alarm() catch e {
      Log.line("can't advance the runs yet: {e}")
      _ = tasks.sleep(1s)
    }
  }
}

// It returns early if the earliest alarm changes.
fn serve_next_alarm() {
  alarm = earliest_alarm(database.state())
  delay = if alarm is some(time) { time - Clock.monotonic() } else { forever }
  if delay <= 0s {
    due = due_runs(database.state(), Clock.monotonic())
    return change_even_if_full((state, now) => advance_all(edit state, due, now))
  }

  news = database.watch(state => earliest_alarm(state) != alarm)
  _ = news.key.wait_until(delay, () => news.is_due())
}

fn earliest_alarm(state: State) -> MonotonicTime? { state.alarms.all().values().min() }

// A run whose alarm has gone off, and how many of its releases were on disk by then.
data Due { run: Name, saved: Count }

fn due_runs(state: State, now: MonotonicTime) -> List<Due> {
  due = state.alarms.all().to_list().filter(((_, time)) => time <= now)
  due
    .sorted_by(((_, time)) => time)
    .first_items(max_runs_per_change)
    .map(((run, _)) => Due { run, saved: state.runs.run(run).released })
}

fn advance_all(edit state: State, due: [Due], now: MonotonicTime) {
  claim if succeeds and (old state).is_valid() {
    state.goes_on_from(old state) and holding.only_frees(old state, state)
  }

  claim state.only_released_since(old state)

  for Due { run, saved } in due {
    invariant if (old state).is_valid() {
      state.goes_on_from(old state) and holding.only_frees(old state, state)
    }

    invariant state.only_released_since(old state)

    // It may have been dropped while this change waited.
    if not state.alarms.has(run) { continue }
    replay.note_saved(edit state, run, saved, now)
    replay.advance(edit state, run, now)
  }
}
