// The background task that advances each run when its alarm goes off.
import tasks
import ./replay
import ./state { change_even_if_full, database, State }

// Other writers wait for a change, so one doesn't take on every run that's due.
const max_runs_per_change = 10

pub fn keep_time() {
  while not tasks.is_canceled() {
    serve_next_alarm() catch e {
      Log.line("can't advance the runs yet: {e}")
      _ = tasks.sleep(1s)
    }
  }
}

// It returns early if the earliest alarm changes.
fn serve_next_alarm() {
  alarm = earliest_alarm(database.state())
  delay = if alarm is some(time) { time - Clock.monotonic() } else { forever }
  if delay <= 0s { return change_even_if_full(advance_due_runs) }

  news = database.watch(state => earliest_alarm(state) != alarm)
  _ = news.key.wait_until(delay, () => news.is_due())
}

fn earliest_alarm(state: State) -> MonotonicTime? { state.alarms.all().values().min() }

fn advance_due_runs(edit state: State, now: MonotonicTime) {
  claim if succeeds and (old state).is_valid() { state.goes_on_from(old state) }
  claim state.only_released_since(old state)

  due = state.alarms.all().to_list().filter(((_, time)) => time <= now)
  for (run, _) in due.sorted_by(((_, time)) => time).first_items(max_runs_per_change) {
    invariant if (old state).is_valid() { state.goes_on_from(old state) }
    invariant state.only_released_since(old state)

    replay.advance(edit state, run, now)
  }
}
