import ./fixtures { request_of, state_with_run }
import ./replay
import ./runs { Settings }

test "a session that's open in a run too wide for one batch stays with its driver" {
  size = 2 * requests_per_batch + 1
  trace = List.filled_by(2 * size, i => request_of("s{i % size}"))
  var state = state_with_run(trace, Settings { speed: :max })
  state.runs.set_breakpoint("r", size + 1)
  replay.join(edit state, "r", 1, Clock.monotonic())
  release_all(edit state)

  // The requests may change hands between two batches.
  expect index_batch(edit state, "r")
  owner = each(1, 2)
  if owner == 2 {
    replay.leave(edit state, "r", 1, Clock.monotonic())
    replay.join(edit state, "r", 2, Clock.monotonic())
    release_all(edit state)
  }

  replay.join(edit state, "r", 3, Clock.monotonic())
  spread(edit state, "r")
  state.runs.continue_from("r", size + 1)
  release_all(edit state)
  for number in 1..=2 * size { expect state.crew.holder("r", number) == owner }
}

fn release_all(edit state: State) {
  for _ in 0..3 { replay.advance(edit state, "r", Clock.monotonic()) }
}
