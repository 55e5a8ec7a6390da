import ./fixtures { request_of, state_with_run }
import ./runs { Settings }

const as_traced = Observation { outcome: "ok", took: 9 }

fn now() -> MonotonicTime { Clock.monotonic() }

// Starts a run named "r". Its trace has five requests that overlap, and then one that doesn't.
fn started(settings: Settings) -> State {
  overlapping = ["ann", "bo", "ann", "bo", "ann"].map(session => request_of(session))
  state_with_run(overlapping + [request_of("ann", 10, 11)], settings)
}

// Returns a driver's requests in the order that it gets them, with a star after each repeat.
fn queue_of(state: State, id: DriverId) -> Text {
  var words = List<Text>(), turn = 0
  while next_to_send(state, "r", id, turn) is some((number, delivery)) {
    words.push(if delivery.is_repeat { "{number}*" } else { "{number}" })
    turn = delivery.turn
  }

  words.join(" ")
}

test "nothing goes out until the run has as many drivers as it asked for" {
  var state = started(Settings { speed: :max, drivers: 2 })
  join(edit state, "r", 1, now())
  expect queue_of(state, 1) == ""

  join(edit state, "r", 2, now())
  expect queue_of(state, 1) == "1 3 5" and queue_of(state, 2) == "2 4"
}

test "a driver's open requests pass to the others when it leaves, ahead of new ones" {
  var state = started(Settings { speed: :max, drivers: 2 })
  state.runs.set_breakpoint("r", 5)
  for id in [1, 2] { join(edit state, "r", id, now()) }

  acknowledge(edit state, "r", 1, 1, as_traced)
  leave(edit state, "r", 1, now())
  state.runs.continue_from("r", 5)
  advance(edit state, "r", now())
  expect queue_of(state, 2) == "2 4"

  join(edit state, "r", 3, now())
  expect queue_of(state, 3) == "3* 5" and queue_of(state, 2) == "2 4"
}

test "only the driver that has a request can acknowledge it" {
  var state = started(Settings { speed: :max })
  for id in [1, 2] { join(edit state, "r", id, now()) }

  expect acknowledge(edit state, "r", 2, 1, as_traced) fails :unsent
  leave(edit state, "r", 1, now())
  advance(edit state, "r", now())
  expect acknowledge(edit state, "r", 1, 1, as_traced) fails :unsent
  expect acknowledge(edit state, "r", 2, 1, as_traced) succeeds
}

test "the drivers are dismissed at the last acknowledgment" {
  var state = started(Settings { speed: :max })
  join(edit state, "r", 1, now())
  for number in 1..=6 {
    expect state.crew.size("r") == 1
    acknowledge(edit state, "r", 1, number, as_traced)
    advance(edit state, "r", now())
  }

  expect state.crew.size("r") == 0
}

test "a slow save after a change of speed doesn't replay a gap that has already gone by" {
  requests = [0, 3_600_000_000, 3_601_000_000].map(start => request_of("ann", start, 4_000_000_000))
  var state = state_with_run(requests, Settings { speed: :max })
  state.runs.set_breakpoint("r", 3)
  began = now()
  join(edit state, "r", 1, began)
  set_speed(edit state, "r", :percent(100), began)

  state.runs.continue_from("r", 3)
  advance(edit state, "r", began + 5s)
  expect queue_of(state, 1) == "1 2 3"
}

// Starts a holding run of requests that all overlap, and have these finishes. Drivers 1 and 2 take
// turns at them, and have begun them all. A third driver is idle.
fn all_begun(finishes: [Micros]) -> State {
  requests = List.filled_by(finishes.size, i => request_of("s{i % 2}", 0, finishes[i]))
  var state = state_with_run(requests, Settings { speed: :max, drivers: 3, overlaps: :hold })
  for id in 1..=3 { join(edit state, "r", id, now()) }

  ring_alarms(edit state)
  for index in 0..finishes.size { begin(edit state, "r", 1 + index % 2, index + 1) }

  state
}

// Does the timer's job.
fn ring_alarms(edit state: State) {
  while state.alarms.has("r") {
    note_saved(edit state, "r", state.runs.run("r").released, now())
    advance(edit state, "r", now())
  }
}

fn finishes_of(state: State, id: DriverId) -> List<Int> {
  var numbers = List<Int>(), last = 0
  while state.crew.finish_after("r", id, last) is some((number, turn)) {
    numbers.push(number)
    last = turn
  }

  numbers
}

test "a burst too large for one change is all freed in order, even while the run waits" {
  finishes: List<Micros> = List.filled_by(2 * max_steps_per_change + 1, i => 9 - i % 7)
  var state = all_begun(finishes)
  leave(edit state, "r", 3, now())
  ring_alarms(edit state)
  expect state.crew.size("r") == 2

  for id in [1, 2] {
    numbers = List.filled_by(finishes.size, i => i + 1).filter(number => number % 2 == id % 2)
    expect finishes_of(state, id) == numbers.sorted_by(number => (finishes[number - 1], number))
  }
}

test "the rest of a burst is held again if a driver goes partway through it" {
  var state = all_begun(List.filled(max_steps_per_change + 2, 9))
  free_held(edit state, "r", now())
  leave(edit state, "r", 2, now())
  ring_alarms(edit state)
  expect finishes_of(state, 1).size == max_steps_per_change / 2
}

test "a FINISH excuses a lost overlap only if it was sent" {
  var state = all_begun([9, 9])
  free_held(edit state, "r", now())
  leave(edit state, "r", 2, now())
  (last_finish, first) = each((0, some((1, 2))), (1, none))
  acknowledge(edit state, "r", 1, 1, as_traced, last_finish)
  expect state.runs.run("r").report.overlaps?.first == first
}
