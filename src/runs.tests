import ./fixtures { request_of, state_with_run }
import ./terms { max_micros }

// A run named "r", of a trace with these starts and finishes.
data Fixture { traces: Traces, runs: Runs }

fn fixture(spans: [(Micros, Micros)]) -> Fixture {
  state = state_with_run(spans.map(((start, finish)) => request_of("a", start, finish)))
  Fixture { traces: state.traces, runs: state.runs }
}

// Releases all that may go out, and returns their numbers.
fn Fixture.release(edit self) -> List<Int> {
  var numbers = List<Int>()
  while @runs.release_next(@traces, "r", max_micros) is :released(number, _) {
    numbers.push(number)
  }

  numbers
}

fn Fixture.acknowledge(edit self, number: Number) -> List<Int> {
  @runs.acknowledge(@traces, "r", number, Observation { outcome: "ok", took: 0 })
  @release()
}

test "a request waits for those that finished before it, and not for those that it overlapped" {
  var it = fixture([(0, 100), (1, 10), (2, 12), (20, 30), (101, 102)])
  expect it.release() == [1, 2, 3]
  expect it.acknowledge(3) == []
  expect it.acknowledge(2) == [4]
  expect it.acknowledge(4) == []
  expect it.acknowledge(1) == [5]
  expect not it.runs.is_done("r")
  expect it.acknowledge(5) == []
  expect it.runs.is_done("r")
}

test "requests that only touch, or take no time, go out one after another" {
  var it = fixture([(0, 5), (5, 5), (5, 5), (5, 9), (5, 5)])
  expect it.release() == [1]
  expect it.acknowledge(1) == [2]
  expect it.acknowledge(2) == [3]
  expect it.acknowledge(3) == [4, 5]
}

test "only an open request can be acknowledged" {
  var it = fixture([(0, 5), (6, 9)])
  expect it.release() == [1]
  expect it.acknowledge(2) fails :unsent
  expect it.acknowledge(1) == [2]
  expect it.acknowledge(1) fails :unsent
}

test "two runs of one trace don't wait for each other" {
  var it = fixture([(0, 5), (6, 9)])
  it.runs.create(it.traces, "r2", "t", Settings {})
  it.runs.continue_from("r2", 1)
  expect it.runs.release_next(it.traces, "r2", max_micros) is :released(1, _)
  expect it.release() == [1]
  expect it.acknowledge(1) == [2]
  expect it.runs.release_next(it.traces, "r2", max_micros) is :blocked
}

test "a run of an empty trace is done at once" { expect fixture([]).runs.is_done("r") }

test "a breakpoint blocks its request and the later ones, even if they all overlap" {
  var it = fixture([(0, 9), (0, 9), (0, 9), (0, 9)])
  for number in [2, 4] { it.runs.set_breakpoint("r", number) }
  expect it.runs.continue_from("r", 2) fails :running
  expect it.release() == [1]
  expect it.acknowledge(1) == []

  it.runs.continue_from("r", 2)
  expect it.release() == [2, 3]
  expect it.runs.continue_from("r", 2) fails :running
  expect it.release() == []
}

test "it's too late to stop before a request that has gone out" {
  var it = fixture([(0, 5), (6, 9)])
  expect it.release() == [1]
  expect it.runs.set_breakpoint("r", 1) fails :passed
  expect it.runs.set_breakpoint("r", 3) fails :missing

  expect it.runs.pause("r") == 2
  expect it.acknowledge(1) == []
  it.runs.clear_breakpoint("r", 2)
  expect it.release() == [2]
  expect it.runs.pause("r") fails :passed
}
