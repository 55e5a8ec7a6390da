import server/scenarios { write_bytes }
import ./fixtures { add_run, request_of }
import ./runs { Settings }
import ./scenes { create_run, send, with_server }

// Adds a trace "t" of three requests that overlap, and a run "r" that has handed them all out.
fn add_busy_run(edit state: State, driver: Int) {
  add_run(edit state, [request_of("s1"), request_of("s2"), request_of("s3")])
  replay.join(edit state, "r", driver, Clock.monotonic())
}

test "what's half dropped can't be used, and then its name starts afresh" {
  var state = State {}
  add_busy_run(edit state, driver: 1)

  mark(edit state, :run("r"))
  while sweep(edit state, :run("r"), 1) {
    expect not state.runs.is_done("r")
    expect replay.join(edit state, "r", 2, Clock.monotonic()) fails :missing
    expect state.runs.create(state.traces, "r", "t", Settings {}) fails :exists
    expect mark(edit state, :trace("t")) fails :in_use
  }

  mark(edit state, :trace("t"))
  while sweep(edit state, :trace("t"), 1) {
    expect state.traces.seal("t", 3) fails :missing
    expect state.runs.create(state.traces, "r", "t", Settings {}) fails :missing
  }

  add_busy_run(edit state, driver: 3)

  // These are the late sweeps of a second client that was dropping the old ones.
  expect not sweep(edit state, :run("r"), 9) and not sweep(edit state, :trace("t"), 9)
  expect state.runs.open_count("r") == 3 and state.traces.trace("t").size == 3
  expect state.crew.delivery_after("r", 3, 0) is some((1, first)) and not first.is_repeat
}

test "dropping a run dismisses its drivers, and frees its trace" with scenarios {
  with_server(() => {
    create_run(["ann 0 10 ok A"])
    expect send("driver", "CONTINUE r 1\nDRIVE r") == "OK\nOK\nREQUEST 1 ann A"
    expect send("engineer", "DROP TRACE t\nDROP RUN r\nDROP RUN r") == "ERR in_use\nOK\nERR missing"

    last = write_bytes("driver", "", 1s)
    expect last.bytes() == "DROPPED\n" and last.is_closed()
    expect send("engineer", "DROP TRACE t\nTRACES\nRUNS") == "OK\nOK 0\nOK 0"
  })
}
