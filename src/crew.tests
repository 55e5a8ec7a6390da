import sim
import tasks
import ./fixtures { add_trace, request_of }
import ./traces { Traces }

fn crew_of(size: Int) -> Crew {
  var crew = Crew()
  for id in 1..=size { crew.join("r", id) }

  crew
}

// Returns a trace named "t", whose requests are of these sessions.
fn trace_of(sessions: [Name]) -> Traces {
  var traces = Traces()
  add_trace(edit traces, sessions.map(session => request_of(session)))
  traces
}

fn Crew.give(edit self, traces: Traces, number: Number, run: Name = "r", is_repeat: Bool = false) {
  @assign(
    run,
    number,
    traces.request("t", number).session,
    TraceView { traces, name: "t" },
    is_repeat,
  )
}

// Returns the connected driver that has the session.
fn Crew.owner(self, traces: Traces, run: Name, session: Name) -> DriverId? {
  id = try @owners.get(run, session, TraceView { traces, name: "t" })?.driver
  if @drivers.has((run, id)) { id } else { none }
}

// Returns the numbers of a driver's requests, in the order that it gets them.
fn Crew.queue_of(self, id: DriverId, run: Name = "r") -> List<Int> {
  var numbers = List<Int>(), turn = 0
  while @delivery_after(run, id, turn) is some((number, delivery)) {
    numbers.push(number)
    turn = delivery.turn
  }

  numbers
}

test "sessions are shared out evenly, and each stays with its driver" {
  traces = trace_of(["ann", "ann", "bo", "cy", "bo", "cy", "di"])
  var crew = crew_of(2)
  for number in 1..=5 { crew.give(traces, number) }

  expect crew.queue_of(1) == [1, 2, 4] and crew.queue_of(2) == [3, 5]

  crew.join("r", 3)
  crew.forget_delivery("r", 4)
  crew.give(traces, 6)
  crew.give(traces, 7)
  expect crew.queue_of(1) == [1, 2, 6] and crew.queue_of(3) == [7]
}

test "a driver that leaves has no sessions and no requests" {
  traces = trace_of(["ann"])
  var crew = crew_of(2)
  crew.give(traces, 1)
  expect crew.owner(traces, "r", "ann") == 1 and crew.driver_of("r", 1) == 1

  crew.leave("r", 1)
  expect crew.owner(traces, "r", "ann") is none and crew.driver_of("r", 1) is none

  crew.give(traces, 1, is_repeat: true)
  expect crew.owner(traces, "r", "ann") == 2 and crew.driver_of("r", 1) == 2
}

// Returns the requests of a driver that joins after driver 1 has left with one open.
fn queue_of_newcomer(id: DriverId) -> List<Int> {
  traces = trace_of(["ann"])
  var crew = crew_of(1)
  crew.give(traces, 1)
  crew.leave("r", 1)
  crew.join("r", id)
  crew.queue_of(id)
}

test "a driver can't join under an id that would give it another's requests" {
  expect queue_of_newcomer(2) == []
  sim.allow_panics(1)
  expect tasks.isolated(() => queue_of_newcomer(1)) fails tasks.StopReport { .. }
}

test "a driver gets only its own run's requests" {
  traces = trace_of(["ann", "bo", "ann"])
  var crew = crew_of(1)
  crew.join("r2", 2)
  crew.give(traces, 1)
  crew.give(traces, 2)
  crew.give(traces, 3, "r2")
  expect crew.queue_of(1) == [1, 2] and crew.queue_of(2, "r2") == [3]
  expect crew.queue_of(2) == []

  crew.dismiss_all("r")
  expect crew.size("r") == 0 and crew.size("r2") == 1
}

// Returns the driver that gets the request, which acknowledges it at once.
fn Crew.play(edit self, traces: Traces, number: Number, run: Name = "r") -> DriverId? {
  @give(traces, number, run)
  id = @driver_of(run, number)
  @forget_delivery(run, number)
  id
}

test "a spread session is dealt at its first request that finds no other open, and only then" {
  traces = trace_of(["ann", "ann", "ann", "bo", "ann", "ann"])
  var crew = crew_of(1)
  crew.note_indexed("r", 6)
  for number in [1, 2] { crew.give(traces, number) }

  crew.join("r", 2)
  crew.spread("r")
  crew.forget_delivery("r", each(1, 2))
  expect crew.play(traces, 3) == 1

  // That added to no count, so driver 1 is still the first choice.
  crew.give(traces, 4)
  expect crew.driver_of("r", 4) == 1

  for number in [1, 2] { crew.forget_delivery("r", number) }

  expect crew.play(traces, 5) == 2
  crew.join("r", 3)
  expect crew.play(traces, 6) == 2
}

test "a session that's first dealt after a SPREAD isn't dealt again" {
  traces = trace_of(["ann", "ann"])
  var crew = crew_of(2)
  crew.spread("r")
  expect crew.play(traces, 1) == 1 and crew.play(traces, 2) == 1
}

test "a SPREAD leaves other runs alone" {
  traces = trace_of(["ann", "ann", "bo"])
  var crew = crew_of(1)
  for id in [2, 3] { crew.join("r2", id) }

  expect crew.play(traces, 1, "r2") == 2
  crew.spread("r")
  expect crew.play(traces, 2, "r2") == 2 and crew.play(traces, 3, "r2") == 3
}

test "a MOVED line outlasts its run, until its driver's are forgotten" {
  traces = trace_of(["ann", "bo", "cy", "di", "ann", "bo", "cy", "di"])
  var crew = crew_of(1)
  for number in 1..=4 { _ = crew.play(traces, number) }

  crew.join("r", 2)
  crew.spread("r")
  for number in 5..=8 { _ = crew.play(traces, number) }

  crew.dismiss_all("r")
  expect not crew.sweep("r", 9) and not crew.forget_moves(2, 9)
  expect crew.move_at(1, 6) == "bo" and crew.move_at(1, 8) == "di" and crew.moves.size() == 2

  while crew.forget_moves(1, 1) {}

  expect crew.moves.size() == 0
}
