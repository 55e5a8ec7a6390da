import sim
import tasks

fn crew_of(size: Int) -> Crew {
  var crew = Crew()
  for id in 1..=size { crew.join("r", id) }

  crew
}

// Returns the connected driver that has the session.
fn Crew.owner(self, run: Name, session: Name) -> DriverId? {
  id = try @owners.get((run, session))?.driver
  if @drivers.has((run, id)) { id } else { none }
}

// Returns the numbers of a driver's requests, in the order that it gets them.
fn Crew.line_of(self, id: DriverId, run: Name = "r") -> List<Int> {
  var numbers = List<Int>(), turn = 0
  while @delivery_after(run, id, turn) is some((number, delivery)) {
    numbers.push(number)
    turn = delivery.turn
  }

  numbers
}

test "sessions are shared out evenly, and each stays with its driver" {
  var crew = crew_of(2)
  for index, session in ["ann", "ann", "bo", "cy", "bo"] {
    crew.assign("r", index + 1, session, false)
  }

  expect crew.line_of(1) == [1, 2, 4] and crew.line_of(2) == [3, 5]

  crew.join("r", 3)
  crew.finish("r", 4)
  crew.assign("r", 6, "cy", false)
  crew.assign("r", 7, "di", false)
  expect crew.line_of(1) == [1, 2, 6] and crew.line_of(3) == [7]
}

test "a driver that leaves has no sessions and no requests" {
  var crew = crew_of(2)
  crew.assign("r", 1, "ann", false)
  expect crew.owner("r", "ann") == 1 and crew.holder("r", 1) == 1

  crew.leave("r", 1)
  expect crew.owner("r", "ann") is none and crew.holder("r", 1) is none

  crew.assign("r", 1, "ann", true)
  expect crew.owner("r", "ann") == 2 and crew.holder("r", 1) == 2
}

// Returns the requests of a driver that joins after driver 1 has left with one open.
fn line_of_newcomer(id: DriverId) -> List<Int> {
  var crew = crew_of(1)
  crew.assign("r", 1, "ann", false)
  crew.leave("r", 1)
  crew.join("r", id)
  crew.line_of(id)
}

test "a driver can't join under an id that would give it another's requests" {
  expect line_of_newcomer(2) == []
  sim.allow_panics(1)
  expect tasks.isolated(() => line_of_newcomer(1)) fails tasks.StopReport { .. }
}

test "a driver gets only its own run's requests" {
  var crew = crew_of(1)
  crew.join("r2", 2)
  crew.assign("r", 1, "ann", false)
  crew.assign("r", 2, "bo", false)
  crew.assign("r2", 3, "ann", false)
  expect crew.line_of(1) == [1, 2] and crew.line_of(2, "r2") == [3]
  expect crew.line_of(2) == []

  crew.dismiss_all("r")
  expect crew.size("r") == 0 and crew.size("r2") == 1
}

// Returns the driver that gets the request, which acknowledges it at once.
fn Crew.play(edit self, number: Number, session: Name, run: Name = "r") -> DriverId? {
  @assign(run, number, session, false)
  id = @holder(run, number)
  @finish(run, number)
  id
}

test "a spread session is dealt at its first request that finds no other open, and only then" {
  var crew = crew_of(1)
  crew.note_indexed("r", 6)
  for number in [1, 2] { crew.assign("r", number, "ann", false) }

  crew.join("r", 2)
  crew.spread("r")
  crew.finish("r", each(1, 2))
  expect crew.play(3, "ann") == 1

  // That added to no count, so driver 1 is still the first choice.
  crew.assign("r", 4, "bo", false)
  expect crew.holder("r", 4) == 1

  for number in [1, 2] { crew.finish("r", number) }

  expect crew.play(5, "ann") == 2
  crew.join("r", 3)
  expect crew.play(6, "ann") == 2
}

test "a session that's first dealt after a SPREAD isn't dealt again" {
  var crew = crew_of(2)
  crew.spread("r")
  expect crew.play(1, "ann") == 1 and crew.play(2, "ann") == 1
}

test "a SPREAD leaves other runs alone" {
  var crew = crew_of(1)
  for id in [2, 3] { crew.join("r2", id) }

  expect crew.play(1, "ann", "r2") == 2
  crew.spread("r")
  expect crew.play(2, "ann", "r2") == 2 and crew.play(3, "bo", "r2") == 3
}

test "a MOVED line outlasts its run, until its driver's are forgotten" {
  var crew = crew_of(1)
  for index, session in ["ann", "bo", "cy", "di"] { _ = crew.play(index + 1, session) }

  crew.join("r", 2)
  crew.spread("r")
  for index, session in ["ann", "bo", "cy", "di"] { _ = crew.play(index + 5, session) }

  crew.dismiss_all("r")
  expect not crew.sweep("r", 9) and not crew.forget_moves(2, 9)
  expect crew.move_at(1, 6) == "bo" and crew.move_at(1, 8) == "di" and crew.moves.size() == 2

  while crew.forget_moves(1, 1) {}

  expect crew.moves.size() == 0
}
