// Spreading sessions, mostly as the real server's drivers and engineer see it.
import tasks
import server/scenarios { close, kill, set_disk_fault, start, wait }
import ./fixtures { request_of, state_with_run }
import ./replay
import ./runs { Settings }
import ./scenes { command, create_run, receive, send, with_server }

with scenarios

// The pool's twelve requests are of sessions a to d in turn, and overlap in fours.
fn session(number: Int) -> Str { ["a", "b", "c", "d"][(number - 1) % 4] }
fn start_of(number: Int) -> Int { (number - 1) / 4 * 200 + (number - 1) % 4 * 10 }
fn finish_of(number: Int) -> Int { (number - 1) / 4 * 200 + 100 }

fn requests(numbers: [Int]) -> Text { numbers.map(n => "REQUEST {n} {session(n)} p").join("\n") }
fn oks(numbers: [Int]) -> Text { numbers.map(n => "OK {n}").join("\n") }

fn join(driver: Str) { expect send(driver, "DRIVE r") == "OK" }

fn acknowledge(driver: Str, numbers: [Int], then: Str = "") {
  lines = numbers.map(n => "ACK {n} ok {finish_of(n) - start_of(n)}")
  expect send(driver, lines.join("\n")) == "{oks(numbers)}{then}"
}

fn create_pool(overlaps: Str) {
  trace = List.filled_by(12, i => "{session(i + 1)} {start_of(i + 1)} {finish_of(i + 1)} ok p")
  create_run(trace, "speed=max overlaps={overlaps}")
  for number in [5, 9] { command("BREAK r {number}") }
}

// Stops at request 5, with every session on driver A.
fn with_pool(scene: fn()) {
  with_server(() => {
    create_pool("free")
    join("A")
    command("CONTINUE r 1")
    expect receive("A") == requests([1, 2, 3, 4])
    acknowledge("A", [1, 2, 3, 4])
    scene()
  })
}

test "without a SPREAD, a late driver gets nothing" {
  with_pool(() => {
    join("B")
    command("CONTINUE r 5")
    expect receive("A") == requests([5, 6, 7, 8]) and receive("B") == ""
  })
}

test "after a SPREAD, sessions that are free to move are shared with a late driver" {
  with_pool(() => {
    joins_first = each(true, false)
    if joins_first { join("B") }
    status = "OK paused size=12 released=4 acknowledged=4 oldest=- break=5 drivers="
      + if joins_first { "2" } else { "1" }
    expect send("engineer", "STATUS r\nSPREAD r\nSTATUS r") == "{status}\nOK\n{status}"

    if not joins_first { join("B") }
    expect receive("A") == "" and receive("B") == ""
    share_5_to_8()
    acknowledge("A", [5, 7])
    acknowledge("B", [6, 8])

    command("CONTINUE r 9")
    expect receive("A") == requests([9, 11]) and receive("B") == requests([10, 12])
  })
}

fn share_5_to_8() {
  command("CONTINUE r 5")
  expect receive("A") == "{requests([5])}\nMOVED b\n{requests([7])}\nMOVED d"
  expect receive("B") == requests([6, 8])
}

test "a second SPREAD starts afresh" {
  with_pool(() => {
    join("B")
    command("SPREAD r")
    share_5_to_8()
    acknowledge("A", [5, 7])
    acknowledge("B", [6, 8])

    join("C")
    for line in ["SPREAD r", "SPREAD r", "CONTINUE r 9"] { command(line) }

    expect receive("A") == "{requests([9])}\nMOVED c\n{requests([12])}"
    expect receive("B") == "{requests([10])}\nMOVED d"
    expect receive("C") == requests([11])
  })
}

// Begins each request, and expects them all to be freed by the last.
fn begin_the_rest(driver: Str, numbers: [Int]) {
  finishes = numbers.map(n => "FINISH {n}").join("\n")
  expect send(driver, numbers.map(n => "BEGUN {n}").join("\n")) == "{oks(numbers)}\n{finishes}"
}

test "a holding run is spread in the same way, and loses no overlap" {
  with_server(() => {
    create_pool("hold")
    expect send("A", "DRIVE r") == "OK hold"
    command("CONTINUE r 1")
    expect receive("A") == requests([1, 2, 3, 4])
    begin_the_rest("A", [1, 2, 3, 4])
    acknowledge("A", [1, 2, 3, 4])

    expect send("B", "DRIVE r") == "OK hold"
    command("SPREAD r")
    share_5_to_8()
    expect send("A", "BEGUN 5\nBEGUN 7") == oks([5, 7])
    begin_the_rest("B", [6, 8])
    expect receive("A") == "FINISH 5\nFINISH 7"
    acknowledge("A", [5, 7])
    acknowledge("B", [6, 8])
    expect send("engineer", "REPORT r").ends_with("\noverlaps departed=0")
  })
}

// The sessions pass to the heir, and stay there though another driver joins.
fn keeps_the_rest(heir: Str, engineer: Str) {
  expect send(engineer, "CONTINUE r 5") == "OK"
  expect receive(heir) == requests([5, 6, 7, 8])
  acknowledge(heir, [5, 6, 7, 8])
  join("latecomer")
  expect send(engineer, "CONTINUE r 9") == "OK"
  expect receive(heir) == requests([9, 10, 11, 12]) and receive("latecomer") == ""
}

test "a session whose driver goes after a SPREAD is dealt just once" {
  with_pool(() => {
    join("B")
    command("SPREAD r")
    close("A")
    wait(1s)
    expect send("engineer", "STATUS r").ends_with(" drivers=1")
    keeps_the_rest("B", "engineer")
  })
}

test "a SPREAD doesn't outlast a restart" {
  with_pool(() => {
    join("B")
    command("SPREAD r")
    kill()
    start([])
    join("C")
    keeps_the_rest("C", "later")
  })
}

test "only an engineer can spread, and can in any phase" {
  with_pool(() => {
    expect send("engineer", "SPREAD nope\nSPREAD\nSPREAD r now") == "ERR missing\nERR bad\nERR bad"
    expect send("A", "SPREAD r") == "ERR unknown"

    for line in ["SPREAD r", "CONTINUE r 5"] { command(line) }

    expect receive("A") == requests([5, 6, 7, 8])
    acknowledge("A", [5, 6, 7, 8])
    command("CONTINUE r 9")
    expect receive("A") == requests([9, 10, 11, 12])
    command("SPREAD r")
    acknowledge("A", [9, 10, 11, 12], then: "\nDONE")
    command("SPREAD r")

    for line in ["REPLAY idle t", "CONTINUE idle 1", "SPREAD idle"] { command(line) }

    expect send("engineer", "RUNS") == "OK 2\nidle waiting t\nr done t"
  })
}

test "a run can be spread while the disk is full" {
  with_pool(() => {
    join("B")
    set_disk_fault(:full)
    expect send("other", "TRACE more") == "ERR no_room"
    command("SPREAD r")
    set_disk_fault(:ok)
    wait(10s)
    share_5_to_8()
  })
}

test "a session with a request still open stays, and moves as soon as it has none" {
  with_server(() => {
    // Each of Ann's requests overlaps all the others.
    create_run(["bo 0 0 ok p"] + List.filled_by(4, i => "ann {i} 100 ok p") + ["bo 5 100 ok p"])
    for number in [3, 5] { command("BREAK r {number}") }

    expect send("A", "CONTINUE r 1\nDRIVE r") == "OK\nOK\nREQUEST 1 bo p"
    expect send("A", "ACK 1 ok") == "OK 1\nREQUEST 2 ann p"
    join("B")
    for line in ["SPREAD r", "CONTINUE r 3"] { command(line) }

    expect receive("A") == "REQUEST 3 ann p\nREQUEST 4 ann p" and receive("B") == ""
    expect send("A", "ACK 2 ok\nACK 3 ok\nACK 4 ok") == oks([2, 3, 4])

    // Ann is dealt only now, and so is the first to be counted.
    command("CONTINUE r 5")
    expect receive("A") == "REQUEST 5 ann p\nMOVED bo" and receive("B") == "REQUEST 6 bo p"
  })
}

test "a session that comes back does so after its MOVED" {
  with_pool(() => {
    join("B")
    for line in ["SPREAD r", "CONTINUE r 5"] { command(line) }

    expect receive("B") == requests([6, 8])
    close("B")
    expect "{receive("A")}\n{receive("A")}".trim_end()
      == "REQUEST 5 a p\nMOVED b\nREQUEST 7 c p\nMOVED d\nREPEAT 6 b p\nREPEAT 8 d p"
  })
}

test "a move that can't be saved isn't announced, and is made later" {
  with_pool(() => {
    join("B")
    command("SPREAD r")
    set_disk_fault(:full)
    expect send("other", "CONTINUE r 5") == "ERR no_room"
    expect receive("A") == "" and receive("B") == ""
    set_disk_fault(:ok)
    wait(10s)
    share_5_to_8()
  })
}

// Acknowledges that many requests, from `first` on, and returns the last line of the reply.
fn acknowledge_many(driver: Str, first: Int, count: Int) -> Text {
  reply = send(driver, List.filled_by(count, i => "ACK {first + i} ok").join("\n"))
  reply.cut_last('\n').1 else reply
}

test "a driver that's behind when the run ends still gets its MOVED lines" {
  // Those lines are several times what a connection holds.
  size = 1_000
  pooled = List.filled_by(size, i => "{i}".pad_end(255, 'x'))
  with_server(() => {
    create_run(
      pooled.map(name => "{name} 0 1 ok p")
        + List.filled_by(size, i => "new{i} 2 3 ok p")
        + pooled.map(name => "{name} 4 5 ok p"),
      "speed=max",
    )
    for number in [size + 1, 2 * size + 1] { command("BREAK r {number}") }

    _ = send("A", "CONTINUE r 1\nDRIVE r")
    expect acknowledge_many("A", 1, size) == "OK {size}"

    // A is dealt so many new sessions that all the pooled ones then go to B.
    for line in ["SPREAD r", "CONTINUE r {size + 1}"] { command(line) }

    _ = receive("A")
    expect acknowledge_many("A", size + 1, size) == "OK {2 * size}"
    join("B")
    command("CONTINUE r {2 * size + 1}")
    _ = receive("B")
    expect acknowledge_many("B", 2 * size + 1, size) == "DONE"
    expect receive("A") == pooled.map(name => "MOVED {name}\n").join("") + "DONE"
  })
}

test "a SPREAD that races a CONTINUE deals each session once, before or after it" {
  with_pool(() => {
    join("B")
    replies = simulate(only: [], () => {
      tasks.all(() => send("engineer", "SPREAD r"), () => send("other", "CONTINUE r 5"))
    })

    expect replies == ("OK", "OK")
    (a, b) = (receive("A"), receive("B"))
    if b == "" {
      expect a == requests([5, 6, 7, 8])
      acknowledge("A", [5, 6, 7, 8])
    } else {
      expect a == "REQUEST 5 a p\nMOVED b\nREQUEST 7 c p\nMOVED d" and b == requests([6, 8])
      acknowledge("A", [5, 7])
      acknowledge("B", [6, 8])
    }

    command("CONTINUE r 9")
    expect receive("B") == requests([10, 12])
    expect receive("A")
      == if b == "" { "REQUEST 9 a p\nMOVED b\nREQUEST 11 c p\nMOVED d" } else { requests([9, 11]) }
  })
}

test "a session whose last ACK races its next request moves only if the ACK came first" {
  with_server(() => {
    create_run(["bo 0 9 ok p", "ann 0 9 ok p", "cy 1 9 ok p", "bo 2 9 ok p"], "speed=max")
    for number in [3, 4] { command("BREAK r {number}") }

    expect send("A", "CONTINUE r 1\nDRIVE r") == "OK\nOK\nREQUEST 1 bo p\nREQUEST 2 ann p"
    join("B")
    for line in ["SPREAD r", "CONTINUE r 3"] { command(line) }

    expect receive("A") == "REQUEST 3 cy p"
    (continued, reply) = simulate(only: [], () => {
      tasks.all(() => send("engineer", "CONTINUE r 4"), () => send("A", "ACK 1 ok"))
    })

    (a, b) = ("{reply}\n{receive("A")}".trim_end(), receive("B"))
    expect continued == "OK"
    expect (a == "OK 1\nMOVED bo" and b == "REQUEST 4 bo p")
      or (a is "OK 1\nREQUEST 4 bo p" | "REQUEST 4 bo p\nOK 1" and b == "")
  })
}

// ## The index, with no server

test "a session that's open in a run too wide for one batch stays with its driver" {
  size = 2 * requests_per_batch + 1
  trace = List.filled_by(2 * size, i => request_of("s{i % size}"))
  var state = state_with_run(trace, Settings { speed: :max })
  state.runs.set_breakpoint("r", size + 1)
  replay.join(edit state, "r", 1, Clock.monotonic())
  release_all(edit state)

  // The requests may change hands between two batches.
  expect index_batch(edit state, "r")
  owner = each(1, 2)
  if owner == 2 {
    replay.leave(edit state, "r", 1, Clock.monotonic())
    replay.join(edit state, "r", 2, Clock.monotonic())
    release_all(edit state)
  }

  replay.join(edit state, "r", 3, Clock.monotonic())
  spread(edit state, "r")
  state.runs.continue_from("r", size + 1)
  release_all(edit state)
  for number in 1..=2 * size { expect state.crew.driver_of("r", number) == owner }
}

fn release_all(edit state: State) {
  for _ in 0..3 { replay.advance(edit state, "r", Clock.monotonic()) }
}
