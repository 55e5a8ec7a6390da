// Spreading sessions, as the real server's drivers and engineer see it.
import server/scenarios { close, kill, set_disk_fault, start, wait }
import ./scenes { create_run, receive, send, with_server }

with scenarios

// The pool's twelve requests are of sessions a to d in turn, and overlap in fours.
fn session(number: Int) -> Str { ["a", "b", "c", "d"][(number - 1) % 4] }
fn start_of(number: Int) -> Int { (number - 1) / 4 * 200 + (number - 1) % 4 * 10 }
fn finish_of(number: Int) -> Int { (number - 1) / 4 * 200 + 100 }

fn requests(numbers: [Int]) -> Text { numbers.map(n => "REQUEST {n} {session(n)} p").join("\n") }
fn oks(numbers: [Int]) -> Text { numbers.map(n => "OK {n}").join("\n") }

fn command(line: Str) { expect send("engineer", line) == "OK" }
fn join(driver: Str) { expect send(driver, "DRIVE r") == "OK" }

fn acknowledge(driver: Str, numbers: [Int], then: Str = "") {
  lines = numbers.map(n => "ACK {n} ok {finish_of(n) - start_of(n)}")
  expect send(driver, lines.join("\n")) == "{oks(numbers)}{then}"
}

fn create_pool(overlaps: Str) {
  trace = List.filled_by(12, i => "{session(i + 1)} {start_of(i + 1)} {finish_of(i + 1)} ok p")
  create_run(trace, "speed=max overlaps={overlaps}")
  for number in [5, 9] { command("BREAK r {number}") }
}

// Stops at request 5, with every session on driver A.
fn with_pool(scene: fn()) {
  with_server(() => {
    create_pool("free")
    join("A")
    command("CONTINUE r 1")
    expect receive("A") == requests([1, 2, 3, 4])
    acknowledge("A", [1, 2, 3, 4])
    scene()
  })
}

test "without a SPREAD, a late driver gets nothing" {
  with_pool(() => {
    join("B")
    command("CONTINUE r 5")
    expect receive("A") == requests([5, 6, 7, 8]) and receive("B") == ""
  })
}

test "after a SPREAD, sessions that are free to move are shared with a late driver" {
  with_pool(() => {
    joins_first = each(true, false)
    if joins_first { join("B") }
    status = "OK paused size=12 released=4 acknowledged=4 oldest=- break=5 drivers="
      + if joins_first { "2" } else { "1" }
    expect send("engineer", "STATUS r\nSPREAD r\nSTATUS r") == "{status}\nOK\n{status}"

    if not joins_first { join("B") }
    expect receive("A") == "" and receive("B") == ""
    share_5_to_8()
    acknowledge("A", [5, 7])
    acknowledge("B", [6, 8])

    command("CONTINUE r 9")
    expect receive("A") == requests([9, 11]) and receive("B") == requests([10, 12])
  })
}

fn share_5_to_8() {
  command("CONTINUE r 5")
  expect receive("A") == requests([5, 7])
  expect receive("B") == requests([6, 8])
}

test "a second SPREAD starts afresh" {
  with_pool(() => {
    join("B")
    command("SPREAD r")
    share_5_to_8()
    acknowledge("A", [5, 7])
    acknowledge("B", [6, 8])

    join("C")
    for line in ["SPREAD r", "SPREAD r", "CONTINUE r 9"] { command(line) }

    expect receive("A") == requests([9, 12])
    expect receive("B") == requests([10])
    expect receive("C") == requests([11])
  })
}

// Begins each request, and expects them all to be freed by the last.
fn begin_the_rest(driver: Str, numbers: [Int]) {
  finishes = numbers.map(n => "FINISH {n}").join("\n")
  expect send(driver, numbers.map(n => "BEGUN {n}").join("\n")) == "{oks(numbers)}\n{finishes}"
}

test "a holding run is spread in the same way, and loses no overlap" {
  with_server(() => {
    create_pool("hold")
    expect send("A", "DRIVE r") == "OK hold"
    command("CONTINUE r 1")
    expect receive("A") == requests([1, 2, 3, 4])
    begin_the_rest("A", [1, 2, 3, 4])
    acknowledge("A", [1, 2, 3, 4])

    expect send("B", "DRIVE r") == "OK hold"
    command("SPREAD r")
    share_5_to_8()
    expect send("A", "BEGUN 5\nBEGUN 7") == oks([5, 7])
    begin_the_rest("B", [6, 8])
    expect receive("A") == "FINISH 5\nFINISH 7"
    acknowledge("A", [5, 7])
    acknowledge("B", [6, 8])
    expect send("engineer", "REPORT r").ends_with("\noverlaps departed=0")
  })
}

// The sessions pass to the heir, and stay there though another driver joins.
fn keeps_the_rest(heir: Str, engineer: Str) {
  expect send(engineer, "CONTINUE r 5") == "OK"
  expect receive(heir) == requests([5, 6, 7, 8])
  acknowledge(heir, [5, 6, 7, 8])
  join("latecomer")
  expect send(engineer, "CONTINUE r 9") == "OK"
  expect receive(heir) == requests([9, 10, 11, 12]) and receive("latecomer") == ""
}

test "a session whose driver goes after a SPREAD is dealt just once" {
  with_pool(() => {
    join("B")
    command("SPREAD r")
    close("A")
    wait(1s)
    expect send("engineer", "STATUS r").ends_with(" drivers=1")
    keeps_the_rest("B", "engineer")
  })
}

test "a SPREAD doesn't outlast a restart" {
  with_pool(() => {
    join("B")
    command("SPREAD r")
    kill()
    start([])
    join("C")
    keeps_the_rest("C", "later")
  })
}

test "only an engineer can spread, and can in any phase" {
  with_pool(() => {
    expect send("engineer", "SPREAD nope\nSPREAD\nSPREAD r now") == "ERR missing\nERR bad\nERR bad"
    expect send("A", "SPREAD r") == "ERR unknown"

    for line in ["SPREAD r", "CONTINUE r 5"] { command(line) }

    expect receive("A") == requests([5, 6, 7, 8])
    acknowledge("A", [5, 6, 7, 8])
    command("CONTINUE r 9")
    expect receive("A") == requests([9, 10, 11, 12])
    command("SPREAD r")
    acknowledge("A", [9, 10, 11, 12], then: "\nDONE")
    command("SPREAD r")

    for line in ["REPLAY idle t", "CONTINUE idle 1", "SPREAD idle"] { command(line) }

    expect send("engineer", "RUNS") == "OK 2\nidle waiting t\nr done t"
  })
}

test "a run can be spread while the disk is full" {
  with_pool(() => {
    join("B")
    set_disk_fault(:full)
    expect send("other", "TRACE more") == "ERR no_room"
    command("SPREAD r")
    set_disk_fault(:ok)
    wait(10s)
    share_5_to_8()
  })
}
