// Overlaps that are held or lost, as the real server's drivers and engineer see them.
import tasks
import server/scenarios { close, kill, power_loss, set_disk_fault, start, wait, write_bytes }
import ./scenes { create_run, receive, send, with_server }

with scenarios

// Bo's request overlaps both of Ann's, and Cy's starts just as it finishes.
const shop: List<Text> = [
  "ann 0 1000 ok A",
  "bo 500 9000 ok B",
  "ann 2000 3000 ok C",
  "cy 9000 9500 ok D",
]

// Creates a holding run, and starts it once these drivers have joined.
fn hold(trace: [Text], drivers: [Text] = ["A"]) {
  create_run(trace, "speed=max tolerance=500 overlaps=hold drivers={drivers.size}")
  for driver in drivers { expect send(driver, "DRIVE r") == "OK hold" }

  expect send("engineer", "CONTINUE r 1") == "OK"
}

fn overlaps_line(engineer: Str = "engineer") -> Text {
  send(engineer, "REPORT r").cut_last('\n').1 else ""
}

test "a free run reports a request that ended before its partner went out" {
  with_server(() => {
    create_run(shop, "speed=max tolerance=500{each("", " overlaps=free")}")
    expect send("A", "DRIVE r") == "OK"
    expect send("engineer", "CONTINUE r 1") == "OK"
    expect receive("A") == "REQUEST 1 ann A\nREQUEST 2 bo B"
    expect send("engineer", "PENDING r") == "OK 2\n1 ann sent\n2 bo sent"
    expect send("A", "BEGUN 1\nBEGUN x") == "ERR unknown\nERR unknown"

    expect send("A", "ACK 2 ok 8500") == "OK 2"
    expect send("A", "ACK 1 ok 1000") == "OK 1\nREQUEST 3 ann C"
    expect send("A", "ACK 3 ok 1000") == "OK 3\nREQUEST 4 cy D"
    expect send("A", "ACK 4 ok 500") == "OK 4\nDONE"
    expect overlaps_line() == "overlaps departed=1 first=2 session=bo start=500 missed=3"

    power_loss()
    start([])
    expect overlaps_line("later") == "overlaps departed=1 first=2 session=bo start=500 missed=3"
  })
}

test "a run holds after a restart too, and only a driver's own timing can depart in it" {
  with_server(() => {
    create_run(shop, "speed=max tolerance=500 overlaps=hold")
    power_loss()
    start([])
    expect send("A", "CONTINUE r 1\nDRIVE r") == "OK\nOK hold\nREQUEST 1 ann A\nREQUEST 2 bo B"
    wait(1s)
    expect send("A", "ACK 1 deadlock\nACK 2 ok 9001") == "OK 1\nOK 2\nREQUEST 3 ann C"
    expect send("later", "REPORT r").lines()[2..4] == [
      "outcomes departed=1 first=1 session=ann start=0 traced=ok replayed=deadlock",
      "timings departed=1 first=2 session=bo start=500 traced=8500 replayed=9001",
    ]
  })
}

const three_at_once: List<Text> = ["a 0 100 ok A", "b 10 100 ok B", "c 20 100 ok C"]

test "in a holding run, a request that was only sent hasn't begun" {
  with_server(() => {
    hold(three_at_once)
    expect receive("A") == "REQUEST 1 a A\nREQUEST 2 b B\nREQUEST 3 c C"
    expect send("A", "ACK 2 ok 90") == "OK 2"
    expect overlaps_line() == "overlaps departed=1 first=2 session=b start=10 missed=1"
    expect send("A", "ACK 1 ok 100") == "OK 1"
    expect send("A", "ACK 3 ok 80") == "OK 3\nDONE"
    expect overlaps_line() == "overlaps departed=2 first=1 session=a start=0 missed=3"

    kill()
    start([])
    expect overlaps_line("later") == "overlaps departed=2 first=1 session=a start=0 missed=3"
  })
}

test "a request misses only those that haven't begun" {
  with_server(() => {
    hold(three_at_once)
    _ = receive("A")
    expect send("A", "BEGUN 1\nACK 2 ok") == "OK 1\nOK 2"
    expect overlaps_line() == "overlaps departed=1 first=2 session=b start=10 missed=3"
    expect send("A", "ACK 3 ok") == "OK 3\nFINISH 1"
    expect send("A", "ACK 1 ok") == "OK 1\nDONE"
    expect overlaps_line() == "overlaps departed=1 first=2 session=b start=10 missed=3"
  })
}

test "a BEGUN is refused where an ACK would be" {
  with_server(() => {
    hold(shop, ["A", "B"])
    expect receive("A") == "REQUEST 1 ann A"
    expect send("A", "BEGUN 2\nBEGUN 9\nBEGUN 1\nBEGUN 0\nBEGUN\nBEGUN 1 ok").lines()
      == ["ERR unsent", "ERR unsent", "OK 1", "ERR bad", "ERR bad", "ERR bad"]

    // Request 3 hadn't been sent when its BEGUN arrived.
    expect send("A", "ACK 1 ok\nBEGUN 1\nBEGUN 3")
      == "OK 1\nREQUEST 3 ann C\nERR unsent\nERR unsent"
    expect send("engineer", "BEGUN 3") == "ERR unknown"
  })
}

test "each request is held until all that overlap it have begun" {
  with_server(() => {
    hold(shop)
    expect receive("A") == "REQUEST 1 ann A\nREQUEST 2 bo B"
    expect send("A", "BEGUN 1") == "OK 1"
    expect send("engineer", "PENDING r") == "OK 2\n1 ann held waits=2\n2 bo sent"
    expect send("A", "BEGUN 2") == "OK 2\nFINISH 1"
    expect send("engineer", "PENDING r") == "OK 2\n1 ann finishing\n2 bo held waits=3"
    expect send("A", "ACK 1 ok 1000") == "OK 1\nREQUEST 3 ann C"
    expect send("A", "BEGUN 3") == "OK 3\nFINISH 3\nFINISH 2"
    expect send("A", "ACK 3 ok 1000") == "OK 3"
    expect send("A", "ACK 2 ok 8500") == "OK 2\nREQUEST 4 cy D"
    expect send("A", "BEGUN 4") == "OK 4\nFINISH 4"
    expect send("A", "ACK 4 ok 500") == "OK 4\nDONE"
    expect send("engineer", "REPORT r")
      == "OK 4\nsettled 4 of 4\noutcomes departed=0\ntimings departed=0\noverlaps departed=0"
  })
}

test "a request that overlaps one at a breakpoint stays held" {
  with_server(() => {
    create_run(shop, "speed=max tolerance=500 overlaps=hold")
    expect send("A", "DRIVE r") == "OK hold"
    expect send("engineer", "BREAK r 3\nCONTINUE r 1") == "OK\nOK"
    expect receive("A") == "REQUEST 1 ann A\nREQUEST 2 bo B"
    expect send("A", "BEGUN 1\nBEGUN 2") == "OK 1\nOK 2\nFINISH 1"
    expect send("A", "ACK 1 ok 1000") == "OK 1"
    expect send("engineer", "STATUS r")
      == "OK paused size=4 released=2 acknowledged=1 oldest=2 break=3 drivers=1"

    expect receive("A", 1s) == ""
    expect send("engineer", "PENDING r") == "OK 1\n2 bo held waits=3"
    expect send("engineer", "CONTINUE r 3") == "OK"
    expect receive("A") == "REQUEST 3 ann C"
    expect send("A", "BEGUN 3") == "OK 3\nFINISH 3\nFINISH 2"
  })
}

test "a request whose driver has gone has to begin again" {
  with_server(() => {
    hold(shop, ["A", "B"])
    expect receive("A") == "REQUEST 1 ann A" and receive("B") == "REQUEST 2 bo B"
    expect send("A", "BEGUN 1") == "OK 1"
    close("A")
    wait(1s)
    expect send("engineer", "STATUS r").starts_with("OK waiting")
    expect send("B", "BEGUN 2") == "OK 2"
    expect send("engineer", "PENDING r") == "OK 2\n1 ann unassigned\n2 bo held waits=1"
    expect send("C", "DRIVE r") == "OK hold\nREPEAT 1 ann A"
    expect send("C", "BEGUN 1") == "OK 1\nFINISH 1"
  })
}

test "a FINISH stands when another driver goes" {
  with_server(() => {
    hold(shop, ["A", "B"])
    expect receive("A") == "REQUEST 1 ann A" and receive("B") == "REQUEST 2 bo B"
    expect send("A", "BEGUN 1") == "OK 1" and send("B", "BEGUN 2") == "OK 2"
    expect receive("A") == "FINISH 1"
    close("B")
    wait(1s)
    expect send("engineer", "PENDING r") == "OK 2\n1 ann finishing\n2 bo unassigned"
    expect send("A", "ACK 1 ok 1000") == "OK 1"
    expect overlaps_line() == "overlaps departed=0"
  })
}

test "a second BEGUN changes nothing, but after a restart each repeat needs its own" {
  with_server(() => {
    hold(shop)
    expect receive("A") == "REQUEST 1 ann A\nREQUEST 2 bo B"
    expect send("A", "BEGUN 3\nBEGUN x") == "ERR unsent\nERR bad"
    expect send("A", "BEGUN 1\nBEGUN 2") == "OK 1\nOK 2\nFINISH 1"
    expect send("A", "BEGUN 1") == "OK 1"

    kill()
    start([])
    expect send("B", "DRIVE r") == "OK hold\nREPEAT 1 ann A\nREPEAT 2 bo B"
    expect send("B", "BEGUN 1") == "OK 1"
    expect send("B", "BEGUN 2") == "OK 2\nFINISH 1"
    wait(1s)
    expect send("B", "ACK 1 ok") == "OK 1\nREQUEST 3 ann C"
    expect send("later", "REPORT r").lines()[3] == "timings departed=0"
    expect send("B", "BEGUN 1") == "ERR unsent"
    expect send("later", "REPLAY x t overlaps=yes\nPENDING x") == "ERR bad\nERR missing"
  })
}

const two_at_once: List<Text> = ["a 0 100 ok A", "b 10 100 ok B"]

// Gives A the first of those and B the second.
fn hold_one_each() {
  hold(two_at_once, ["A", "B"])
  expect receive("A") == "REQUEST 1 a A" and receive("B") == "REQUEST 2 b B"
}

// Returns a reply, with all that follows it within a second.
fn send_and_listen(driver: Str, line: Str) -> Text {
  "{send(driver, line)}\n{receive(driver)}".trim_end()
}

test "when two drivers begin at once, each is told to finish just once" {
  with_server(() => {
    hold_one_each()
    replies = simulate(only: [], () => {
      tasks.all(() => send_and_listen("A", "BEGUN 1"), () => send_and_listen("B", "BEGUN 2"))
    })

    expect replies == ("OK 1\nFINISH 1", "OK 2\nFINISH 2")
  })
}

test "a FINISH that races its request's ACK comes before the reply, or not at all" {
  with_server(() => {
    hold_one_each()
    expect send("A", "BEGUN 1") == "OK 1"
    (a, b) = simulate(only: [], () => {
      tasks.all(() => send_and_listen("A", "ACK 1 ok"), () => send_and_listen("B", "BEGUN 2"))
    })

    expect a is "OK 1" | "FINISH 1\nOK 1" and b == "OK 2\nFINISH 2"
    line = overlaps_line()
    expect line == "overlaps departed=0"
      or (a == "OK 1" and line == "overlaps departed=1 first=1 session=a start=0 missed=2")
  })
}

test "a BEGUN that races a drop still dismisses the driver" {
  with_server(() => {
    hold_one_each()
    (dropped, begun) = simulate(only: [], () => {
      tasks.all(() => send("engineer", "DROP RUN r"), () => send_and_listen("A", "BEGUN 1"))
    })

    expect dropped == "OK" and begun is "DROPPED" | "OK 1\nDROPPED" | "ERR unsent\nDROPPED"
  })
}

test "a FINISH whose request is acknowledged before it can be written is dropped" {
  with_server(() => {
    hold_one_each()
    expect send("A", "BEGUN 1") == "OK 1"

    // While the engineer's write is being saved, the other changes line up behind it.
    set_disk_fault(:slow(3s))
    _ = write_bytes("engineer", "TRACE slow\n", 0s)
    _ = write_bytes("B", "BEGUN 2\n", 100ms)
    _ = write_bytes("A", "ACK 1 ok\n", 100ms)
    set_disk_fault(:ok)
    expect receive("A", 10s) == "OK 1"
    expect receive("A") == ""
    expect overlaps_line("later") == "overlaps departed=0"
  })
}

test "requests can begin and be told to finish while the disk is full" {
  with_server(() => {
    hold_one_each()
    set_disk_fault(:full)
    expect send("engineer", "TRACE more") == "ERR no_room"
    expect send("A", "BEGUN 1") == "OK 1" and send("B", "BEGUN 2") == "OK 2\nFINISH 2"
    expect receive("A") == "FINISH 1"
  })
}

// The program wrote this before it counted lost overlaps. It has three runs of `shop`: "fresh" has
// sent nothing, "halfway" has had `ACK 1 deadlock 7000`, and "finished" lost an overlap. Only the
// zeros that padded it are left out.
const old_data = embed "../test/before-overlaps/"

test "runs that were saved before overlaps were counted go on as free runs, and can't tell" {
  paths = old_data.map(((name, _)) => "data/{name}")
  files = List.filled_by(paths.size, i => (paths[i][..], old_data[i].1[..]))
  with_server(files: files, () => {
    expect send("engineer", "REPORT finished") == """
      OK 4
      settled 4 of 4
      outcomes departed=0
      timings departed=1 first=3 session=ann start=2000 traced=1000 replayed=0
      overlaps unknown
      """

    expect send("A", "DRIVE fresh") == "OK\nREQUEST 1 ann A\nREQUEST 2 bo B"
    expect send("A", "BEGUN 2\nACK 2 ok 8500") == "ERR unknown\nOK 2"
    expect send("B", "DRIVE halfway") == "OK\nREPEAT 2 bo B\nREPEAT 3 ann C"
    expect send("B", "ACK 3 ok 1000") == "OK 3"

    power_loss()
    start([])
    expect send("later", "REPORT fresh").ends_with("\noverlaps unknown")
    expect send("later", "REPORT halfway") == """
      OK 4
      settled 1 of 4
      outcomes departed=1 first=1 session=ann start=0 traced=ok replayed=deadlock
      timings departed=1 first=1 session=ann start=0 traced=1000 replayed=7000
      overlaps unknown
      """

    expect send("later", "REPLAY new shop\nREPORT new").ends_with("\noverlaps departed=0")
  })
}
