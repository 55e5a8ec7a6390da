// Drivers that talk to the real server.
import crc
import server/scenarios { close, power_loss, send_sigterm, start, wait, write_bytes }
import ./scenes { create_run, receive, send, with_server }

with scenarios

// Ann's two requests come one after the other, and Bo's overlaps both.
fn create_two_session_run() {
  create_run(["ann 0 10 ok A", "bo 1 50 ok B", "ann 20 30 ok C"], "speed=max")
}

test "two drivers replay a trace to its end" {
  with_server(() => {
    create_two_session_run()
    for driver in ["one", "two"] { expect send(driver, "DRIVE r") == "OK" }

    expect send("engineer", "CONTINUE r 1") == "OK"
    expect receive("one") == "REQUEST 1 ann A"
    expect receive("two") == "REQUEST 2 bo B"
    expect send("one", "ACK 1 ok") == "OK 1\nREQUEST 3 ann C"
    expect send("one", "ACK 3 ok") == "OK 3"
    expect send("engineer", "STATUS r")
      == "OK running size=3 released=3 acknowledged=2 oldest=2 break=- drivers=2"

    expect send("two", "ACK 2 ok") == "OK 2\nDONE"
    last = write_bytes("one", "", 1s)
    expect last.bytes() == "DONE\n" and last.is_closed()
    expect send("late", "DRIVE r") == "OK\nDONE"
    expect send("engineer", "RUNS") == "OK 1\nr done t"
  })
}

test "a driver's mistakes are rejected one by one" {
  with_server(() => {
    create_two_session_run()
    expect send("one", "DRIVE other") == "ERR missing"
    expect send("one", "CONTINUE r 1\nDRIVE r") == "OK\nOK\nREQUEST 1 ann A\nREQUEST 2 bo B"
    expect send("one", "ACK 3 ok\nACK 2 ok\nACK 2 ok\nACK 1\nPAUSE r\nPING").lines()
      == ["ERR unsent", "OK 2", "ERR unsent", "ERR bad", "ERR unknown", "PONG"]
  })
}

test "a silent driver loses its sessions, and one that pings keeps them" {
  with_server(() => {
    create_two_session_run()
    for driver in ["silent", "alive"] { expect send(driver, "DRIVE r") == "OK" }

    expect send("engineer", "CONTINUE r 1") == "OK"
    expect receive("alive") == "REQUEST 2 bo B"
    wait(40s)
    expect send("alive", "PING") == "PONG"
    wait(40s)
    expect receive("alive") == "REPEAT 1 ann A"
    expect write_bytes("silent", "", 1s).is_closed()
  })
}

test "a run goes on where it was after a driver or the server dies" {
  with_server(() => {
    create_two_session_run()
    expect send("first", "CONTINUE r 1\nDRIVE r") == "OK\nOK\nREQUEST 1 ann A\nREQUEST 2 bo B"
    close("first")
    wait(1s)
    expect send("second", "DRIVE r") == "OK\nREPEAT 1 ann A\nREPEAT 2 bo B"
    expect send("second", "ACK 1 ok") == "OK 1\nREQUEST 3 ann C"

    if each(true, false) { power_loss() } else { send_sigterm() }
    start([])
    expect send("third", "DRIVE r") == "OK\nREPEAT 2 bo B\nREPEAT 3 ann C"
    expect send("third", "ACK 3 ok\nACK 2 ok") == "OK 3\nOK 2\nDONE"
  })
}

test "the report says where outcomes and timings first departed, and outlasts a crash" {
  with_server(() => {
    create_run(["ann 0 10 ok A", "bo 1 50 ok B", "cy 2 30 denied C"], "speed=max tolerance=5")
    _ = send("driver", "CONTINUE r 1\nDRIVE r")
    expect send("driver", "ACK 3 ok 900\nACK 1 ok 15") == "OK 3\nOK 1"
    expect send("engineer", "REPORT r") == """
      OK 4
      settled 1 of 3
      outcomes departed=1 first=3 session=cy start=2 traced=denied replayed=ok
      timings departed=1 first=3 session=cy start=2 traced=28 replayed=900
      overlaps departed=0
      """

    expect send("driver", "ACK 2 deadlock 49") == "OK 2\nDONE"
    power_loss()
    start([])
    expect send("later", "REPORT r") == """
      OK 4
      settled 3 of 3
      outcomes departed=2 first=2 session=bo start=1 traced=ok replayed=deadlock
      timings departed=1 first=3 session=cy start=2 traced=28 replayed=900
      overlaps departed=0
      """
  })
}

test "an ACK that came before its request was sent doesn't count" {
  with_server(() => {
    create_two_session_run()
    _ = send("driver", "CONTINUE r 1\nDRIVE r")
    expect send("driver", "ACK 1 ok\nPING\nACK 3 ok") == "OK 1\nREQUEST 3 ann C\nPONG\nERR unsent"
    expect send("driver", "ACK 3 ok") == "OK 3"
  })
}

test "the ACKs that a driver sent just before it closed still count" {
  with_server(() => {
    create_two_session_run()
    _ = send("driver", "CONTINUE r 1\nDRIVE r")
    _ = write_bytes("driver", "ACK 1 ok\nACK 2 ok\n", 0s)
    close("driver")
    wait(1s)
    expect send("next", "DRIVE r") == "OK\nREPEAT 3 ann C"
  })
}

test "the engineer can list what's out, and see what has no driver" {
  with_server(() => {
    create_two_session_run()
    expect send("engineer", "PENDING r\nPENDING other\nPENDING") == "OK 0\nERR missing\nERR bad"
    _ = send("driver", "CONTINUE r 1\nDRIVE r")
    expect send("driver", "ACK 1 ok") == "OK 1\nREQUEST 3 ann C"
    expect send("engineer", "PENDING r") == "OK 2\n2 bo sent\n3 ann sent"

    close("driver")
    wait(1s)
    expect send("engineer", "PENDING r") == "OK 2\n2 bo unassigned\n3 ann unassigned"
  })
}

test "a driver whose lines come in pieces stays for as long as it goes on" {
  with_server(() => {
    create_two_session_run()
    expect write_bytes("driver", "DRIVE r\nPI", 1s).bytes() == "OK\n"
    for _ in 0..10 {
      wait(20s)
      expect write_bytes("driver", "NG\nPI", 1s).bytes() == "PONG\n"
    }
  })
}

test "a driver's line that's too long ends its connection, once those before it are answered" {
  with_server(() => {
    create_two_session_run()
    _ = send("driver", "CONTINUE r 1\nDRIVE r")
    line = "x".repeat(wire.max_line_size + each(1, 500_000))
    reply = write_bytes("driver", "ACK 2 ok\n{line}\nPING\n", 5s)
    expect reply.bytes() == "OK 2\nERR long\n" and reply.is_closed()
  })
}

test "two sessions with the same CRC-32 are told apart" {
  expect crc.crc32(0, "plumless") == crc.crc32(0, "buckeroo")
  with_server(() => {
    trace = ["plumless", "buckeroo", "buckeroo", "plumless"].map(session => "{session} 0 9 ok p")
    create_run(trace, "speed=max drivers=2")
    expect send("one", "CONTINUE r 1\nDRIVE r") == "OK\nOK"
    expect send("two", "DRIVE r") == "OK\nREQUEST 2 buckeroo p\nREQUEST 3 buckeroo p"
    expect receive("one") == "REQUEST 1 plumless p\nREQUEST 4 plumless p"
  })
}

test "a run can have the largest times" {
  largest = 9_007_199_254_740_992
  with_server(() => {
    create_run(["a 0 {largest} ok p", "b {largest} {largest} ok p"], "speed=max tolerance=0")
    expect send("driver", "CONTINUE r 1\nDRIVE r") == "OK\nOK\nREQUEST 1 a p"
    expect send("driver", "ACK 1 ok {largest + 1}") == "ERR bad"
    expect send("driver", "ACK 1 ok {largest}") == "OK 1\nREQUEST 2 b p"
    expect send("driver", "ACK 2 ok 1") == "OK 2\nDONE"
    expect send("engineer", "REPORT r").lines()[3]
      == "timings departed=1 first=2 session=b start={largest} traced=0 replayed=1"
  })
}
