// An engineer's commands, sent to the real server.
import server/scenarios { power_loss, start, write_bytes, write_bytes_until }
import ./scenes { send, with_server }

with scenarios

test "a trace's name is taken for good once that's confirmed" {
  with_server(() => {
    expect send("before", "TRACE shop") == "OK"
    power_loss()
    start([])
    expect send("after", "TRACE shop") == "ERR exists"
    expect send("after", "TRACES") == "OK 1\nshop uploading 0"
  })
}

test "a line that isn't a command closes the connection, and the lines after it aren't run" {
  with_server(() => {
    reply = write_bytes("stranger", "HELLO\nTRACE shop\n", 1s)
    expect reply.bytes() == "ERR unknown\n"
    expect reply.is_closed()
    expect send("engineer", "TRACES") == "OK 0"
  })
}

test "an upload that's sent ahead gets a reply for each line, and can go on after a crash" {
  with_server(() => {
    replies = send(
      "before",
      """
        TRACE shop
        ADD shop 1 ann 10 20 ok BEGIN
        ADD shop 2 bo 9 20 ok starts too early
        ADD shop 2 bo ten 20 ok isn't a time
        ADD shop 2 bo 10 15 ok SELECT 1\r
        ADD shop 4 bo 20 25 ok skips one
        """,
    )
    expect replies.lines() == ["OK", "OK", "ERR order", "ERR bad", "OK", "ERR count"]

    power_loss()
    start([])
    expect send("after", "TRACES") == "OK 1\nshop uploading 2"
    expect send("after", "ADD shop 3 bo 20 25 ok\nSEAL shop 3") == "OK\nOK"
    expect send("after", "TRACES") == "OK 1\nshop sealed 3"
  })
}

test "a run begins paused, and its breakpoints outlast a crash" {
  with_server(() => {
    _ = send("before", "TRACE t\nADD t 1 ann 0 5 ok\nADD t 2 ann 6 9 ok")
    expect send("before", "REPLAY r t") == "ERR unsealed"
    expect send("before", "SEAL t 2\nREPLAY r t\nREPLAY r t") == "OK\nOK\nERR exists"
    expect send("before", "STATUS r")
      == "OK paused size=2 released=0 acknowledged=0 oldest=- break=1 drivers=0"
    expect send("before", "BREAK r 2\nCONTINUE r 1") == "OK\nOK"

    power_loss()
    start([])
    expect send("after", "STATUS r")
      == "OK waiting size=2 released=0 acknowledged=0 oldest=- break=2 drivers=0"
    expect send("after", "CLEAR r 2\nCLEAR r 2\nPAUSE r") == "OK\nERR missing\nOK 1"
    expect send("after", "RUNS") == "OK 1\nr paused t"
    expect send("after", "STATUS other") == "ERR missing"
  })
}

test "a payload reaches its driver byte for byte, if its line ended in CR LF" (
  bytes: List<u8>,
  ends_in_cr: Bool,
) {
  payload = concat([bytes.filter(byte => byte != '\n'), if ends_in_cr { "\r" } else { "" }])
  with_server(() => {
    // The first of these is read by itself, and the second as part of a batch.
    upload =
      concat(["TRACE t\nADD t 1 a 0 9 ok ", payload, "\r\nADD t 2 a 0 9 ok ", payload, "\r\n"])
    expect write_bytes("engineer", upload, 5s).bytes() == "OK\nOK\nOK\n"
    expect send("engineer", "SEAL t 2\nREPLAY r t\nCONTINUE r 1") == "OK\nOK\nOK"
    expect write_bytes("driver", "DRIVE r\n", 5s).bytes()
      == concat(["OK\nREQUEST 1 a ", payload, "\nREQUEST 2 a ", payload, "\n"])
  })
}

test "a run of an empty trace is done from the start" {
  with_server(() => {
    expect send("engineer", "TRACE t\nSEAL t 0\nREPLAY r t") == "OK\nOK\nOK"
    expect send("engineer", "STATUS r")
      == "OK done size=0 released=0 acknowledged=0 oldest=- break=- drivers=0"
    expect send("engineer", "PAUSE r\nBREAK r 1\nCONTINUE r 1").lines()
      == ["ERR passed", "ERR missing", "ERR running"]
    expect send("driver", "DRIVE r") == "OK\nDONE"
  })
}

// Sends the lines all at once, and expects an OK for each.
fn command_all(lines: [Text]) {
  oks = "OK\n".repeat(lines.size)
  reply =
    write_bytes_until("engineer", "{lines.join("\n")}\n", 10m, it => it.bytes().size >= oks.size)
  expect reply.bytes() == oks
}

test "there can be 10,000 traces and 10,000 runs, and a drop makes room for another" {
  set_time_limit(120s)
  with_server(() => {
    command_all(["TRACE t", "SEAL t 0"])
    command_all(List.filled_by(9_999, i => "TRACE t{i}"))
    expect send("engineer", "TRACE x\nTRACE t") == "ERR full\nERR exists"
    command_all(["DROP TRACE t0", "TRACE x"])

    command_all(List.filled_by(10_000, i => "REPLAY r{i} t"))
    expect send("engineer", "REPLAY x t\nREPLAY r0 t") == "ERR full\nERR exists"
    command_all(["DROP RUN r0", "REPLAY x t"])
  })
}

test "a payload that's too large is rejected, and a line that's too long ends the connection" {
  with_server(() => {
    expect send("first", "TRACE t") == "OK"
    expect send("first", "ADD t 1 a 0 9 ok {"p".repeat(1_048_577)}") == "ERR bad"

    reply = write_bytes("first", "ADD t 1 a 0 9 ok {"p".repeat(1_050_000)}\n", 5s)
    expect reply.bytes() == "ERR long\n" and reply.is_closed()
    expect send("second", "TRACES") == "OK 1\nt uploading 0"
  })
}
