// The whole server, with crashes, a bad disk and clients that act at the same time.
import tasks
import server/scenarios { close, power_loss, set_disk_fault, start, wait }
import ./scenes { create_run, receive, send, with_server }

with scenarios

// Two requests that overlap, and one that has to wait for both.
fn create_three_session_run() {
  create_run(["ann 0 10 ok A", "bo 1 11 ok B", "cy 20 30 ok C"], "speed=max")
}

test "whatever fails, a confirmed acknowledgment is kept, and no request is skipped" {
  with_server(() => {
    create_three_session_run()
    _ = send("first", "CONTINUE r 1\nDRIVE r")
    expect send("first", "ACK 2 ok 10") == "OK 2"
    reply = simulate(() => send("first", "ACK 1 broken 10"))

    // The same has to hold if the server stays up, with whatever the failure left in its memory.
    if each(true, false) {
      power_loss()
      start([])
    } else {
      close("first")
      wait(5s)
    }

    resumed = send("second", "DRIVE r")
    was_saved = resumed == "OK\nREPEAT 3 cy C"
    expect was_saved
      or (resumed == "OK\nREPEAT 1 ann A" and reply is "" | "ERR down" | "ERR no_room")
    expect send("later", "REPORT r").contains("outcomes departed=1 first=1") == was_saved
  })
}

test "whatever fails, a confirmed breakpoint holds" {
  with_server(() => {
    create_three_session_run()
    expect send("engineer", "CONTINUE r 1") == "OK"
    reply = simulate(() => send("engineer", "BREAK r 2"))

    power_loss()
    start([])
    sent = send("driver", "DRIVE r")
    expect sent == "OK\nREQUEST 1 ann A"
      or (sent == "OK\nREQUEST 1 ann A\nREQUEST 2 bo B" and reply != "OK")
  })
}

test "whatever fails, a drop can be finished" {
  with_server(() => {
    create_three_session_run()
    _ = send("driver", "CONTINUE r 1\nDRIVE r")
    _ = simulate(() => send("engineer", "DROP RUN r"))

    _ = send("later", "DROP RUN r")
    expect send("later", "RUNS\nREPLAY r t\nSTATUS r")
      == "OK 0\nOK\nOK paused size=3 released=0 acknowledged=0 oldest=- break=1 drivers=0"
  })
}

test "an acknowledgment that can't be saved releases nothing, and its request is repeated" {
  with_server(() => {
    create_run(["ann 0 10 ok A", "bo 20 30 ok B"], "speed=max")
    for driver in ["one", "two"] { expect send(driver, "DRIVE r") == "OK" }

    expect send("engineer", "CONTINUE r 1") == "OK"
    expect receive("one") == "REQUEST 1 ann A"
    set_disk_fault(:full)
    expect send("one", "ACK 1 ok") == "ERR no_room"
    expect receive("two") == "REPEAT 1 ann A"

    set_disk_fault(:ok)
    expect send("two", "ACK 1 ok") == "OK 1\nREQUEST 2 bo B"
  })
}

test "when two drivers acknowledge at once, the next request goes out just once" {
  with_server(() => {
    create_three_session_run()
    for driver in ["1", "2"] { expect send(driver, "DRIVE r") == "OK" }

    expect send("engineer", "CONTINUE r 1") == "OK"
    expect receive("1") == "REQUEST 1 ann A" and receive("2") == "REQUEST 2 bo B"
    replies = simulate(only: [], () => tasks.map(["1", "2"], id => send(id, "ACK {id} ok")))
    expect replies == ["OK 1\nREQUEST 3 cy C", "OK 2"]
  })
}

test "a breakpoint that races a release either holds or is rejected" {
  with_server(() => {
    create_run(["ann 0 10 ok A", "bo 20 30 ok B"], "speed=max")
    _ = send("driver", "CONTINUE r 1\nDRIVE r")
    replies = simulate(only: [], () => {
      tasks.all(() => send("engineer", "BREAK r 2"), () => send("driver", "ACK 1 ok"))
    })

    expect replies == ("OK", "OK 1") or replies == ("ERR passed", "OK 1\nREQUEST 2 bo B")
  })
}

test "drivers that join at once don't share a request" {
  with_server(() => {
    create_three_session_run()
    expect send("engineer", "CONTINUE r 1") == "OK"
    replies = simulate(only: [], () => tasks.map_index(3, i => send("driver {i}", "DRIVE r")))
    expect replies.sorted() == ["OK", "OK", "OK\nREQUEST 1 ann A\nREQUEST 2 bo B"]
  })
}

test "a drop that races an acknowledgment still dismisses the driver" {
  with_server(() => {
    create_three_session_run()
    _ = send("driver", "CONTINUE r 1\nDRIVE r")
    (dropped, acknowledged) = simulate(only: [], () => {
      tasks.all(() => send("engineer", "DROP RUN r"), () => send("driver", "ACK 1 ok"))
    })

    expect dropped == "OK"
    expect acknowledged is "DROPPED" | "OK 1\nDROPPED" | "ERR unsent\nDROPPED"
  })
}
