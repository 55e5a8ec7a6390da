// How a run's end reaches a driver that's behind.
import server/scenarios { wait, write_bytes }
import ./scenes { command, create_run, receive, send, with_server }

with scenarios

fn upload_short_trace() {
  for line in ["TRACE short", "ADD short 1 b 0 1 ok new", "SEAL short 1"] { command(line) }
}

fn finish_short_run(driver: Str) {
  expect send(driver, "CONTINUE r 1\nDRIVE r") == "OK\nOK\nREQUEST 1 b new"
  expect send(driver, "ACK 1 ok") == "OK 1\nDONE"
}

test "a driver of a dropped run gets DROPPED, though its name has been used again" {
  payload = "x".repeat(100_000)  // more than a connection holds
  with_server(() => {
    create_run(List.filled(5, "a 0 100 ok {payload}"), "speed=max")
    upload_short_trace()
    expect send("A", "DRIVE r") == "OK"
    for line in ["CONTINUE r 1", "DROP RUN r", "REPLAY r short"] { command(line) }

    if each(true, false) { finish_short_run("B") }
    expect receive("A").replace(payload, "old") == "REQUEST 1 a old\nDROPPED"
    expect send("engineer", "STATUS r").ends_with(" drivers=0")
  })
}

// Driver B gets the run's one request. A is sent more replies than a connection holds.
fn leave_behind() {
  upload_short_trace()
  command("REPLAY r short")
  expect send("B", "CONTINUE r 1\nDRIVE r") == "OK\nOK\nREQUEST 1 b new"
  expect send("A", "DRIVE r") == "OK"
  _ = write_bytes("A", "?\n".repeat(6_000), 0s)
  wait(1s)
}

// What the engineer may do under the run's name, once the run is over.
type Sequel = drop | create | finish
type Sequels = List<Sequel> where it.size <= 6

test "a driver is told how its own run ended, whatever happens before it reads that" (
  finishes: Bool,
  sequels: Sequels,
) {
  set_time_limit(120s)
  with_server(() => {
    leave_behind()
    if finishes { expect send("B", "ACK 1 ok") == "OK 1\nDONE" } else { command("DROP RUN r") }

    for index, sequel in sequels {
      match sequel {
        :drop => _ = send("engineer", "DROP RUN r")
        :create => _ = send("engineer", "REPLAY r short")
        :finish => if send("engineer", "RUNS").contains("paused") { finish_short_run("C{index}") }
      }
    }

    ending = receive("A").replace("ERR unknown\n", "")
    expect ending == if finishes { "DONE" } else { "DROPPED" }
  })
}

test "a driver that hangs while it's behind is removed after a minute" {
  with_server(() => {
    leave_behind()
    wait(50s)
    expect send("B", "PING") == "PONG" and send("engineer", "STATUS r").ends_with(" drivers=2")
    wait(15s)
    expect send("engineer", "STATUS r").ends_with(" drivers=1")
  })
}
