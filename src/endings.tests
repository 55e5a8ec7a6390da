// How a run's end reaches a driver that's behind.
import server/scenarios
import ./scenes { create_run, receive, send, with_server }

with scenarios

fn command(line: Str) { expect send("engineer", line) == "OK" }

fn upload_short_trace() {
  for line in ["TRACE short", "ADD short 1 b 0 1 ok new", "SEAL short 1"] { command(line) }
}

fn finish_short_run(driver: Str) {
  expect send(driver, "CONTINUE r 1\nDRIVE r") == "OK\nOK\nREQUEST 1 b new"
  expect send(driver, "ACK 1 ok") == "OK 1\nDONE"
}

test "a driver of a dropped run gets DROPPED, though its name has been used again" {
  payload = "x".repeat(100_000)  // more than a connection holds
  with_server(() => {
    create_run(List.filled(5, "a 0 100 ok {payload}"), "speed=max")
    upload_short_trace()
    expect send("A", "DRIVE r") == "OK"
    for line in ["CONTINUE r 1", "DROP RUN r", "REPLAY r short"] { command(line) }

    if each(true, false) { finish_short_run("B") }
    expect receive("A").replace(payload, "old") == "REQUEST 1 a old\nDROPPED"
    expect send("engineer", "STATUS r").ends_with(" drivers=0")
  })
}
