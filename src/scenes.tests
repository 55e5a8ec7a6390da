// Helpers for the tests that run the real main on a simulated network, disk and clock.
import server/scenarios { checkpoint, write_bytes }
import ./main

// A scene takes this many milliseconds over any reply, even one that's sent at once.
pub const reply_ms = 150

pub fn with_server(files: [(Str, [u8])] = [], scene: fn()) {
  scenarios.run(main.main, settings: ["--listen", "127.0.0.1:8090"], files: files, scene)
}

// Sends lines on the named connection, which stays open. Returns what comes back, which is empty if
// nothing does within five seconds.
pub fn send(connection: Str, lines: Str) -> Text {
  write_bytes(connection, "{lines}\n", 5s).bytes().utf8_lossy().trim_end()
}

pub fn receive(connection: Str, timeout: Duration = 1s) -> Text {
  write_bytes(connection, "", timeout).bytes().utf8_lossy().trim_end()
}

// Returns when the reply that has just been read came, in the scene's milliseconds.
pub fn replied_at() -> Int { checkpoint().at - reply_ms }

// Sends an engineer's line, which has to succeed.
pub fn command(line: Str) { expect send("engineer", line) == "OK" }

// Uploads a trace named "t", and creates a run of it named "r", which is paused at its start. Each
// request is "SESSION START FINISH OUTCOME PAYLOAD".
pub fn create_run(requests: [Text], settings: Str = "") {
  var lines: List<Text> = ["TRACE t"]
  for index, request in requests { lines.push("ADD t {index + 1} {request}") }

  lines.push("SEAL t {requests.size}")
  lines.push("REPLAY r t {settings}".trim_end())
  expect send("engineer", lines.join("\n")) == lines.map(_ => "OK").join("\n")
}
