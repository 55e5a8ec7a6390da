// Drivers that send many lines at once, of several kinds.
import server/scenarios { set_disk_fault, write_bytes_until }
import ./scenes { create_run, send, with_server }

with scenarios

// Returns the replies that come within the time limit, without any FINISH lines among them.
fn replies_within(limit: Duration, lines: [Text]) -> List<Text> {
  reply =
    write_bytes_until("A", "{lines.join("\n")}\n", limit, it => it.bytes().ends_with("DONE\n"))
  reply.bytes()
    .utf8_lossy()
    .lines()
    .filter(line => not line.starts_with("FINISH"))
    .map(line => "{line}")
}

test "a driver that sends BEGUN and ACK together isn't held up by a slow disk" {
  set_time_limit(120s)
  size = 10_000
  var lines = List<Text>(), expected = List<Text>()
  for number in 1..=size {
    if number == size {
      lines.push("PING")
      expected.push("PONG")
    }

    lines += ["BEGUN {number}", "ACK {number} ok 100"]
    expected += ["OK {number}", "OK {number}"]
  }

  with_server(() => {
    trace = List.filled_by(size, i => "s{i % 100} 0 100 ok {"x".repeat(100)}")
    create_run(trace, "speed=max overlaps=hold")
    set_disk_fault(:slow(10ms))
    expect send("A", "CONTINUE r 1\nDRIVE r").count("REQUEST") == size
    expect replies_within(4s, lines) == expected + ["DONE"]
    expect send("engineer", "REPORT r")
      .ends_with("\noverlaps departed=9999 first=1 session=s0 start=0 missed=2")
  })
}

// What a driver can say about each of its requests.
type Remark = begun | ack | ack_unsent | ping | nonsense
type Remarks = List<Remark> where it.size <= 4

test "lines that come together are answered in order after a few syncs, whatever they are" (
  before: Remarks,
  after: Remarks,
  holds: Bool,
) {
  size = 100
  var lines = List<Text>(), expected = List<Text>()
  for number in 1..=size {
    var reply = "OK {number}"
    for remark in if number < size { before + [Remark.ack] + after } else { [Remark.ack] } {
      (line, answer): (Text, Text) = match remark {
        :begun => ("BEGUN {number}", if holds { reply } else { "ERR unknown" })
        :ack => ("ACK {number} ok", replace(edit reply, "ERR unsent"))
        :ack_unsent => ("ACK {size + 1} ok", "ERR unsent")
        :ping => ("PING", "PONG")
        :nonsense => ("ACK", "ERR bad")
      }

      lines.push(line)
      expected.push(answer)
    }
  }

  with_server(() => {
    trace: List<Text> = List.filled(size, "s 0 100 ok p")
    create_run(trace, "speed=max overlaps={if holds { "hold" } else { "free" }}")
    _ = send("A", "CONTINUE r 1\nDRIVE r")
    set_disk_fault(:slow(1s))
    expect replies_within(3s, lines) == expected + ["DONE"]
  })
}

test "only the last CR before a driver's LF is part of the line's end" {
  with_server(() => {
    create_run(["a 0 9 ok p"], "speed=max")
    expect send("A", "CONTINUE r 1\nDRIVE r") == "OK\nOK\nREQUEST 1 a p"

    // The first line of a write is read by itself, and the rest together.
    for (line, reply) in [("PING\r", "PONG"), ("PING\r\r", "ERR unknown")] {
      expect send("A", line) == reply
      expect send("A", "PING\n{line}\nPING") == "PONG\n{reply}\nPONG"
    }

    expect send("A", "ACK 1 ok\r\r") == "ERR bad"
    expect send("A", "ACK 1 ok 9\r") == "OK 1\nDONE"
  })
}

test "a request that ACKs free goes out after their replies, and before those to later lines" {
  with_server(() => {
    create_run(["a 0 9 ok p", "b 0 9 ok p", "a 9 10 ok p"], "speed=max")
    expect send("A", "CONTINUE r 1\nDRIVE r") == "OK\nOK\nREQUEST 1 a p\nREQUEST 2 b p"
    expect send("A", "PING\nACK 1 ok 9\nPING\nACK 2 ok 9\nACK 2 ok 9\nPING\nACK 9 ok").lines()
      == ["PONG", "OK 1", "PONG", "OK 2", "ERR unsent", "REQUEST 3 a p", "PONG", "ERR unsent"]
  })
}
