// How the real server times a request whose ACK doesn't say how long it took.
import server/scenarios { checkpoint, set_disk_fault, wait, write_bytes, write_bytes_until }
import ./scenes { create_run, replied_at, send, with_server }

with scenarios

test "the server times a request if its driver doesn't" {
  with_server(() => {
    create_run(["ann 0 5000000 ok A", "bo 0 5000000 ok B"], "tolerance=1000000")
    _ = send("driver", "CONTINUE r 1\nDRIVE r")
    wait(5s)
    expect send("driver", "ACK 1 ok") == "OK 1"
    wait(2s)
    expect send("driver", "ACK 2 ok") == "OK 2\nDONE"
    expect send("engineer", "REPORT r").contains(
      "outcomes departed=0\ntimings departed=1 first=2 session=bo start=0 traced=5000000 replayed=7"
    )
  })
}

// Starts a run of a short request and then these. The short one's ACK keeps the server saving for
// seconds. Returns when the requests were sent.
fn start_with_a_slow_save(requests: List<Text>) -> Int {
  create_run(["bo 0 1 ok B"] + requests)
  _ = send("driver", "CONTINUE r 1\nDRIVE r")
  sent_at = replied_at()
  set_disk_fault(:slow(2s))
  write_while_saving("ACK 1 ok 1\n")
  sent_at
}

// The server is still saving the first ACK if that has had no reply.
fn write_while_saving(lines: Str) { expect write_bytes("driver", lines, 0s).bytes() == "" }

fn read_to_the_end() -> Text {
  write_bytes_until("driver", "", 30s, it => it.bytes().ends_with("DONE\n")).bytes().utf8_lossy()
}

test "the time that the server spends saving isn't counted against a request" {
  with_server(() => {
    sent_at = start_with_a_slow_save(List.filled(20, "ann 0 1000000 ok A"))
    wait(Duration.from_ms(sent_at + 1_000 - checkpoint().at))

    // They all finish on time, and then wait for that save and for their own.
    write_while_saving(List.filled_by(20, i => "ACK {i + 2} ok\n").join("PING\n"))
    expect read_to_the_end().ends_with("OK 21\nDONE\n")
    expect send("engineer", "REPORT r").lines()[3] == "timings departed=0"
  })
}

// What a driver can send ahead of an ACK.
type Earlier = ack | ping | nonsense
type Millis = Int where 0 <= it <= 200

test "the server times a request by when its ACK arrived, whatever else it's saving" (
  earlier_ones: [Earlier; 300],
  pause: Millis,
) {
  var lines = "", last = 2
  for earlier in earlier_ones {
    lines.add(match earlier {
      :ack => "ACK {last} ok 1\n"
      :ping => "PING\n"
      :nonsense => "ACK\n"
    })

    if earlier is :ack { last += 1 }
  }

  with_server(() => {
    sent_at = start_with_a_slow_save(List.filled(last - 1, "ann 0 1 ok A"))
    write_while_saving(lines)
    wait(pause * 1ms)
    took = (checkpoint().at - sent_at) * 1_000
    write_while_saving("ACK {last} ok\n")
    _ = read_to_the_end()

    // The margin is for the scene's network.
    (report, replayed) = send("engineer", "REPORT r").lines()[3].cut_last('=')
    expect report.ends_with("departed=1 first={last} session=ann start=0 traced=1 replayed")
    expect replayed?.to_int() is some(micros) and 0 <= micros - took <= 5_000
  })
}

type Seconds = Int where 1 <= it <= 5
type Thousands = Int where 0 <= it <= 15

test "a timing departs just if its ACK was early or late, whatever came before that" (
  took: Seconds,
  sync: Seconds,
  pings: Thousands,
) {
  set_time_limit(120s)
  with_server(() => {
    create_run(["a 0 3000000 ok A", "b 0 1 ok B"], "tolerance=1500000")
    _ = send("driver", "CONTINUE r 1\nDRIVE r")
    sent_at = replied_at()
    set_disk_fault(:slow(sync * 2s))
    _ = write_bytes("driver", "ACK 2 ok 1\n{"PING\n".repeat(pings * 1_000)}", 0s)
    wait(Duration.from_ms(sent_at + took * 1_000 - checkpoint().at))
    _ = write_bytes_until("driver", "ACK 1 ok\n", 30s, it => it.bytes().ends_with("DONE\n"))

    (report, replayed) = send("engineer", "REPORT r").lines()[3].cut_text(" replayed=")
    if took is 2..=4 {
      expect report == "timings departed=0"
    } else {
      expect report == "timings departed=1 first=1 session=a start=0 traced=3000000"
      expect replayed?.to_int() is some(micros) and 0 <= micros - took * 1_000_000 <= 5_000
    }
  })
}
