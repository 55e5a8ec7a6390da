// Whether requests reach a driver of the real server at the chosen speed.
import server/scenarios {
  checkpoint, close, power_loss, set_disk_fault, start, wait, write_bytes_until,
}
import ./scenes { create_run, receive, replied_at, reply_ms, send, with_server }

with scenarios

// Three requests that all overlap, and start four seconds apart.
const overlapping: List<Text> = [
  "a 1000000 90000000 ok A",
  "b 5000000 90000000 ok B",
  "c 9000000 90000000 ok C",
]

// Expects the driver to get just this line, that many milliseconds after `since`. The margin is for
// two writes to the scene's disk, of 3 or 4 ms each, and the timer.
fn expect_at(since: Int, ms: Int, line: Str) {
  expect receive("driver", 30s) == line
  expect 0 <= replied_at() - since - ms <= 10
}

// Starts the run, and returns when that was.
fn begin() -> Int {
  expect send("driver", "DRIVE r") == "OK"
  wait(3s)  // The time that a run spends paused doesn't count.
  since = checkpoint().at
  expect send("engineer", "CONTINUE r 1") == "OK"
  expect receive("driver") == "REQUEST 1 a A"
  since
}

test "requests go out at the chosen speed" {
  (settings, gap_ms) = each(("", 4_000), ("speed=400%", 1_000), ("speed=50%", 8_000))
  with_server(() => {
    create_run(overlapping, settings)
    since = begin()
    expect_at(since, gap_ms, "REQUEST 2 b B")
    expect_at(since, 2 * gap_ms, "REQUEST 3 c C")
  })
}

test "a new speed applies to what's left of a gap" {
  with_server(() => {
    create_run(overlapping)
    since = begin()
    wait(Duration.from_ms(since + 2_000 - checkpoint().at))
    expect send("engineer", "SPEED r 200%") == "OK"
    expect_at(since, 3_000, "REQUEST 2 b B")
    expect_at(since, 5_000, "REQUEST 3 c C")
  })
}

test "a late acknowledgment delays the rest of the trace, and an early one doesn't hurry it" {
  with_server(() => {
    create_run(["a 0 1000000 ok A", "b 2000000 3000000 ok B", "c 5000000 6000000 ok C"])
    _ = begin()
    expect receive("driver", 20s) == ""

    since = checkpoint().at
    expect send("driver", "ACK 1 ok") == "OK 1\nREQUEST 2 b B"
    expect send("driver", "ACK 2 ok") == "OK 2"
    expect_at(since, 3_000, "REQUEST 3 c C")
  })
}

test "a burst that's too large for one change goes out whole, and in order" {
  with_server(() => {
    requests: List<Text> = List.filled(1_100, "a 0 9 ok A")
    create_run(requests)
    expected = List.filled_by(1_100, i => "REQUEST {i + 1} a A\n").join("")
    reply = write_bytes_until("driver", "CONTINUE r 1\nDRIVE r\n", 5s, it => it.contains("1100"))
    expect reply.bytes() == "OK\nOK\n{expected}"
  })
}

test "a restart doesn't cut a gap short" {
  with_server(() => {
    create_run(overlapping)
    _ = begin()
    power_loss()
    close("driver")
    start([])
    wait(1m)

    since = checkpoint().at
    expect send("driver", "DRIVE r") == "OK\nREPEAT 1 a A"
    expect_at(since, 4_000, "REQUEST 2 b B")
  })
}

test "time that's lost to a full disk isn't made up for by a burst" {
  with_server(() => {
    create_run(overlapping)
    _ = begin()
    set_disk_fault(:full)
    expect receive("driver", 20s) == ""

    set_disk_fault(:ok)
    expect receive("driver", 2s) == "REQUEST 2 b B"

    // The clock is left a quarter of a second ahead, less the few milliseconds that saving took.
    since = replied_at()
    expect_at(since - 5, 3_750, "REQUEST 3 c C")
  })
}

test "a release that's slow to be saved doesn't shorten the gap after it" {
  with_server(() => {
    create_run(overlapping)
    since = begin()
    set_disk_fault(:slow(3s))
    wait(Duration.from_ms(since + 4_500 - checkpoint().at))
    set_disk_fault(:ok)
    expect_at(since, 7_000, "REQUEST 2 b B")

    // The clock is left a quarter of a second ahead.
    expect_at(replied_at(), 3_750, "REQUEST 3 c C")
  })
}

type Seconds = Int where 0 <= it <= 4

// What comes between one request and the next. The next waits for an acknowledgment if there's a
// `reply_after`, and each write to the disk meanwhile takes `stall`.
data Step { gap: Seconds, reply_after: Seconds?, stall: Seconds }

test "however slow the disk is, each gap is kept, and grows only by what held it up" (
  steps: [Step; 4],
) {
  var requests = List<Text>(), start = 0
  for step in steps {
    finish = if step.reply_after is none { 90_000_000 } else { start }
    requests.push("a {start} {finish} ok A")
    start += (1 + step.gap) * 1_000_000
  }

  with_server(() => {
    create_run(requests + ["a {start} {start} ok A"])
    expect send("driver", "CONTINUE r 1\nDRIVE r") == "OK\nOK\nREQUEST 1 a A"
    for index, Step { gap, reply_after, stall } in steps {
      since = checkpoint().at
      set_disk_fault(if stall == 0 { :ok } else { :slow(stall * 1s) }, optional: true)
      wait((reply_after else 0) * 1s)
      line = if reply_after is none { "" } else { "ACK {index + 1} ok\n" }
      expected = "REQUEST {index + 2} a A\n"
      reply = write_bytes_until("driver", line, 30s, it => it.contains(expected))
      expect reply.bytes().ends_with(expected)

      // The time that the scene takes over each reply can delay an acknowledgment.
      longest = (max(1 + gap, (reply_after else 0) + stall) + stall) * 1_000 + reply_ms + 50
      expect (1 + gap) * 1_000 - 260 <= checkpoint().at - since <= longest
    }
  })
}
