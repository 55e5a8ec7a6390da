// The server's own timing of a request, when it's slow to get to the ACK.
import server/scenarios { checkpoint, set_disk_fault, wait, write_bytes, write_bytes_until }
import ./scenes { create_run, replied_at, send, with_server }

with scenarios

type Seconds = Int where 1 <= it <= 5
type Thousands = Int where 0 <= it <= 15

test "a timing departs just if its ACK was early or late, whatever came before that" (
  took: Seconds,
  sync: Seconds,
  pings: Thousands,
) {
  set_time_limit(120s)
  with_server(() => {
    create_run(["a 0 3000000 ok A", "b 0 1 ok B"], "tolerance=1500000")
    _ = send("driver", "CONTINUE r 1\nDRIVE r")
    sent_at = replied_at()
    set_disk_fault(:slow(sync * 2s))
    _ = write_bytes("driver", "ACK 2 ok 1\n{"PING\n".repeat(pings * 1_000)}", 0s)
    wait(Duration.from_ms(sent_at + took * 1_000 - checkpoint().at))
    _ = write_bytes_until("driver", "ACK 1 ok\n", 30s, it => it.bytes().ends_with("DONE\n"))

    (report, replayed) = send("engineer", "REPORT r").lines()[3].cut_text(" replayed=")
    if took is 2..=4 {
      expect report == "timings departed=0"
    } else {
      expect report == "timings departed=1 first=1 session=a start=0 traced=3000000"
      expect replayed?.to_int() is some(micros) and 0 <= micros - took * 1_000_000 <= 5_000
    }
  })
}
