# Reviews

## 2027-01-07, at 3fc5c1e
Two bugs, both seen in the built server over loopback.

### 1. An `ACK` isn't timed when it arrives, so the report names a departure that didn't happen
**Input.** Request 1 is of session `a`, from 0 to 100000, with a short payload. Requests 2 to 21 are of 20 other sessions, from 0 to 10000000, with payloads of 1 MiB. Request 22 is of `a`, from 100000 to 100001. The run has `speed=100% tolerance=50000`. Its one driver reads request 1, and sends `ACK 1 ok` 0.1 s later. It reads the large requests only after 3 s.

**Right answer.** `timings departed=0`. README.md says that without `took`, the server times a request "from sending it to this line's arrival". Request 1 was read at once, and its `ACK` came on time.

**What it did.** `timings departed=1 first=1 session=a start=0 traced=100000 replayed=3001695`, and `STATUS` had `acknowledged=0` for those 3 s (2 tries of 2). A driver that reads steadily, one request every 0.25 s, gets about `replayed=252000` (3 of 3). With 10-byte payloads, both drivers get `departed=0`.

A burst does it too. 50,000 short requests all run from 0 to 100000, at `speed=max tolerance=50000`. The driver reads them all, and 0.1 s later sends every `ACK` in one write, while reading the replies. All but the last give a `took` of 100000. The report has `first=50000`, with `replayed=281100` or `343291`. With 5,000 requests it's right.

### 2. A driver that pings while it's behind loses `MOVED` lines and `DONE`
**Input.** There are 10,000 sessions, with names of 36 bytes. Each has a request from 0 to 1, and then each has one from 1 to 2. The run is at `speed=max`, with breakpoints at 10001 and 15001.
1. Driver A, alone, acknowledges the first 10,000.
2. The engineer sends `SPREAD` and continues, and A acknowledges the next 5,000.
3. B joins, the engineer continues, and B acknowledges the last 5,000, which ends the run.
4. Meanwhile A reads on. It takes 10 ms over each `MOVED`, as if closing a database connection, and sends `PING` every 10 s.

**Right answer.** A gets 5,000 `MOVED` lines and then `DONE`. NOTES.md says "A driver gets all of its `MOVED` lines before `DONE`, however far behind it is", and README.md tells drivers to ping.

**What it did.** A got between 2,858 and 3,715 `MOVED` lines, and then its connection ended with no `DONE` (5 tries of 5). So it can't tell the finished run from a crash. If it never pings, it gets all 5,000 and `DONE` (2 of 2). A backlog of only 75 lines survived the pings.

### For the owner to decide
README.md or NOTES.md names each of these but the last. Each was tried, and could hurt a user.
- **`SPREAD` can say `OK` and move nothing.** With 10 sessions, where each request overlaps its session's next by 1 µs, a late driver got none of the other 990 requests. No command shows that sessions are still to be dealt.
- **A moved session can be open on two database connections.** The new driver got and acknowledged a request before the old one had read `MOVED`. Locks left on the old connection could cause a departure.
- **A hung driver can run a request a second time.** After 60 s another driver got and acknowledged `REPEAT 1`. The first then woke, and still read `REQUEST 1`.
- **A free run can miss a lost overlap.** One request was acknowledged before its partner's driver had read anything, and the report said `overlaps departed=0`.
- **Wide runs can fill the memory.** With `STET_MEMORY=64M`, eight runs of 100,000 overlapping requests stalled partway, while `STATUS` said `running`. A `SPREAD` of one then had its connection reset, with no `ERR no_room` (2 of 2). The server stayed up, and `DROP RUN` worked.
- **Anyone may do anything.** A new connection dropped a run that had 500 drivers.
- **Pinging doesn't keep a driver that isn't reading.** One that pinged every second, with 30 MB of requests unread, was removed after 61 s. README.md gives only silence as a reason.

### Tried, and found right
- About 4,100 random runs, two at a time, against a separate model written for this review. They were free and holding, with ties, breakpoints, drivers coming and going, 21,000 moves and 1,200 kills. Every driver's lines, `STATUS`, `PENDING` and the report's departures agreed.
- Malformed `SPREAD` lines, and `SPREAD` of an empty run, of a finished one, over 500 drivers and while writes to the disk failed.
- Times of 2^53 at the slowest and fastest speeds, and a silent driver that's still being sent requests.
- A journal cut short (exit code 4), and a second server on the same data through a link (exit code 3).
- slow/million.sh.

A `SPEED` during a slow write, which NOTES.md names as a gap, wasn't tried.
