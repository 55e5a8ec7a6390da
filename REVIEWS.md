# Reviews

## 2027-01-07, at 3fc5c1e
Two bugs, both seen in the built server over loopback.

### 1. An `ACK` isn't timed when it arrives, so the report names a departure that didn't happen
**Input.** Request 1 is of session `a`, from 0 to 100000, with a short payload. Requests 2 to 21 are of 20 other sessions, from 0 to 10000000, with payloads of 1 MiB. Request 22 is of `a`, from 100000 to 100001. The run has `speed=100% tolerance=50000`. Its one driver reads request 1, and sends `ACK 1 ok` 0.1 s later. It reads the large requests only after 3 s.

**Right answer.** `timings departed=0`. README.md says that without `took`, the server times a request "from sending it to this line's arrival". Request 1 was read at once, and its `ACK` came on time.

**What it did.** `timings departed=1 first=1 session=a start=0 traced=100000 replayed=3001695`, and `STATUS` had `acknowledged=0` for those 3 s (2 tries of 2). A driver that reads steadily, one request every 0.25 s, gets about `replayed=252000` (3 of 3). With 10-byte payloads, both drivers get `departed=0`.

A burst does it too. 50,000 short requests all run from 0 to 100000, at `speed=max tolerance=50000`. The driver reads them all, and 0.1 s later sends every `ACK` in one write, while reading the replies. All but the last give a `took` of 100000. The report has `first=50000`, with `replayed=281100` or `343291`. With 5,000 requests it's right.

### 2. A driver that pings while it's behind loses `MOVED` lines and `DONE`
**Input.** There are 10,000 sessions, with names of 36 bytes. Each has a request from 0 to 1, and then each has one from 1 to 2. The run is at `speed=max`, with breakpoints at 10001 and 15001.
1. Driver A, alone, acknowledges the first 10,000.
2. The engineer sends `SPREAD` and continues, and A acknowledges the next 5,000.
3. B joins, the engineer continues, and B acknowledges the last 5,000, which ends the run.
4. Meanwhile A reads on. It takes 10 ms over each `MOVED`, as if closing a database connection, and sends `PING` every 10 s.

**Right answer.** A gets 5,000 `MOVED` lines and then `DONE`. NOTES.md says "A driver gets all of its `MOVED` lines before `DONE`, however far behind it is", and README.md tells drivers to ping.

**What it did.** A got between 2,858 and 3,715 `MOVED` lines, and then its connection ended with no `DONE` (5 tries of 5). So it can't tell the finished run from a crash. If it never pings, it gets all 5,000 and `DONE` (2 of 2). A backlog of only 75 lines survived the pings.

### For the owner to decide
README.md or NOTES.md names each of these but the last. Each was tried, and could hurt a user.
- **`SPREAD` can say `OK` and move nothing.** With 10 sessions, where each request overlaps its session's next by 1 µs, a late driver got none of the other 990 requests. No command shows that sessions are still to be dealt.
- **A moved session can be open on two database connections.** The new driver got and acknowledged a request before the old one had read `MOVED`. Locks left on the old connection could cause a departure.
- **A hung driver can run a request a second time.** After 60 s another driver got and acknowledged `REPEAT 1`. The first then woke, and still read `REQUEST 1`.
- **A free run can miss a lost overlap.** One request was acknowledged before its partner's driver had read anything, and the report said `overlaps departed=0`.
- **Wide runs can fill the memory.** With `STET_MEMORY=64M`, eight runs of 100,000 overlapping requests stalled partway, while `STATUS` said `running`. A `SPREAD` of one then had its connection reset, with no `ERR no_room` (2 of 2). The server stayed up, and `DROP RUN` worked.
- **Anyone may do anything.** A new connection dropped a run that had 500 drivers.
- **Pinging doesn't keep a driver that isn't reading.** One that pinged every second, with 30 MB of requests unread, was removed after 61 s. README.md gives only silence as a reason.

### Tried, and found right
- About 4,100 random runs, two at a time, against a separate model written for this review. They were free and holding, with ties, breakpoints, drivers coming and going, 21,000 moves and 1,200 kills. Every driver's lines, `STATUS`, `PENDING` and the report's departures agreed.
- Malformed `SPREAD` lines, and `SPREAD` of an empty run, of a finished one, over 500 drivers and while writes to the disk failed.
- Times of 2^53 at the slowest and fastest speeds, and a silent driver that's still being sent requests.
- A journal cut short (exit code 4), and a second server on the same data through a link (exit code 3).
- slow/million.sh.

A `SPEED` during a slow write, which NOTES.md names as a gap, wasn't tried.

## 2027-01-07, at 49f916b
A second review, which looked where the first didn't. Three more bugs, all seen in the built server over loopback. The two above weren't tried again, and the code hasn't changed since.

### 3. A driver that sends `BEGUN` and `ACK` together can deadlock with the server
**Input.** A million requests of 100 sessions all run from 0 to 100, with 100-byte payloads. The run has `speed=max overlaps=hold`. Its one driver has one thread, as those in test/load.py do. It reads a line, and answers each `REQUEST n` with `BEGUN n` and `ACK n ok 100`, as it would for a statement that fails at once.

**Right answer.** The run reaches `DONE`. README.md says that a driver "may `ACK` at any time", and NOTES.md says only that alternating the two "is slower".

**What it did.** In 3 tries of 5, neither side read any more, and after 65 s the server reset the connection with no `ERR`. The driver had read between 247,032 and 344,507 requests, and only 224 to 313 were acknowledged, so all the others have to be repeated. The other two tries didn't stall, but took about 170 s. Nor did one try each with 200,000, 300,000 and 500,000 requests. A driver that waits for `FINISH` does the million in 27 s.

A driver that never stops reading is hurt too, and by a far smaller trace. With 10,000 such requests, and 10 ms added to each sync of the disk, the run took 109 s, against 0.4 s if the driver waits for `FINISH`. No `PING` was answered. At 60 s, with about 5,540 acknowledged, no line that it had sent in the last minute had been answered, which is when README.md tells a driver to abandon its sessions (2 tries of 2).

### 4. A trace with a session for each request is accepted, and then its run can't finish
**Input.** The server has `STET_MEMORY=256M`. The trace has 940,000 requests with 100-byte payloads, each of a session of its own that's named by a UUID, as from a customer who doesn't pool. Request n runs from 10 × n to 10 × n + 1000, so only 100 are ever open. The whole upload is `OK`. The run is at `speed=max`, and its one driver acknowledges each request at once.

**Right answer.** The run reaches `DONE`. NOTES.md says that the limit on uploads "leaves runs some room to go on". The exception that it names is a great many overlaps, and lasts only until the requests are acknowledged.

**What it did.** The driver was closed with `ERR no_room` at `released=626839 acknowledged=626739`. That driver's leaving freed no room. Each of three more got about 200 requests, and then `ERR no_room`. After a restart with the same limit, one driver did all of the remaining 313,000. With 64M and 200,000 requests, it stops at about 185,000 (2 tries of 2), and finishes if they share 1,000 sessions with names of the same length. With 256M and 850,000, it finishes.

### 5. A driver of a dropped run can be told `DONE`
**Input.** Run `r` has 200 overlapping requests with payloads of 1 MiB. Driver A reads one, and then falls behind. The engineer sends `DROP RUN r`, and makes a new run `r` of a trace with one request, which driver B finishes. Then A reads on.

**Right answer.** `DROPPED`, since A's run was dropped with nothing acknowledged. That's what A gets if the name isn't used again.

**What it did.** A got its second request of 200, and then `DONE` (3 tries of 3).

### For the owner to decide
README.md or NOTES.md names the first four. Each was tried, and could hurt a user.
- **A `SPEED` during a slow write shortens the next gap.** Two requests were 4 s apart, and the first one's write took 3 s. A `SPEED r 100%` in that time, which changes no setting, made them go out 1.0 s apart (2 of 2). Without it they were 3.75 s apart.
- **How `ACK`s are packed changes the report.** Requests run from 0 to 10, 0 to 100 and 10 to 50. `ACK 1` and `ACK 2` in one write gave `overlaps departed=1 first=2`, with `missed=3`. With a wait between them it was `departed=0`.
- **A payload can lose its last byte.** One that ended in CR, in an `ADD` that ended in LF alone, got `OK` and reached the driver without the CR.
- **A journal that's cut short after a crash is taken as whole.** The first review's exit code 4 doesn't always follow. After a kill, with half of state.1 cut off, the server started with 13 of 100 confirmed `ACK`s, and sent `REPEAT 14`. Its log said only that 78 bytes were torn.
- **`PAUSE` can't stop what's queued.** A slow driver had read 1 of 200 large requests, but all were released, so `PAUSE` and `BREAK r 150` were `ERR passed`.
- **An upload of 1 MiB payloads can fill a small memory with no `ERR no_room`.** With 64M, its connection just ended after about 36 requests (7 of 7). `TRACES` gave the size to go on from, and a run beside it finished. With 256M it got `ERR no_room`.
- **If the data is removed or replaced while in use, a driver gets no `ERR down`.** Its `ACK` had no reply, and its connection was still open after 100 s.

### Tried, and found right
- Names and payloads that look like HTTP, as a connection's first line. Only `DROP TRACE HTTP/1.1` was taken for it, and closed.
- The server's own timing of a punctual driver, during another engineer's large upload, `DROP`, `PENDING` or wide run, and beside 9,000 other runs with drivers. Nothing departed.
- Filling 64M, 128M and 256M with uploads, and then a kill, a restart, a run, a `DROP` and another upload.
- Writes and syncs that fail with EIO or ENOSPC during a run. No confirmed request was sent again.
- 180 flipped bits in the journal. All gave exit code 4, but for one that changed nothing in `STATUS`.
- A driver that half-closes, a million `ACK`s with 255-byte outcomes, and a driver that leaves while four million requests are held, which kept other writes waiting for 2 s.
