# Notes

## Rules that must always hold
1. No request goes out until every request that finished before it in the trace has been acknowledged. That includes a lower-numbered one that finished at the very instant that it started.
2. No request waits to go out for the acknowledgment of one that it overlapped in the trace. So a run has no limit on how many requests it has out.
3. A session is with one driver at a time, which gets its requests in order. It leaves a connected driver only after a `SPREAD`, and at most once for each. Spreading never repeats, skips or delays a request.
4. Nothing at or past a breakpoint goes out until the engineer continues.
5. A crash loses nothing that was confirmed: no request is skipped, and an acknowledged one is never sent again.
6. The replay never runs faster than the speed that the engineer chose.
7. The report names the earliest request that departed from the trace in each way, whatever order the acknowledgments came in. A request that waited for its `FINISH` is never said to have lost an overlap.
8. No request is told to finish until every request that overlapped it has begun.
9. Holding never wedges a run: with enough drivers that begin what they're sent and acknowledge when told, it reaches its next breakpoint or its end.
10. A driver is told `DONE` only if its own run finished, and then always is, so long as it stays connected and keeps reading. It gets all of its `MOVED` lines first, however far behind it is.
11. The server's own delay in reading an `ACK` never makes a timing depart.
12. A lone run with few requests open never runs out of memory on a trace that was accepted. Unread `MOVED` lines count as open requests.

## Other rules that a user would notice
These are the ones that neither SPEC.md nor README.md gives.

### Traces and runs
- A trace can have many runs at once.
- A run that's listed as `dropping` keeps its name, but is `ERR missing` to any command about it except `DROP`.
- Requests before a breakpoint still go out, are repeated and can be acknowledged while the run is paused.
- After a restart, a run that wasn't paused goes on as soon as it has its drivers. The gap before its next request is waited out again in full.

### Pace
- While the next request has to wait, the trace's clock stops at its start. So a delay shifts the rest of the run, and isn't made up for by a burst.
- If the server itself is late, as when its disk is full or slow, it makes up a quarter of a second at most, and the rest of that delay shifts the run too. So two requests can go out that much closer together than the speed says, but neither is ever ahead of its own time.
- Only how long a request took can depart in its timing. A late start isn't reported.

### Sessions
- A session's requests may overlap each other. They're sent in order, without waiting for acknowledgments, so a repeat can follow a later request of its session that was already acknowledged.
- Only a `SPREAD` evens out the load. So after a crash the first driver back gets every active session, unless `drivers=` has the run wait for the others.
- A session that a `SPREAD` has yet to deal adds to no driver's count.
- `SPREAD` saves nothing, so it works on a full disk.

### Drivers
- A driver that pings but never acknowledges stalls its run until it's stopped, or the run is dropped.
- `ACK` and `BEGUN` lines that arrive together share a write to the disk, whatever lines are between them. If it fails, the one `ERR` is for them all.
- `FINISH` lines are queued 1,000 at a time. If a driver goes while a larger burst that it helped to free is going out, those that are queued still go out, and show as `finishing`. The rest are held again, until that driver's requests have begun anew.
- `DROPPED` may cut a driver's `MOVED` lines short.
- After its run's end, a driver's lines are read and ignored. Its connection lasts until it closes that, or for a minute neither sends anything nor is seen to read.
