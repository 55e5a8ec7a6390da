# Notes

## Open questions about the spec
- **Is a request that finished at the very instant that another started "before" it?** Here it is, provided that it also comes earlier in the trace. Waiting is the safer reading, and the two didn't overlap.
- **What becomes of a request that was out when its driver or the server died?** Nobody knows whether it ran. It's sent again, and marked as a repeat so that the driver can decide.
- **Does a departed driver's request still count as begun in a free run?** Here it does, since it has been released. The ticket takes that back only under "Holding".
- **What if a driver goes while the `FINISH` lines that it helped to free are going out?** They're queued for their drivers 1,000 at a time. Those that are queued still go out, and show as `finishing`. The rest of a larger burst are held again, until that driver's requests have begun anew.
- **Which timings can depart from the trace?** How long each request took. A late start isn't reported, since it follows from the chosen speed, a breakpoint or an earlier request.
- **May a server that was late catch up?** A little, or every write to the disk would slow the run. So two requests can go out up to a quarter of a second closer together than the speed says, if the first was that late. Neither is ever ahead of its own time.
- **May a run be limited in how many requests it has out?** Here it isn't, since a limit would make overlapping requests wait for each other. So a trace with a great many overlaps can use up the memory. Other runs then stall too, and drivers are closed with `ERR no_room`, until that run is dropped or its requests are acknowledged.
- **Do unread `MOVED` lines count as open requests under rule 15?** Here they do, since each takes memory until it's sent. So with memory full, a `SPREAD` of tens of thousands of sessions can stall a run until their old driver reads on or is removed.
- **Should a driver need a lease?** Here it doesn't. One that hangs for a minute loses its sessions, but when it wakes it still reads the requests that were sent before its connection closed, which another driver has repeated by then. Only the driver can refuse those, and README.md says how. The alternative is to hand nothing over until the engineer says that the old driver is dead.
- **Does a trace arrive sorted?** Here it has to be uploaded in order of start, and a request that goes back in time is rejected. One number then gives its place in the upload, the replay and the report.
- **Who may do what?** The spec names no accounts, so anyone who can reach the port may act as an engineer or a driver.

## Rules that must always hold
1. No request goes out until every request that finished before it in the trace has been acknowledged.
2. No request waits to go out for the acknowledgment of one that it overlapped in the trace.
3. A session is with one driver at a time, which gets its requests in order.
4. Nothing at or past my breakpoint goes out until I continue.
5. A crash loses nothing that was confirmed: no request is skipped, and an acknowledged one is never sent again.
6. The replay never runs faster than the speed that I chose.
7. The report names the earliest request that departed from the trace, whatever order the acknowledgments came in.
8. No request is told to finish until every request that overlapped it has begun. Two overlap if the later-numbered one starts before the other finishes.
9. Holding never wedges a run: with enough drivers that begin what they're sent and acknowledge when told, it reaches its next breakpoint or its end.
10. The report names the earliest request that lost an overlap, and never one that waited for its `FINISH`.
11. Spreading never repeats, skips or holds back a request.
12. A session leaves a connected driver only after a `SPREAD`, and at most once for each.
13. A driver is told `DONE` only if its own run finished, and then always is, so long as it stays connected and keeps reading.
14. The server's own delay in reading an `ACK` never makes a timing depart.
15. A lone run with few requests open never runs out of memory on a trace that was accepted.

## Other rules that a user would notice
- Requests with the same start go out in the order that they were uploaded.
- A session's requests may overlap each other. They're sent in order, without waiting for acknowledgments, so a repeat can follow a later request of its session that was already acknowledged.
- A new session goes to the driver that has been given the fewest since it joined or since the last `SPREAD`, and stays until that connection ends or a `SPREAD` deals it again. Nothing else evens out the load, so set `drivers=` to keep the first one back after a crash from getting every active session.
- After a `SPREAD`, a session that always has a request open is never dealt. Its requests go to its old driver, and add to no count.
- A driver gets all of its `MOVED` lines before `DONE`, however far behind it is. `DROPPED` may cut them short.
- After its run's end, a driver's lines are read and ignored. Its connection lasts until it closes that, or for a minute neither sends anything nor is seen to read.
- `SPREAD` saves nothing, so it works on a full disk. Like any command but `DROP`, it's `ERR missing` for a run that's listed as `dropping`.
- A driver that pings but never acknowledges holds up its run until it's stopped, or the run is dropped.
- While the next request is held back, the trace's clock stops at its start. So a delay shifts the rest of the run, and isn't made up for by a burst.
- If the server itself is late, as when its disk is full or slow, it makes up a quarter of a second at most. The rest of that delay shifts the run too, unless a `SPEED` is taken during the slow write.
- After a restart, a run that wasn't paused goes on as soon as it has its drivers. The gap before its next request is waited out again in full.
- Requests before a breakpoint still go out, are repeated and can be acknowledged while the run is paused.
- A driver can begin or acknowledge only what it was sent on its current connection before that line arrived, and can acknowledge it only once.
- `ACK` and `BEGUN` lines that arrive together are all taken before anything that they free goes out, whatever lines are between them. So an `ACK` can lose its overlap with a request that an earlier one frees, or never get its `FINISH`.
- Those lines share a write to the disk. If it fails, the one `ERR` is for them all.
- An `ACK` that's taken while its `FINISH` is still queued counts as one without a `FINISH`.
- A trace can have many runs at once, and can't be dropped while it has any.
- There can be 10,000 traces and 10,000 runs.
