# Notes

## Open questions about the spec
- **Is a request that finished at the very instant that another started "before" it?** Here it is, provided that it also comes earlier in the trace. Waiting is the safer reading, and the two didn't overlap.
- **What becomes of a request that was out when its driver or the server died?** Nobody knows whether it ran. It's sent again, and marked as a repeat so that the driver can decide.
- **How strongly are overlaps preserved?** Requests that overlapped never wait for each other's acknowledgments. The server can't make a driver keep one running until the other starts, so one that finishes early can still lose its overlap.
- **Which timings can depart from the trace?** How long each request took. A late start isn't reported, since it follows from the chosen speed, a breakpoint or an earlier request.
- **Who may do what?** The spec names no accounts, so anyone who can reach the port may act as an engineer or a driver.

## Rules that must always hold
1. No request goes out until every request that finished before it in the trace has been acknowledged.
2. Requests that overlapped in the trace never wait for each other's acknowledgments.
3. A session is with one driver at a time, which gets its requests in order.
4. Nothing at or past my breakpoint goes out until I continue.
5. A crash loses nothing that was confirmed: no request is skipped, and an acknowledged one is never sent again.
6. The replay never runs faster than the speed that I chose.
7. The report names the earliest request that departed from the trace, whatever order the acknowledgments came in.
