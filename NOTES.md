# Notes

## Open questions about the spec
- **What does the local side speak?** The spec names no protocol. The package does no input or output: its host ends the local connections, with sockets or a TCP stack of its own, and passes on their bytes, closes and failures.
- **When does the far proxy confirm a byte?** Here, once the real receiver has it, and not when it has merely crossed the hop. That is what lets the near proxy see the drain rate.
- **Do both directions share the pool?** They use the same memory, but each has a fixed part of it. Otherwise two proxies that were both full of outgoing bytes would wait for each other forever.
- **Should a stalled receiver be timed out?** It isn't, and it keeps its share of the pool. Ten downloads that stalled one after another in an 8 MiB pool left the next one 29 KB/s of a 1 MB/s hop. A host can abort them. The proxy could too, but would then drop bytes that it has acknowledged.
- **Can the host be trusted to raise `session` at every start?** The package assumes so. If a session is used again, a new flow can be taken for an old one: its bytes reach the wrong receiver, and its close is still confirmed. If it's lower, the hop stays down until the other proxy restarts. Catching either needs a random number from the host, and a change to the packets.
- **Can the hop be slower than its set rate, as in a rain fade?** The package assumes not. At 80% of the rate, one download queued so much in the simulated modem that keys took 10 s. Following the real rate needs congestion control.
- **Can anyone else send packets to a proxy?** The package assumes not. One packet with the same settings and a higher session, even from a stray test proxy, aborts every flow, and keeps the hop down until the proxy that took it restarts. Stopping that needs a shared key.
- **Does the hop reorder packets much?** One that's overtaken by more than an eighth of a round trip is sent again. With up to 100 ms of jitter each way, that cost a download a fifth of its speed. Waiting longer would delay every key that's really lost.

## Rules that must always hold
1. The windows promised to senders never add up to more than the free buffer space, and a promise is never taken back from a sender that is still sending.
2. A byte that was acknowledged is kept until the far proxy confirms it or the connection is aborted.
3. The receiver gets the sender's bytes, in order and once each, whatever the hop does to the packets.
4. A clean close is confirmed only after every byte has reached the real receiver.
5. A failure reaches both ends as a failure, and never looks like a clean close.
6. Bulk transfers and stalled receivers can't crowd out interactive work, in the pool or on the hop.
7. The pool never grows, and a flow that is over gives all of its space back.

## Other rules
- The pool's two parts are the flows' reserves, plus a share of the rest in proportion to each direction's rate.
- A flow with at most 256 bytes waiting counts as interactive, and may send once after each bulk packet. One with more takes turns with the bulk transfers, apart from its first packet after a pause.
- A destination is at most 255 bytes, and means nothing to the proxies.
- A flow may be opened before the proxies have found each other. Its bytes are acknowledged, and wait.
- A close is confirmed to the sender only after the far host has taken `:ended`.
- An abort drops the undelivered bytes in both directions, even those that have crossed the hop. The host that aborts gets `:aborted` too. If both abort at once, each keeps its own reason.
- A close that the far side had completed is still confirmed if the flow then fails. Once both directions are complete at one end, a failure is ignored there.
- `:aborted` doesn't mean that the bytes failed to arrive, only that nobody can confirm them.
- After `give_up_after` with nothing acknowledged, flows fail with `:hop_down`, and `open` is refused until the hop answers again. A slow or stalled receiver is never timed out.
- When one proxy restarts, the other's flows fail with `:proxy_restarted`, and nothing is delivered twice. A proxy that starts with a lower session than before is ignored.
- An idle proxy pings about eight times in each `give_up_after`.
- A host may be slow to take events, and isn't timed out for it. Until it takes `:aborted`, `write`, `close` and `mark_delivered` on that flow fail with `:flow_is_over`, and a new flow for the same slot waits.
