# Notes
These rules are for hosts that do what README.md's limits ask of them. Where a line says "see Limits", README.md has the exception's details.

## Rules that must always hold
1. The windows promised to senders never add up to more than the free buffer space. A promise stands until its flow is closed or aborted, however idle the sender or faded the hop.
2. A byte that was acknowledged is kept until the far proxy confirms it or its flow is aborted. The far proxy confirms a byte only once that flow's real receiver has it, and a clean close only once it has them all, whatever a host has lost between starts.
3. Bytes reach only the receiver of the flow that they were written to, in order and once each, through any weather, fade, mark or restart.
4. A failure never looks like a clean close, and it reaches both ends. So does the news of a hop that's dead in either direction.
5. A flow between the two running proxies is never aborted by a mark, or by a stray or stale packet, short of a chance of one in four billion. Nor is it by a fade down to a fiftieth of the set rate that stays above the rate's floor, whatever `give_up_after` is.
6. Bulk transfers, urgent or not, and stalled receivers can't shut interactive work out of the pool or off the hop, even a faded one. In a few cases they delay it (see Limits).
7. The pool never grows, and a flow that is over gives all of its space back.
8. Two running proxies on a working hop find each other, without anyone restarting either.
9. A proxy never sends faster than its set rate allows, and never slows to a stop, whatever packets it's given.
10. A flow is urgent only if its own host has marked it, and hasn't taken the mark off since.
11. A host that keeps taking events, however slowly, gets every one that's due to it. No kind of event and no flow shuts out another, and a flow's last event comes last.

## Other rules
The figures are for 125,000 bytes a second up, 1,250,000 down, a round trip of 600 ms and the default settings.

### Flows and events
- A flow may be opened before the proxies have found each other. Its bytes are acknowledged, and wait.
- A host that has written a flow's whole window is told `:writable` again, even if the window reopened at once.
- An abort drops the undelivered bytes in both directions, even those that have crossed the hop. The host that aborts gets `:aborted` too. If both abort at once, each keeps its own reason.
- A close that the far side had completed is still confirmed if the flow then fails.
- Neither a stalled receiver nor a host that's slow to take events is timed out. Until a host takes `:aborted`, `write`, `close`, `set_urgent` and `mark_delivered` on that flow fail with `:flow_is_over`, and a new flow for the same slot waits.

### The pool
- Each direction has a fixed part of the pool: its flows' reserves, plus a share of the rest in proportion to its rate. Otherwise two proxies that were both full of outgoing bytes would wait for each other forever.
- The windows that haven't been used may borrow between half and two thirds of what a direction has to lend. So on a clear hop, any number of idle flows, opened by either end, cost the transfers at most a tenth of their speed, unless their senders are distant (see Limits).

### Turns on the hop
- Busy flows take turns, a packet each, but a flow's first packet after a pause goes ahead of them.
- A flow with at most 256 bytes waiting is interactive, and isn't counted among the transfers. Once it's among the busy flows, it may send after each bulk packet. After a pause it may wait for other flows' first packets (see Limits).
- Urgent transfers share evenly at least nine tenths of what all the transfers in their direction get, in a fade too, so long as their senders, receivers and windows keep up. A burst of messages can briefly leave them a little less (see Limits).
- Ordinary transfers share whatever the urgent ones leave, as far as their windows allow, and a mark doesn't slow the other direction. A mark takes full effect within 5 s, and so does taking it off.
- Beside urgent transfers, the ordinary ones keep about a twentieth between them, or their even shares if those are less. That falls towards a thirty-third as messages reach their allowance. A transfer's first packet after a pause comes out of that share, and up to eight of those may go ahead between two ordinary turns.
- While any flow is marked, messages that are within their allowance go ahead of all the transfers. So marks on other flows add at most 300 ms to one, even with the downlink faded to a tenth. Up to 256 bytes beyond a message's 4,000, such as keys beside a full screen, don't make it a transfer.

### Fades
- Each proxy follows its own direction's real rate, and a hop that's slower from the start counts as a fade. It keeps the rate that it has found through quiet times, outages and the far proxy's restart.
- A fade down to a tenth is followed within 30 s, apart from those that are hard to find (see Limits). Transfers then get 80% of what they would with the real rate set, and a proxy sends at most 15% more in a minute than the hop can carry.
- In such a fade, 95% of the keys that aren't lost echo within 900 ms, unless the modem holds only a few packets. The other direction keeps 90% of its speed, if its acknowledgments fit and the faded one isn't crowded with transfers (see Limits for both).
- Transfers have 90% of their speed within 20 s of such a fade's end.
- In a fade down to a fiftieth, bytes keep arriving and the hop doesn't count as down. Recovery may take 60 s.
- Random loss of up to 10%, jitter of up to 50 ms each way, a changed round trip, quiet senders and slow receivers aren't fades. Watching for fades costs transfers at most 5% with those, after 30 s to learn a round trip, and 2% on a clear hop. Loss has costs of its own (see Limits).
- Either host may freeze for up to 30 s, if `give_up_after` allows for that. A fade that starts 10 s or more afterwards is followed as soon and as well as any other.
- In a fade, even an idle proxy sends filler, which takes about a sixth of the real rate, so as to notice the fade's end.
- When the route gets longer, the flows pause once, for a little more than the added delay, to tell that from a queue.
- In the simulated modem, a new rate applies to the bytes that are already queued, the queue counts what's left of the packet being transmitted, and `bytes_sent` includes dropped packets.

### Silence and restarts
- It's silence when nothing is acknowledged, and no new packet comes from a far proxy that was still hearing this one. Once that has failed the flows, `open` is refused until the hop answers again.
- On a hop with no fade, an idle proxy pings about eight times in each `give_up_after`.
- When one proxy restarts, the other's flows fail with `:proxy_restarted`. That includes those that it opened before it had learned of the restart, which takes a round trip and a half on a clear hop. The restarted proxy's first bytes arrive after two and a half.
- A packet from an earlier run or from a stray proxy is ignored with no error. A stray's greetings are answered, since it might be a restart, but the answers take at most 1% of a busy hop.
