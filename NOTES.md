# Notes

## Open questions
- Are the last 4,000 bytes of a longer transfer a message? They're taken not to be, and nor is a write that fills its window, since short files and slow receivers would otherwise use up the messages' twenty-fifth.
- May a dead direction be reported over 5 s late, when a packet takes longer than that to cross the other one? Until that packet arrives, its end can't tell a dead hop from a deep fade. So it waits, as rule 12 needs.

## Rules that must always hold
1. The windows promised to senders never add up to more than the free buffer space, and a promise is never taken back from a sender that hasn't closed, even an idle one.
2. A byte that was acknowledged is kept until the far proxy confirms it or the connection is aborted. The far proxy confirms a byte only once the real receiver has it.
3. The receiver gets the sender's bytes, in order and once each, whatever the hop does to the packets.
4. A clean close is confirmed only after every byte has reached the real receiver.
5. A failure reaches both ends as a failure, and never looks like a clean close.
6. Bulk transfers, urgent or not, and stalled receivers can't crowd out interactive work, in the pool or on the hop, even a faded one.
7. The pool never grows, and a flow that is over gives all of its space back.
8. Bytes only reach the receiver of the flow that they were written to, and a close is confirmed only once that receiver has them all, whatever a host has lost between starts.
9. Two running proxies on a working hop find each other, without anyone restarting either.
10. A stray or stale packet never aborts a flow between the two proxies that are running.
11. A proxy never sends faster than its set rate allows, and never slows to a stop, whatever packets it's given.
12. A fade never takes back a promised window or costs an acknowledged byte. One down to a fiftieth of the set rate, and above the floors, aborts no flow, whatever `give_up_after` is. A dead hop is still reported at both ends.
13. A flow is urgent only if its own host has marked it, and hasn't taken the mark off since.
14. A mark never loses or reorders a flow's bytes, or aborts any flow.
15. A host that keeps taking events, however slowly, gets every one that's due to it. No kind of event and no flow shuts out another, and a flow's last event comes last.

README.md gives the limits to these.

## Other rules
- The set rates are ceilings. Each proxy follows its own direction's real rate, and a hop that's slower from the start counts as a fade. The figures in the next four lines are for 125,000 bytes a second up, 1,250,000 down and a round trip of 600 ms.
- A fade down to a tenth is followed within 30 s. Transfers then get 80% of what they would with the real rate set, 95% of the keys that aren't lost echo within a round trip and a half, and a proxy sends at most 15% more in a minute than the hop can carry. The other direction keeps 90% of its speed, if its acknowledgments fit.
- Transfers have 90% of their speed within 20 s of a fade's end.
- In a fade down to a fiftieth, bytes keep arriving and the hop doesn't count as down. Recovery may take 60 s.
- Random loss of up to 10%, jitter of up to 50 ms each way, a changed round trip, quiet senders and slow receivers aren't fades. Following the rate costs transfers at most 5% with those, after 30 s to learn a round trip, and 2% on a clear hop.
- Either host may freeze for up to 30 s. A fade that starts 10 s or more afterwards is followed as soon and as well as any other.
- The rate that a proxy gives its host starts at the set rate, even after a restart, and is always between 1 and that.
- A proxy keeps the rate that it has found through quiet times, outages and the far proxy's restart.
- In a fade, even an idle proxy sends filler, which takes about a sixth of the real rate, so as to notice the fade's end.
- When the route gets longer, the flows pause once, for a little more than the added delay, to tell that from a queue.
- In the simulated modem, a new rate applies to the bytes that are already queued, the queue counts what's left of the packet being transmitted, and `bytes_sent` includes dropped packets.
- Each direction has a fixed part of the pool: its flows' reserves, plus a share of the rest in proportion to its rate. Otherwise two proxies that were both full of outgoing bytes would wait for each other forever.
- Idle flows cost the transfers in either direction at most a tenth of their speed, on a clear hop at the rates above with the default settings, however many there are and whichever end opened them.
- A flow with at most 256 bytes waiting counts as interactive, and may send once after each bulk packet. It goes ahead of urgent transfers too, and isn't one of the transfers of which those get nine tenths. Where nothing is marked, one with more takes turns with the bulk transfers, apart from its first packet after a pause.
- A flow whose latest write left it with at most 4,000 bytes waiting is sending messages. Up to 256 more, such as keys beside a full screen, don't change that. While such flows together write at most a twenty-fifth of what their direction can really carry in any 5 s, marks on other flows add at most 300 ms to a message's delay. That's at the rates above, and with the downlink faded to a tenth. Beyond that, messages may give way to urgent transfers.
- A host can mark or unmark any of its flows, whichever end opened it, and even after closing it. For a flow that's over, both fail with `:flow_is_over`, and it isn't urgent. A mark covers only the bytes that this host writes, including those that are waiting.
- Urgent transfers share evenly at least nine tenths of what all the transfers in their direction get, in a fade too, so long as their senders, receivers and windows keep up. A mark doesn't change the rules for windows.
- Ordinary transfers share whatever the urgent ones leave, and the other direction keeps its speed. At the rates above, a mark takes full effect within 5 s, and so does taking it off.
- Beside urgent transfers, the ordinary ones keep about a twentieth between them, so that they don't stop, or their even shares if those are less. That falls towards a thirty-third as messages reach their limit. A transfer's first packet after a pause comes out of it, and still goes ahead, unless eight have done so since an ordinary transfer last had its turn.
- A host that has written a flow's whole window is told `:writable` again, even if the window reopened at once.
- A destination is at most 255 bytes, and means nothing to the proxies.
- A flow may be opened before the proxies have found each other. Its bytes are acknowledged, and wait.
- A close is confirmed to the sender only after the far host has taken `:ended`.
- An abort drops the undelivered bytes in both directions, even those that have crossed the hop. The host that aborts gets `:aborted` too. If both abort at once, each keeps its own reason.
- A close that the far side had completed is still confirmed if the flow then fails. Once both directions are complete at one end, a failure is ignored there.
- `:aborted` doesn't mean that the bytes failed to arrive, only that nobody can confirm them.
- After `give_up_after` of silence, flows fail with `:hop_down`, and `open` is refused until the hop answers again. It's silence when nothing is acknowledged, and no new packet comes from a far proxy that was still hearing this one. So a hop that's dead in either direction fails the flows at both ends, at most 5 s after `give_up_after`. A slow or stalled receiver is never timed out.
- When one proxy restarts, the other's flows fail with `:proxy_restarted`, and nothing is delivered twice. That includes flows that the other opened before it had learned of the restart, which takes a round trip and a half on a clear hop.
- A packet from an earlier run or from a stray proxy is ignored with no error. A stray's greetings are answered, since it might be a restart, but the answers take at most 1% of a busy hop.
- On a hop with no fade, an idle proxy pings about eight times in each `give_up_after`.
- A host may be slow to take events, and isn't timed out for it. Until it takes `:aborted`, `write`, `close`, `set_urgent` and `mark_delivered` on that flow fail with `:flow_is_over`, and a new flow for the same slot waits.
