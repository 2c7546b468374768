# Reviews

## 2027-01-08, at 803d4fc
Four bugs, all in timing. I saw no wrong byte, false confirmation, leak or panic while the README's rules were kept.

Unless a case says otherwise, the proxies are set to 125,000 up and 1,250,000 down, with the default settings and seed 0. The hop is clear, its modems' queues are endless, and transfers are endless, with fast receivers. Hosts act every 10 ms, as in tests/ward.tests. Rates are in bytes a second.

### What I tried
All of it went through the public calls and the simulated hop.
- 1,200 drawn mixes of marking and unmarking: 1 to 20 urgent flows, up to 60 flows each way, packets of 700 to 9,000 bytes, loss, jitter and fades.
- Typing, pastes, requests and replies, regular reports, and stalled receivers, each with and without a mark.
- Over 3,000 runs with fades down to a fiftieth, in either or both directions, with various rates, round trips and values of `give_up_after`.
- About 31,000 more drawn storms from tests/storm.tests, which all passed.
- Three deliberate slips in a copy, to see what the claims permit: `next_packet` runs the proxy's clock ahead of the host's, packets carry an empty destination, and `write` doesn't put its flow in line. All 410 claims were still proved, so README.md now says that those are only tested.

### Bugs, worst first
**1. An urgent transfer holds up one-packet messages on an interactive flow, and the keys behind them.**
- *Input:* Twenty uploads run for 10 s, and the station marks one. From 5 s later, on another flow, it repeats this: wait 1 s, write one byte, wait 50 ms, write 300 bytes, and wait until they arrive.
- *Right answer:* About the 0.5 s that they take with no mark. NOTES.md says that urgent transfers can't crowd out interactive work (rule 6), and that a first packet after a pause still goes ahead unless the ordinary flows are eight packets over their share. README.md only excepts a reply of more than one packet.
- *What it did:* The first message took 0.5 s, and each later one about 3.4 s. With sixty uploads they took 12.4 s, against 0.95 s with no mark. Without the single byte, each takes 0.33 s.
- *Also:* A 300-byte answer to the gateway's one-byte request is held up just as long. And beside sixty uploads with one marked, a nurse who types a key every 250 ms, with every eighth replaced by 300 bytes, falls ever further behind. After a minute the median delay was 14.9 s and 88 of 240 writes hadn't arrived. With no mark, the worst was 0.75 s.

**2. A fade to a fiftieth aborts flows, if `give_up_after` is shorter than its default.**
- *Input:* The rates are set to 16,000 up and 2,000,000 down, and `give_up_after` to 30 s. Three uploads, three downloads and typing run. At 30 s the real rates fall to 320 and 40,000.
- *Right answer:* No flow is aborted, by rule 12. Both rates are above the floors that README.md gives, which are a 64th of the set rate and four packets in each `give_up_after` (187).
- *What it did:* At 98 s the station aborted all seven flows with `:hop_down`, dropping their acknowledged bytes. The hop had lost nothing, and the station had been given download bytes 14 s before.
- *Also:* It happens with 8,000 each way, one transfer each way and 60 s (at 100 s), and on the usual hop with three each way and 6 s (at 51 s). I never saw it with the default of two minutes.

**3. Beside an urgent transfer, a few regular reports can stop the ordinary transfers altogether.**
- *Input:* Three uploads run. Six more flows from the station each write 1,032 bytes once a second, 100 ms apart, and nobody types. At 10 s the station marks one upload.
- *Right answer:* The other two uploads keep moving. NOTES.md says that the ordinary ones keep about a twentieth "so that they don't stop". An even part of that is about 770 each.
- *What it did:* From 20 s to 620 s, neither delivered a byte, while all six reporters kept their full rate.
- *Also:* A dead stop needs the reports to just fill the twentieth, but a near stop is easy to get. With ten reporters of 1,024 bytes, six kept their full rate, and the other four and both uploads got at most 14, or one packet in 100 s. Ten of 1,000 bytes left them about 37.

**4. A faded uplink with many uploads slows a download by more than a tenth.**
- *Input:* Sixty uploads, one download and typing run. At 40 s the uplink falls to 12,500. Nothing is marked.
- *Right answer:* At least 1,108,000, since NOTES.md says that the other direction keeps 90% of its speed if its acknowledgments fit. They do: beside thirty uploads that fill the same uplink, it gets 1,222,000.
- *What it did:* It fell from 1,231,680 to 1,025,676 (83%) from 70 s to 130 s, and was no better five minutes later.

### For the owner to decide
README.md, NOTES.md or the ticket allows each of these, but each could hurt a user.
- **A mark can do little when the flow's window doesn't keep up,** and that takes less than the 10% loss that README.md mentions. One marked download of 21 got 24% of the downloads' total, when the *uplink* had faded to a tenth and carried thirty uploads. With twenty uploads it got 95%. One marked transfer of 41, with sixty going the other way, got 77% as a download with 5% loss, and 61% as an upload with 9,000-byte packets on a clear hop.
- **Stalled receivers defeat a mark.** After ten downloads had each run alone and then stalled, a new one got 32,768 on an otherwise idle hop, marked or not. At that rate the ticket's scan takes five minutes.
- **Stalled urgent flows can waste the hop,** though the ticket says that they waste none. Of thirteen downloads, ten were marked in turn, and each stalled 10 s later. The other three then got 753,000 in all, against 1,233,000 after the same stalls with no marks. Up to eight cost nothing.
- **An unmarked reply of a few packets waits a long time.** Beside twenty uploads with one marked, a request with a 3,000-byte reply took 8 s, against 1.3 s with no mark. Beside sixty it took 26 s. Keys typed after a paste of that size wait behind it.
- **Small writes take from an urgent transfer** (NOTES.md's open question). Thirty flows that each wrote 200 bytes every 100 ms cut an urgent upload from 117,000 to 56,000.
- **A `FlowId` kept across a restart silently names another flow.** One for "chart A" wrote to, and marked, the new proxy's flow for "chart B", with no error.
