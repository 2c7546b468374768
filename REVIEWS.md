# Reviews

## 2027-01-08, at 803d4fc
Four bugs, all in timing. I saw no wrong byte, false confirmation, leak or panic while the README's rules were kept.

Unless a case says otherwise, the proxies are set to 125,000 up and 1,250,000 down, with the default settings and seed 0. The hop is clear, its modems' queues are endless, and transfers are endless, with fast receivers. Hosts act every 10 ms, as in tests/ward.tests. Rates are in bytes a second.

### What I tried
All of it went through the public calls and the simulated hop.
- 1,200 drawn mixes of marking and unmarking: 1 to 20 urgent flows, up to 60 flows each way, packets of 700 to 9,000 bytes, loss, jitter and fades.
- Typing, pastes, requests and replies, regular reports, and stalled receivers, each with and without a mark.
- Over 3,000 runs with fades down to a fiftieth, in either or both directions, with various rates, round trips and values of `give_up_after`.
- About 31,000 more drawn storms from tests/storm.tests, which all passed.
- Three deliberate slips in a copy, to see what the claims permit: `next_packet` runs the proxy's clock ahead of the host's, packets carry an empty destination, and `write` doesn't put its flow in line. All 410 claims were still proved, so README.md now says that those are only tested.

### Bugs, worst first
Bugs 1 to 3 have since been fixed, and so has the wait of an unmarked reply of up to 4,000 bytes, in the list after them.

**1. An urgent transfer holds up one-packet messages on an interactive flow, and the keys behind them.**
- *Input:* Twenty uploads run for 10 s, and the station marks one. From 5 s later, on another flow, it repeats this: wait 1 s, write one byte, wait 50 ms, write 300 bytes, and wait until they arrive.
- *Right answer:* About the 0.5 s that they take with no mark. NOTES.md says that urgent transfers can't crowd out interactive work (rule 6), and that a first packet after a pause still goes ahead unless the ordinary flows are eight packets over their share. README.md only excepts a reply of more than one packet.
- *What it did:* The first message took 0.5 s, and each later one about 3.4 s. With sixty uploads they took 12.4 s, against 0.95 s with no mark. Without the single byte, each takes 0.33 s.
- *Also:* A 300-byte answer to the gateway's one-byte request is held up just as long. And beside sixty uploads with one marked, a nurse who types a key every 250 ms, with every eighth replaced by 300 bytes, falls ever further behind. After a minute the median delay was 14.9 s and 88 of 240 writes hadn't arrived. With no mark, the worst was 0.75 s.

**2. A fade to a fiftieth aborts flows, if `give_up_after` is shorter than its default.**
- *Input:* The rates are set to 16,000 up and 2,000,000 down, and `give_up_after` to 30 s. Three uploads, three downloads and typing run. At 30 s the real rates fall to 320 and 40,000.
- *Right answer:* No flow is aborted, by rule 12. Both rates are above the floors that README.md gives, which are a 64th of the set rate and four packets in each `give_up_after` (187).
- *What it did:* At 98 s the station aborted all seven flows with `:hop_down`, dropping their acknowledged bytes. The hop had lost nothing, and the station had been given download bytes 14 s before.
- *Also:* It happens with 8,000 each way, one transfer each way and 60 s (at 100 s), and on the usual hop with three each way and 6 s (at 51 s). I never saw it with the default of two minutes.

**3. Beside an urgent transfer, a few regular reports can stop the ordinary transfers altogether.**
- *Input:* Three uploads run. Six more flows from the station each write 1,032 bytes once a second, 100 ms apart, and nobody types. At 10 s the station marks one upload.
- *Right answer:* The other two uploads keep moving. NOTES.md says that the ordinary ones keep about a twentieth "so that they don't stop". An even part of that is about 770 each.
- *What it did:* From 20 s to 620 s, neither delivered a byte, while all six reporters kept their full rate.
- *Also:* A dead stop needs the reports to just fill the twentieth, but a near stop is easy to get. With ten reporters of 1,024 bytes, six kept their full rate, and the other four and both uploads got at most 14, or one packet in 100 s. Ten of 1,000 bytes left them about 37.

**4. A faded uplink with many uploads slows a download by more than a tenth.**
- *Input:* Sixty uploads, one download and typing run. At 40 s the uplink falls to 12,500. Nothing is marked.
- *Right answer:* At least 1,108,000, since NOTES.md says that the other direction keeps 90% of its speed if its acknowledgments fit. They do: beside thirty uploads that fill the same uplink, it gets 1,222,000.
- *What it did:* It fell from 1,231,680 to 1,025,676 (83%) from 70 s to 130 s, and was no better five minutes later.

### For the owner to decide
README.md, NOTES.md or the ticket allows each of these, but each could hurt a user.
- **A mark can do little when the flow's window doesn't keep up,** and that takes less than the 10% loss that README.md mentions. One marked download of 21 got 24% of the downloads' total, when the *uplink* had faded to a tenth and carried thirty uploads. With twenty uploads it got 95%. One marked transfer of 41, with sixty going the other way, got 77% as a download with 5% loss, and 61% as an upload with 9,000-byte packets on a clear hop.
- **Stalled receivers defeat a mark.** After ten downloads had each run alone and then stalled, a new one got 32,768 on an otherwise idle hop, marked or not. At that rate the ticket's scan takes five minutes.
- **Stalled urgent flows can waste the hop,** though the ticket says that they waste none. Of thirteen downloads, ten were marked in turn, and each stalled 10 s later. The other three then got 753,000 in all, against 1,233,000 after the same stalls with no marks. Up to eight cost nothing.
- **An unmarked reply of a few packets waits a long time.** Beside twenty uploads with one marked, a request with a 3,000-byte reply took 8 s, against 1.3 s with no mark. Beside sixty it took 26 s. Keys typed after a paste of that size wait behind it.
- **Small writes take from an urgent transfer** (NOTES.md's open question). Thirty flows that each wrote 200 bytes every 100 ms cut an urgent upload from 117,000 to 56,000.
- **A `FlowId` kept across a restart silently names another flow.** One for "chart A" wrote to, and marked, the new proxy's flow for "chart B", with no error.

## 2027-01-08, second review, at 601632d
Five more bugs, all in speed or delay. I saw no wrong byte or panic. The defaults and units are those of the review above, and "typing" is a key every 250 ms that the gateway echoes. No flow is marked unless a case says so.

### What I tried
The first review looked at marks and at single fades. This one looked at real hosts, and at what an earlier event leaves behind. I imported the package into another project, and drove the proxies through their public calls.
- README.md's three samples and the demo, which all work.
- Hosts that freeze, have coarse timers or drifting clocks, take events one at a time, or report deliveries late.
- Connections that go idle, bursts of new flows, and runs of up to ten hours.
- 2,000 drawn histories of outages, flapping, stalled modems, fades, route changes, duplicates and restarts, each followed by a clear minute and then a new fade.
- 15,000 drawn runs of one to three short dips in the rate.
- Loss in bursts, a route that changes every 15 s, fades of under 2%, and hops of 200 to 1,000 bytes a second with packets of up to 65,535 bytes. I found nothing there.

### Bugs, worst first
Bugs 1, 2 and 4 have since been fixed.

**1. After a host freezes for a few seconds, the next fade isn't followed, and keys take a minute to echo.**
- *Input:* Three downloads and typing run, with 20 ms of jitter each way. At 30 s the station's host makes no calls for 3 s. It then passes in the datagrams that have waited, in order and with the present time, and carries on. At 43 s the downlink falls to 125,000. This needs a loop of your own around the two `Channel`s, since `Simulation.step` always runs both proxies.
- *Right answer:* NOTES.md says that a fade to a tenth is followed within 30 s, that transfers then get 80%, and that 95% of the keys echo within 900 ms. Without the freeze, from 73 s to 133 s, the downloads get 116,357 and the worst key takes 760 ms.
- *What it did:* In that minute the downloads got 49,315, and 12% of the keys echoed in time. The median was 26 s and the worst 54 s. Nine of the seeds 0 to 9 did the same.
- *Also:* A freeze of 2 s is enough, and so sometimes is 5 ms of jitter. With no jitter I never saw it. After a freeze of 30 s, a fade that came five minutes later still left keys waiting for 67 s. After one of 10 s, a fade to a fiftieth left them waiting for over six minutes.

**2. Two dozen idle connections cut every later upload to a quarter of its speed.**
- *Input:* The station opens 24 flows, 5 s apart, writes 100,000 bytes to each, and leaves them open, as a browser does. All of the bytes are delivered, and `held` is 0 for each. A minute later it starts one upload.
- *Right answer:* About 123,000, as it gets beside twenty such flows. Windows are meant to follow the drain rate, the pool is well over the size that README.md gives for full speed, and its limits only except stalled receivers. None is stalled here.
- *What it did:* The upload got 31,061 on an otherwise empty hop, marked or not, and the same when it started an hour later. Beside thirty it got 27,955. Once the idle flows had been aborted, it got 123,143.

**3. Two short dips can leave every key a second late, for as long as the transfers last.**
- *Input:* Three uploads and typing run. At 10 s the uplink falls to 100,000 for half a second. At 13.5 s it falls to 2,500 for one second. After that the hop is clear.
- *Right answer:* Keys echo in 620 ms again, as they do after the second dip alone. Bulk transfers mustn't crowd out interactive work (rule 6).
- *What it did:* Keys took 1,540 ms, and still did an hour later, while `rate()` said 125,000.
- *Also:* The downlink does the same at ten times those rates, and so does a second dip to just a fifth for 3 s (1,780 ms). It's rare, since the dips have to be about 3 s apart: 7 of the 15,000 drawn runs were left with slow keys. One longer history, with a modem that stalled twice, left them at 2,940 ms.

**4. A host that takes one event at a time can wait forever for `:writable`.**
- *Input:* One flow carries an endless transfer each way. Every 10 ms, the station's host takes one event. It reads everything at `:readable`, and fills the window at `:writable`.
- *Right answer:* The upload moves. README.md says to wait for `:writable` after a short write, and NOTES.md says that a host may be slow to take events. With two events in each 10 ms, it gets 122,507.
- *What it did:* From 20 s to 120 s the host was given no `:writable` and uploaded nothing, though the flow's window was 65,536. The download kept its full speed. One event every 2 ms does the same.

**5. On a quiet hop, keys wait behind a whole burst of new transfers.**
- *Input:* The uplink is set to 12,500, and only typing runs. At 10 s the station opens sixty flows and writes 3,000 bytes to each.
- *Right answer:* About 730 ms at worst, which is what keys take when sixty uploads start while another is already running. NOTES.md says that a flow with at most 256 bytes waiting may send once after each bulk packet.
- *What it did:* Keys waited up to 7.3 s, and 2.9 s with twenty flows. Sixty new uploads on the usual uplink made it 1.3 s.

### For the owner to decide
Nothing that's written clearly rules these out, but each could hurt a user.
- **A moment of loss slows uploads for good.** With the uplink set to 12,500, one upload got 10,626 beside ten downloads. The downlink then lost 2% for 3 s. An hour later the upload got 8,416, against 10,396 without that loss. On the usual uplink it costs about 4%.
- **An outage of 106 s can abort flows, though `give_up_after` is 120 s.** It did so to an idle flow when it began at 15 s. The time counts from the last acknowledgment, as NOTES.md says, but README.md's table reads as if any shorter outage were safe.
- **A host with a coarse timer loses much of the hop.** One that can only wake every 10 ms got 552,946 of downloads, and every 5 ms 1,105,761. Every 4 ms costs nothing. README.md doesn't say how punctual a host has to be.
- **A distant receiver slows its flow, and no setting says so.** With a round trip of 40 ms, a host that marked bytes as delivered 200 ms after it had peeked at them got 798,720 of 1,233,230. On the usual hop, 2 s cost an upload a sixth, and 5 s over half.
- **A set rate with no margin lets clock drift delay keys.** With the station's clock 100 parts in a million fast and one endless upload, keys took 980 ms after an hour, and were still getting slower. Setting the rate 1% under the real one cured it.
