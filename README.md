# splitproxy
This Stet package speeds up connections that cross one long satellite hop. Ordinary transfers crawl there, because every acknowledgment takes a trip through the satellite. So the package puts a proxy at each end, which acknowledges its local senders at once and keeps their bytes until the real receiver at the other end has them.

    sender <-> station proxy <~~~ 600 ms ~~~> gateway proxy <-> receiver

Each connection is called a *flow*. All flows share one fixed pool of memory, and each sender's window follows how fast its receiver drains, so that downloads don't crowd out interactive work. Closes and failures are passed on as they happened. When snow slows the hop, which is called a *fade*, the proxies follow its real rate by themselves.

A `Proxy` does no input or output, and reads no clock. Your program, the *host*, ends the local connections and moves the packets. The package comes with a simulated hop to try it on.

## Send some bytes
In your project, run `stet add PATH local/splitproxy`, where PATH is this folder. Then save this program as src/main.stet, and run it with `stet run src/main.stet`. It plays both hosts, and sends one message across a hop that loses 5% of its packets.

```stet
import local/splitproxy { Settings }
import local/splitproxy/simulation { Simulation, Weather }

fn main() {
  settings = Settings { uplink_rate: 125_000, downlink_rate: 1_250_000 }  // Bytes a second.
  var hop = Simulation.new(settings, Weather { loss: 0.05 })

  flow = hop.station.open("lab")
  accepted = hop.station.write(flow, "blood test results")  // It may take only part.
  Console.print("acknowledged {accepted} bytes")
  hop.station.close(flow)

  var buffer = [u8(0); 4096]
  loop {
    hop.step()
    while hop.gateway.next_event() is some(event) {
      if event.change is not :readable { continue }
      while hop.gateway.undelivered(event.flow) > 0 {
        size = hop.gateway.peek(event.flow, edit buffer)
        Console.print("received {buffer[..size].utf8_lossy()}")
        hop.gateway.mark_delivered(event.flow, size)  // Only once the receiver really has them.
      }
    }

    while hop.station.next_event() is some(event) {
      match event.change {
        :close_confirmed => return Console.print("every byte arrived")
        :aborted(failure) => return Console.print("failed: {failure}")
        else => {}
      }
    }
  }
}
```

It prints:

```text
acknowledged 18 bytes
received blood test results
every byte arrived
```

demo/main.stet is a fuller pair of hosts, with two downloads and a nurse typing. To run it from this folder, use `stet build demo/main.stet -o tmp/demo && tmp/demo`. It fetches 20 MB in 20 simulated seconds, where a 64 KiB window would need 183, while a typical key still echoes in 620 ms.

To simulate a fade, call `hop.downlink.set_rate(250_000, hop.now)` at any time. The proxies aren't told. You can also change either direction's `weather` and `delay`, or give its modem a `queue_limit` in bytes and read its `dropped_packets`. By default, a modem's queue is endless.

## Write a host
A real host loops as `Simulation.step` does. It passes in the datagrams that have come, takes the events, and calls `next_packet` until that returns false. It then waits for more input, or until `next_wake()`. Read the first group of Limits before you write one.

| For the hop | |
|-|-|
| `Proxy.new(settings, end, random, now)` | Makes the `:station` or the `:gateway`. `random` is at least 16 fresh random bytes, such as `Random.bytes(16)`. Nothing has to be saved between starts, and `now` needn't be a true date. |
| `receive_packet(bytes, now)` | Takes a datagram from the far proxy. If it fails, carry on with the next. |
| `next_packet(now, edit packet)` | Runs the timers, and writes a datagram if one is due. |
| `next_wake()` | When to call `next_packet` again. |
| `rate()` | The bytes a second that this proxy now takes its own direction to carry, for showing to staff. It starts at the set rate, and is always between 1 and that. |

| For a local connection | |
|-|-|
| `open(destination)` | Starts a flow, which carries bytes both ways. Either end may open one. The destination is up to 255 bytes, and only the far host reads it. |
| `window(flow)` | How many bytes the sender is promised. Advertise this, or read this much from its socket. |
| `write(flow, bytes)` | Returns how many bytes the proxy took. If that isn't all, wait for `:writable`. |
| `close(flow)` | Ends this direction. Tell the sender that it was clean only at `:close_confirmed`. |
| `set_urgent(flow, is_urgent)` | Marks or unmarks this direction, including the bytes that are already waiting. The far host marks its own. It fails with `:flow_is_over`, as `write` does. |
| `is_urgent(flow)` | Whether this host's mark is on the flow. One that's over isn't urgent. |
| `undelivered(flow)`, `peek(flow, edit out, skip)` | Count and copy the bytes that are ready for the receiver. |
| `mark_delivered(flow, size)` | Says that the receiver has them, which frees them in both proxies. |
| `abort(flow, failure)` | Drops the flow, and tells the far host why, as with `:reset` or `:refused`. |
| `next_event()` | Returns a flow and one of `:opened(destination)`, `:readable`, `:writable`, `:ended`, `:close_confirmed`, `:finished` and `:aborted(failure)`. |

An event isn't repeated, so after `:readable` keep going until nothing is undelivered. A host may take events as slowly as it likes. A flow's last event is `:finished` or `:aborted`, and its slot is free once both hosts have taken theirs. `held`, `promised`, `free_space`, `used_space` and `is_hop_down` are for monitoring.

If a transfer can't wait, the host that sends its bytes can mark it with `set_urgent`, at any time until the flow is over, even after `close`. Beside twenty downloads, a marked scan of 10 MB arrives within 13 s, where an unmarked one takes 171. Keys and *messages* need no mark, since they go ahead of urgent transfers. A message is a write that leaves its flow with at most 4,000 bytes waiting.

Only the rates in `Settings` have no default.

| Setting | Default | |
|-|-|-|
| `uplink_rate`, `downlink_rate` | | The most bytes a second that each proxy may send. Leave a margin, as Limits says. |
| `round_trip` | 600 ms | A first guess, which the proxies refine. |
| `pool_size` | 16 MiB | Each proxy's buffer. For full speed with loss, allow six round trips at both rates, plus about `4 * max_flows * min_window` of reserves. |
| `max_flows` | 64 | How many flows each end may have opened at a time. |
| `min_window` | 16 KiB | What any flow may have on its way, whatever the others hold. |
| `max_window` | 64 KiB | The most that a sender is promised and hasn't used. It has to cover the *local* round trip. |
| `packet_size` | 1400 | The largest datagram. |
| `give_up_after` | 2 min | How long after the hop was last known to work its flows are aborted. |

## Limits
Unless a limit says otherwise, its figures are for the example's rates, a round trip of 600 ms and the default settings. Rates are in bytes a second.

### What a host has to do
- **Wake within 4 ms of `next_wake()`.** A proxy only makes up that much lost time. A host that could only wake every 5 ms lost a tenth of its downloads' speed, and at 10 ms it lost over half.
- **Mark bytes as delivered as soon as the receiver has them,** and no sooner. The sender's window waits for that, so a late mark or a distant receiver slows the flow, and no setting allows for it. Marking 2 s after `peek` cost an upload a sixth, and 5 s over half. On a hop with a round trip of 40 ms, just 200 ms cost over a third.
- **Set each rate at least 1% under what the hop carries,** after allowing for your datagrams' headers. With no margin, a clock that ran 100 parts in a million fast left keys taking 980 ms after an hour of uploading, and they were still getting slower.
- **Set `give_up_after` well above the longest outage that flows should survive.** It counts from when the hop was last known to work, which on an idle hop can be an eighth of it before the outage. With the default of 120 s, an outage of 106 s has aborted a flow.
- **Supply fresh random bytes at each start.** If a host supplies the same ones twice, the hop can stay down, or bytes can reach the wrong receiver with no error. With fresh ones, the chance that a late packet from an earlier run passes for the new run's is about one in four billion.
- **Drop the `FlowId`s of a proxy that you have replaced.** One of those can name a flow in the new proxy, and write to it or mark it with no error.
- **Give both proxies the same `Settings`,** and the same version of this package.
- **Run just one proxy at each end.** Two that both hear and answer take the hop from each other, which aborts their flows. Once one is gone, the other is found again within about `give_up_after`.
- **On an open network, put the packets in a tunnel.** They aren't encrypted or authenticated, so a deliberate forgery is believed.
- **Abort a flow whose receiver has stalled for good.** Until then it keeps its space, and several of those can slow other transfers to about `min_window` a round trip.
- **Don't take `:aborted` to mean that the bytes didn't arrive.** It only means that nobody can confirm them.

### The speed of transfers
- **The hop is assumed to be yours alone.** Others' traffic on it looks like a fade, and the proxies give way.
- **Heavy reordering costs speed.** A packet that's overtaken by more than an eighth of a round trip is sent again. With up to 100 ms of jitter each way, a download lost a fifth.
- **A moment of loss can slow uploads for good.** On an uplink of 12,500, an upload beside ten downloads was still a fifth slower an hour after the downlink had lost 2% for 3 s. On the usual uplink it costs about 4%.
- **Many idle flows make other windows smaller.** Once about 14 on the uplink have all that they may, another sender is promised about `min_window` at a time. Its window reopens as it writes, so that only slows a distant sender, whose local round trip is over about 130 ms.

### The delay of keys
- **On a quiet hop, keys wait behind a whole burst of new transfers.** Sixty new uploads held them for 1.3 s. On an uplink of 12,500, sixty new flows of 3,000 bytes each held them for 7.3 s.
- **Two short dips in the rate can leave every key late for as long as the transfers last.** The dips have to be about 3 s apart, which makes it rare. Keys then took from 1.5 to 3 s, even an hour later, while `rate()` gave the set rate.
- **A small modem delays some keys in a fade.** In a steady fade with a modem that holds 8,000 bytes, up to 8% of a minute's keys take over 900 ms.

### Urgent flows and messages
- **A mark doesn't widen a window,** so it does little when the flow's window doesn't keep up. With 10% loss, an urgent download got as little as 72% of what all the downloads did. With sixty transfers going the other way, one got 77% with 5% loss, and an upload with packets of 9,000 bytes got 61% on a clear hop. When the uplink had faded to a tenth and carried thirty uploads, an urgent download got just 24%.
- **Stalled receivers defeat a mark.** After ten downloads had stalled, a new one got 32,768 on an otherwise idle hop, marked or not.
- **Stalled urgent flows can waste the hop.** After ten downloads had each been marked and had then stalled, three others got 753,000 in all, against 1,233,000 with no marks. Up to eight cost nothing.
- **Small writes take from an urgent transfer,** since a flow with at most 256 bytes waiting can't be told from typing. Thirty flows that each wrote 200 bytes every 100 ms halved an urgent upload.
- **Messages have an allowance.** Between them, they only go ahead of urgent transfers up to a twenty-fifth of what their direction can really carry in any 5 s, which is 25,000 bytes on the uplink. Beyond that they may wait with the ordinary transfers. A burst that uses it up can leave the urgent ones just under nine tenths over 10 s.
- **A longer reply gives way to urgent transfers, and so do the keys behind it.** A write that leaves over 4,000 bytes waiting, or fills its flow's window, is part of a transfer to its last byte, unless a message follows it. Beside twenty uploads with one marked, each of its packets can take over 3 s. Mark its flow if it mustn't wait.

### Fades
A fade is whatever makes the delay keep growing, or loses over 12% of the bytes. Anything else is taken for weather or a new route. NOTES.md says how soon and how well one is followed, and thinner or longer hops take longer.
- **A fade is only found once the senders offer more than it can carry.** The time to follow it counts from then.
- **A fade to 88% or more isn't found if the modem holds under about 120 ms of bytes.** What the modem drops is just sent again.
- **A fade that starts just as the round trip shrinks can take a minute to follow,** since that looks like heavy jitter at first.
- **Random loss of over 10%, or jitter of over 50 ms, may be taken for a fade,** until a probe shows that sending faster gets more through. Lasting loss of 15% to 50% cost busy transfers up to about an eighth.
- **A faded direction that's crowded with transfers slows the other.** With sixty uploads on an uplink that had faded to a tenth, a download kept only 83% of its speed. With thirty it kept nearly all.
- **The rate has a floor.** It doesn't go below a 64th of the set rate, or four packets in each `give_up_after`. In a fade deeper than that, keys wait in the modem, and the hop may count as down.

### Outages
- **A transfer resumes up to about a second after an outage ends.** Silence might be a fade in both directions, so a proxy that has sent two round trips' worth and heard nothing only trickles.
- **News of a dead direction has to cross the other one.** The flows fail with `:hop_down` at both ends within 5 s of `give_up_after`, unless the other direction is so slow or backed up that a packet takes seconds to cross. The end that it leads to then finds out that much later, since until then it can't tell a dead hop from a deep fade.
- **When one direction dies just as the other fades to a fiftieth, one end can find out 40 s late.** That was with 30 s of silence allowed, and the other end found out on time.

## What's proved
The proofs are about **one proxy**, for any order of its host's calls and any bytes from the hop. Their times are by the proxy's own clock, and that this follows the host's `now` is only tested. The claims are under `Proxy` and its methods, in the words of rules.stet.

- **Windows fit.** The windows promised to senders never add up to more than `free_space`, and the pool really has that space. `write` accepts at least the promised window.
- **A promise stands.** A flow's window only shrinks by what's written to it, or when it's closed or aborted. An open flow's held bytes and window together are at least `min_window`, whatever the others hold.
- **Acknowledged bytes are kept.** Each one stays in the pool, unchanged, until a packet for that flow says that it was delivered, or the flow is aborted.
- **Only three things abort a flow:** its host, a packet that reports its failure or the far proxy's restart, and `give_up_after` with no acknowledgment or other sign of a working hop noted. That a working hop's signs come in time, and are noted, is only tested.
- **A close is confirmed last.** `:close_confirmed` and `:finished` only come after a packet for that flow has confirmed the close, and said that every byte written was delivered. A host is only told `:ended` when it has marked as many bytes delivered as a packet said the stream has.
- **Packets tell the truth about a flow's bytes and its close.** Every packet fits `packet_size`, and decodes to what was encoded. Its bytes are the sender's, at their places in the stream, or else filler that names no flow. It reports just what the host has marked as delivered, announces a close only after `close`, and confirms one only after the host has taken `:ended`.
- **A receiver gets what arrived.** Each byte from `peek` is one that a packet had for that flow, at that place in the stream.
- **Flows don't carry over a far proxy's restart.** A proxy only sends or takes a flow's bytes after a handshake, and ignores them if their packet lacks that handshake's tag. Only a new handshake replaces the old one, and that aborts every flow that hasn't closed cleanly both ways.
- **A failure isn't hidden.** An aborted flow never gives `:ended` or `:finished`, and its last event can only be `:aborted`, with its first failure. A failure that comes after both directions have closed cleanly is ignored.
- **Only its host makes a flow urgent.** `is_urgent` is true just from when the host marks the flow until it takes the mark off or the flow is over. `set_urgent` is refused just when the flow is over, and then changes nothing. It touches no flow's bytes, window or state, and all the other proofs hold whichever flows are marked. What a mark does to speeds and delays is only tested.
- **The set rate is a ceiling.** Each packet waits until those before it have had their time at the set rate, in whole microseconds, and at most 4 ms of unused time is made up. `rate()` starts at the set rate, and is always between 1 and that.
- **A proxy never slows to a stop.** After the handshake, it keeps asking to be woken and sending packets while any flow is in line. A packet holds the line up for at most its time at a 512th of the set rate, and nothing from the hop lengthens that. This doesn't show that any one flow moves: that it gets in line, has its turn and sends its bytes is only tested.
- **The pool is fixed.** It's at most `pool_size` and never grows, no two streams share a block, and a flow that's over has none.
- **A flow stops borrowing from the pool** once it has four round trips' worth of its drain rate. Measuring that rate, and that a fast flow gets more than its reserve, are only tested.
- **Idle flows only keep so much.** Those that hold no bytes borrow no more between them than the ledger's fixed allowance. That this allowance leaves the transfers enough is only tested (tests/idling.tests).
- **No call of a `Proxy` panics,** short of about 2^56 bytes in a stream, or 2^56 flows or packets in a run. Running out of memory isn't covered, and nor is the simulated hop.

## What's only tested
The tests try many cases but not all of them, and Limits gives the exceptions that are known.
- **The two proxies fit together.** The proofs don't show that a packet names the same flow at both ends, that `:opened` gives the destination that was passed to `open`, or that the checksum catches damage. So it's only tested that bytes reach the right receiver intact, in order and once, and that a close is confirmed only after that receiver has every byte. tests/storm.tests checks both against a plain record, with many flows under loss, reordering, duplicates, damage, outages and restarts.
- **Things happen in the end.** The proxies find each other, `open` succeeds when there's room, good packets are accepted, lost bytes are sent again, a failure reaches the far host, slots are used again, and the far pool has room for what's sent. tests/storm.tests checks these too.
- **A host gets each event that's due,** even if it takes just one at a time (tests/polling.tests).
- **Only the running far proxy can complete a new handshake,** so stray and stale packets abort nothing (tests/restarting.tests and core/pairing.tests).
- **Transfers fill the hop, the pool is shared by drain rate, and keys are prompt,** with up to 10% loss, round trips that change and hops as thin as 200 bytes a second (tests/sharing.tests).
- **Urgent flows get their share,** while keys, messages, ordinary transfers and the other direction keep theirs (tests/urgent.tests and tests/messaging.tests).
- **A fade is followed, and other things aren't taken for one** (tests/fading.tests, tests/freezing.tests and core/gauge.tests). The figures are statistical. With 10% loss and a modem that holds only a few packets, a rare run misses one.
- **A dead hop aborts flows, and a fade down to a fiftieth doesn't** (tests/silence.tests and tests/outages.tests).
- **The largest loads work.** test/volume.stet sends a stream of over 4 GiB, and runs 32,768 flows at once. One core moved about 1.3 GB/s on one flow, counting both proxies and the simulated hop.

To run the proofs and the tests, use `stet prove --thorough` and then `stet test --thorough --scripts`.

## Where things are
NOTES.md has the rules that a change has to keep, and each file's heading explains its part.

| Part | Files |
|-|-|
| The host's calls | splitproxy.stet has those for flows, and relay.stet those for the hop. |
| Windows and memory | core/ledger.stet decides windows by what core/drain.stet measures, and core/pool.stet holds the bytes. |
| Events | core/flow.stet gives their order. |
| Packets | core/wire.stet has their format, and core/link.stet finds the lost ones. |
| Who sends next | core/turns.stet combines core/round.stet, core/messages.stet and core/urgent_share.stet. |
| Fades | core/gauge.stet follows them by what core/receipts.stet measures. |
| A dead hop | core/silence_watch.stet says when to give up. |
| Restarts | core/pairing.stet has the handshake. |
| The tests' rigs | tests/ward.tests measures speeds and delays. tests/hosts.tests and tests/clinic.tests check every byte and event against plain records. |
