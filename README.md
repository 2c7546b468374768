# splitproxy
A pair of proxies for one long satellite hop, as a Stet package. Each proxy acknowledges its local senders at once, and keeps their bytes until the real receiver at the other end has them. All flows share one fixed pool, and each sender's window follows how fast the far side drains, so downloads can't crowd out interactive work. A host can mark a flow that can't wait as urgent. When snow slows the hop, the proxies follow its real rate by themselves. Closes and failures are passed on as they happened.

    sender <-> station proxy <~~~ 600 ms ~~~> gateway proxy <-> receiver

A `Proxy` does no input or output, and reads no clock. Your program, the *host*, ends the local connections and moves the packets. The package comes with a simulated hop.

## Start here
Add it with `stet add PATH local/splitproxy`.

```stet
import local/splitproxy { Settings }
import local/splitproxy/simulation { Simulation, Weather }

fn main() {
  settings = Settings { uplink_rate: 125_000, downlink_rate: 1_250_000 }  // Bytes a second.
  var hop = Simulation.new(settings, Weather { loss: 0.05 })

  flow = hop.station.open("lab")
  accepted = hop.station.write(flow, "blood test results")  // It may take only part.
  Console.print("acknowledged {accepted} bytes")
  hop.station.close(flow)

  var buffer = [u8(0); 4096]
  loop {
    hop.step()
    while hop.gateway.next_event() is some(event) {
      if event.change is not :readable { continue }
      while hop.gateway.undelivered(event.flow) > 0 {
        size = hop.gateway.peek(event.flow, edit buffer)
        Console.print("received {buffer[..size].utf8_lossy()}")
        hop.gateway.mark_delivered(event.flow, size)  // Only once the receiver really has them.
      }
    }

    while hop.station.next_event() is some(event) {
      match event.change {
        :close_confirmed => return Console.print("every byte arrived")
        :aborted(failure) => return Console.print("failed: {failure}")
        else => {}
      }
    }
  }
}
```

demo/main.stet is a fuller pair of hosts, with two downloads and a nurse typing. Build and run it with `stet build demo/main.stet -o tmp/demo && tmp/demo`. It fetches 20 MB in 20 simulated seconds, where a 64 KiB window would need 183, while a typical key still echoes in 620 ms.

To put a flow ahead of the other transfers, the host that sends its bytes marks it:

```stet
scan = hop.gateway.open("radiology")
hop.gateway.set_urgent(scan, true)            // At any time, even after `close`.
Console.print("{hop.gateway.is_urgent(scan)}")
hop.gateway.set_urgent(scan, false)           // It shares evenly again.
```

Beside twenty downloads, a marked scan of 10 MB arrives within 13 s, where an unmarked one takes 171.

To simulate a fade, change either direction of the hop at any time:

```stet
hop.downlink.queue_limit = 16_000        // In bytes. By default, a modem's queue is endless.
hop.downlink.set_rate(250_000, hop.now)  // The proxies aren't told.
hop.run_for(30s)                         // Or run your hosts, with a download going.
Console.print("{hop.gateway.rate()} bytes a second, {hop.downlink.dropped_packets} packets dropped")
hop.downlink.set_rate(settings.downlink_rate, hop.now)  // The fade lifts.
```

A direction's `weather` and `delay` can be changed too.

## Calls
| For a local connection | |
|-|-|
| `open(destination)` | Starts a flow, which carries bytes both ways. Either end may open one. |
| `window(flow)` | How many bytes the sender is promised. Advertise this, or read this much from its socket. |
| `write(flow, bytes)` | Returns how many bytes the proxy took. If that isn't all, wait for `:writable`. |
| `close(flow)` | Ends this direction. Tell the sender that it was clean only at `:close_confirmed`. |
| `set_urgent(flow, is_urgent)` | Marks or unmarks this direction, including the bytes that are already waiting. The far host marks its own. It fails with `:flow_is_over`, as `write` does. |
| `is_urgent(flow)` | Whether this host's mark is on the flow. One that's over isn't urgent. |
| `undelivered(flow)`, `peek(flow, edit out, skip)` | Count and copy the bytes that are ready for the receiver. |
| `mark_delivered(flow, size)` | Says that the receiver has them, which frees them in both proxies. |
| `abort(flow, failure)` | Drops the flow, and tells the far host why, as with `:reset` or `:refused`. |
| `next_event()` | Returns a flow and one of `:opened(destination)`, `:readable`, `:writable`, `:ended`, `:close_confirmed`, `:finished` and `:aborted(failure)`. |

An event isn't repeated, so after `:readable` keep going until nothing is undelivered. A host may take events as slowly as it likes, since flows and kinds of event take turns. A flow's last event is `:finished` or `:aborted`, and its slot is free once both hosts have taken theirs.

| For the hop | |
|-|-|
| `Proxy.new(settings, end, random, now)` | Makes the `:station` or the `:gateway`. `random` is at least 16 fresh random bytes, such as `Random.bytes(16)`. Nothing has to be saved between starts, and `now` needn't be a true date. |
| `receive_packet(bytes, now)` | Takes a datagram from the far proxy. If it fails, carry on with the next. |
| `next_packet(now, edit packet)` | Runs the timers, and writes a datagram if one is due. |
| `next_wake()` | When to call `next_packet` again. |
| `rate()` | The bytes a second that this proxy now takes its own direction to carry, for showing to staff. It starts at the set rate, and is always between 1 and that. |

On a real hop, loop as `Simulation.step` does: pass in the datagrams, take the events, call `next_packet` until it returns false, and wait for input or `next_wake()`. `held`, `promised`, `free_space`, `used_space` and `is_hop_down` are for monitoring.

Both proxies need the same version of this package, and the same `Settings`. Only the rates have no default.

| Setting | Default | |
|-|-|-|
| `uplink_rate`, `downlink_rate` | | The most bytes a second that each proxy may send. Leave a margin for your datagrams' headers. |
| `round_trip` | 600 ms | A first guess, which the proxies refine. |
| `pool_size` | 16 MiB | Each proxy's buffer. For full speed with loss, allow six round trips at both rates, plus about `4 * max_flows * min_window` of reserves. |
| `max_flows` | 64 | How many flows each end may have opened at a time. |
| `min_window` | 16 KiB | What any flow may have on its way, whatever the others hold. |
| `max_window` | 64 KiB | The most that a sender is promised and hasn't used. It has to cover the *local* round trip. |
| `packet_size` | 1400 | The largest datagram. |
| `give_up_after` | 2 min | How long the hop may be silent before flows are aborted. |

## How it works
- **Windows** (core/ledger.stet). Every flow has a reserve. Beyond that it may borrow four round trips' worth of what its receiver drains, and less as the pool fills. An idle sender keeps its window, so the windows that haven't been used may only borrow between half and two thirds of what a direction has to lend.
- **The pool** (core/pool.stet) is allocated once, in blocks of 2 KiB. The far proxy holds only bytes that the near one is still keeping, so it needs no window of its own.
- **The hop** (relay.stet, core/link.stet, core/wire.stet) carries numbered, checksummed packets, and lost ones are sent again. They are paced at the hop's rate. Busy flows take turns, and quiet ones and small writes go first.
- **Urgent flows** (core/turns.stet) are given the turns of ordinary transfers. They share about 95% of what the transfers in their direction get, in a fade too, and the ordinary ones share the rest and whatever the urgent ones leave. Small writes and the other direction's feedback go as often as ever. At the rates above, marking or unmarking takes full effect within 5 s, most of which is for windows to grow.
- **Messages** (core/turns.stet) needn't be marked. A write is a message if it leaves its flow with at most 4,000 bytes waiting, and while any flow is marked, messages go ahead of all the transfers. So at the rates above, even with the downlink faded to a tenth, marks on other flows add at most 300 ms to one, within the limit below.
- **Fades** (core/gauge.stet, core/receipts.stet). The far proxy sends receipts that say when packets arrived, and how many bytes have, so each direction is measured on its own. A delay that keeps growing, or heavy loss, means a fade. The proxy then lets the modem drain, and sends at 93% of what came out of it. Every five seconds or so it tries a fifth more for a moment, with filler if its senders are quiet, and it climbs quickly when that gets through. At the rates above, a fade down to a tenth is followed within 30 s and its end within 20 s. Transfers get about 90% of what they would with the real rate set, and keys still echo within 900 ms. Thinner and longer hops take longer. A host may freeze for up to 30 s, and a fade that starts 10 s later is followed as well as any.
- **Silence** (core/link.stet). A deep fade can leave acknowledgments waiting in the modem for minutes, so any new packet shows that the hop works. A proxy that isn't hearing the other says for how long in its packets, so both ends give up on a hop that's dead in just one direction.
- **Restarts** (core/pairing.stet). The proxies pair by a handshake on random tickets, and a proxy only leaves its partner for one that has just heard from it. The old flows then fail with `:proxy_restarted`. Packets from earlier runs, and proxies that never hear an answer, can't do that. On a clear hop, a restarted proxy's first bytes arrive after two and a half round trips.

## Limits
- **The random bytes must be fresh.** If a host supplies the same ones twice, the hop can stay down, or bytes can reach the wrong receiver with no error. With fresh ones, the chance that a late packet from an earlier run passes for the new run's is about one in four billion.
- **A host must drop the `FlowId`s of a proxy that it has replaced.** One of those can name a flow in the new proxy.
- **Deliberate forgery is believed.** Packets aren't encrypted or authenticated, so on an open network put them in a tunnel.
- **Each end can only have one proxy that hears and answers.** Two take the hop from each other, which aborts their flows. Once one is gone, the other is found again within about `give_up_after`.
- **A fade is whatever makes the delay keep growing, or loses over 12% of the bytes.** Anything else is taken for weather or a new route. So:
  - A fade is only found once the senders offer more than it can carry, and the 30 s count from then.
  - A fade to 88% or more isn't found if the modem holds under about 120 ms of bytes. What it drops is just sent again.
  - Random loss of over 10%, or jitter of over 50 ms, may be taken for a fade, until a probe shows that sending faster gets more through. Lasting loss of 15% to 50% cost busy transfers up to about an eighth.
  - A round trip that shrinks looks like heavy jitter at first, so a fade at that very moment can take a minute to follow.
- **The rate doesn't go below a 64th of the set rate,** or four packets in each `give_up_after`. In a fade deeper than that, keys wait in the modem, and the hop may count as down.
- **News of a dead direction has to cross the other one.** The flows fail within 5 s of `give_up_after`, unless that direction is so slow or backed up that a packet takes seconds to cross. Then the end that it leads to finds out that much later.
- **Silence might be a fade in both directions.** After sending two round trips' worth with no receipt, a proxy only trickles. So a transfer resumes up to about a second after an outage ends.
- **The hop is assumed to be yours alone.** Others' traffic on it looks like a fade, and the proxies give way.
- **Heavy reordering costs speed.** A packet that's overtaken by more than an eighth of a round trip is sent again. With up to 100 ms of jitter each way, a download lost a fifth.
- **A mark doesn't widen a window.** With 10% loss, one flow's window doesn't always cover the whole hop, and an urgent download got as little as 72% of what all the downloads did.
- **Small writes go ahead of urgent transfers too.** A flow with at most 256 bytes waiting can't be told from typing, so many streams of such writes can slow an urgent transfer.
- **Messages only go ahead of urgent transfers up to a twenty-fifth** of what their direction can really carry in any 5 s, between them. That's 25,000 bytes on the uplink above. Beyond it they may wait with the ordinary transfers, which keep about a thirty-third. A write that leaves over 4,000 bytes waiting, or fills its flow's window, is part of a transfer to its last byte, unless a message follows it. Mark its flow if it mustn't give way.
- **Many idle flows make other windows smaller.** Once they have all that they may, which takes about 14 on the uplink above, another sender is promised about `min_window` at a time. Its window reopens as it writes, so that only slows one whose local round trip is long: over about 130 ms on that uplink.
- **A stalled receiver keeps its space** until it reads or its host aborts it. Several of those can slow other downloads to about `min_window` a round trip.

## What's proved, and what's tested
The proofs are about **one proxy**, for any order of its host's calls and any bytes from the hop. Their times are by the proxy's own clock, and that this follows the host's `now` is only tested. The claims are under `Proxy` and its methods, in the words of rules.stet.

Proved:
- **Windows fit.** The windows promised to senders never add up to more than `free_space`, and the pool really has that space. `write` accepts at least the promised window.
- **A promise stands.** A flow's window only shrinks by what's written to it, or when it's closed or aborted. An open flow's held bytes and window together are at least `min_window`, whatever the others hold.
- **Acknowledged bytes are kept.** Each one stays in the pool, unchanged, until a packet for that flow says that it was delivered, or the flow is aborted.
- **Only three things abort a flow:** its host, a packet that reports its failure or the far proxy's restart, and `give_up_after` with no acknowledgment or other sign of a working hop noted. That a working hop's signs come in time, and are noted, is only tested.
- **A close is confirmed last.** `:close_confirmed` and `:finished` only come after a packet for that flow has confirmed the close, and said that every byte written was delivered. A host is only told `:ended` when it has marked as many bytes delivered as a packet said the stream has.
- **Packets tell the truth about a flow's bytes and its close.** Every packet fits `packet_size`, and decodes to what was encoded. Its bytes are the sender's, at their places in the stream, or else filler that names no flow. It reports just what the host has marked as delivered, announces a close only after `close`, and confirms one only after the host has taken `:ended`.
- **A receiver gets what arrived.** Each byte from `peek` is one that a packet had for that flow, at that place in the stream.
- **Flows don't carry over a far proxy's restart.** A proxy only sends or takes a flow's bytes after a handshake, and ignores them if their packet lacks that handshake's tag. Only a new handshake replaces the old one, and that aborts every flow that hasn't closed cleanly both ways.
- **A failure isn't hidden.** An aborted flow never gives `:ended` or `:finished`, and its last event can only be `:aborted`, with its first failure. A failure that comes after both directions have closed cleanly is ignored.
- **Only its host makes a flow urgent.** `is_urgent` is true just from when the host marks the flow until it takes the mark off or the flow is over. `set_urgent` is refused just when the flow is over, and then changes nothing. It touches no flow's bytes, window or state, and all the other proofs hold whichever flows are marked. What a mark does to speeds and delays is only tested.
- **The set rate is a ceiling.** Each packet waits until those before it have had their time at the set rate, in whole microseconds, and at most 4 ms of unused time is made up. `rate()` starts at the set rate, and is always between 1 and that.
- **A proxy never slows to a stop.** After the handshake, it keeps asking to be woken and sending packets while any flow is in line. A packet holds the line up for at most its time at a 512th of the set rate, and nothing from the hop lengthens that. This doesn't show that any one flow moves: that it gets in line, has its turn and sends its bytes is only tested.
- **The pool is fixed.** It's at most `pool_size` and never grows, no two streams share a block, and a flow that's over has none.
- **A flow stops borrowing from the pool** once it has four round trips' worth of its drain rate. Measuring that rate, and that a fast flow gets more than its reserve, are only tested.
- **Idle flows only keep so much.** Those that hold no bytes borrow no more between them than the ledger's fixed allowance. That this allowance leaves the transfers enough is only tested (tests/idling.tests).
- **No call of a `Proxy` panics,** short of about 2^56 bytes in a stream, or 2^56 flows or packets in a run. Running out of memory isn't covered, and nor is the simulated hop.

Only tested (REVIEWS.md has some cases that these tests miss):
- **That the two proxies fit together.** The proofs don't show that a packet names the same flow at both ends, that `:opened` gives the destination that was passed to `open`, or that the checksum catches damage. So the end-to-end rules are tested: bytes reach the right receiver intact, in order and once, and a close is confirmed only after that receiver has every byte. The hop's packets aren't authenticated, so a forged one is believed.
- **That only the running far proxy can complete a new handshake,** so that stray and stale packets abort nothing. tests/restarting.tests draws any mix of restarts with nothing saved, stray proxies and replayed packets, and core/pairing.tests delivers greetings in any order.
- **That anything happens in the end:** the proxies find each other, `open` succeeds when there's room, good packets are accepted, lost bytes are sent again, a host gets each event, a failure reaches the far host, silence aborts flows, slots are used again, and the far pool has room for what's sent.
- tests/storm.tests checks the end-to-end rules and progress against a plain record, with many flows under loss, reordering, duplicates, damage, outages and restarts. It varies the windows, the round trip and the pool, and has hosts that mark flows or are slow to take events.
- That a host which takes one event at a time gets each one that's due within a round of them (tests/polling.tests).
- Throughput, shares by drain rate, and a keystroke's delay in each direction on a full hop with up to 10% loss (tests/sharing.tests). That file also tries steady typing beside up to 31 bulk transfers, round trips that are guessed wrong or change, hops as thin as 200 bytes a second, and a fast direction whose acknowledgments share a thin one with uploads.
- **That a fade is followed,** how soon and how well, that other things aren't taken for one, and that one down to a fiftieth aborts no flow. tests/fading.tests draws fades in both directions with any queue and loss, tests/silence.tests draws deep fades and dead hops with little silence allowed, tests/freezing.tests draws hosts that freeze before a fade, and core/gauge.tests tries false receipts and a far clock that jumps or drifts. The figures are statistical: with 10% loss and a modem that holds only a few packets, a rare run misses one.
- **That urgent flows get their share,** how soon and how evenly, and that keys, the other direction and the hop's total don't suffer (tests/urgent.tests). tests/messaging.tests draws messages within their limit and compares each one's delay with and without the marks, and draws writes beyond it to see that urgent transfers keep nine tenths and ordinary ones keep moving.
- A stream of over 4 GiB, and 32,768 flows at once, with none or half of them urgent (test/volume.stet). One core moved about 1.3 GB/s on one flow, counting both proxies and the simulated hop.
