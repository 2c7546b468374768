# splitproxy
A pair of proxies for one long satellite hop, as a Stet package. Each proxy acknowledges its local senders at once, and keeps their bytes until the real receiver at the other end has them. All flows share one fixed pool, and each sender's window follows how fast the far side drains, so downloads can't crowd out interactive work. Closes and failures are passed on as they happened.

    sender <-> station proxy <~~~ 600 ms ~~~> gateway proxy <-> receiver

A `Proxy` does no input or output, and reads no clock. Your program, the *host*, ends the local connections and moves the packets. The package comes with a simulated hop.

## Start here
Add it with `stet add PATH local/splitproxy`.

```stet
import local/splitproxy { Settings }
import local/splitproxy/simulation { Simulation, Weather }

fn main() {
  settings = Settings { uplink_rate: 125_000, downlink_rate: 1_250_000 }  // Bytes a second.
  var hop = Simulation.new(settings, Weather { loss: 0.05 })

  flow = hop.station.open("lab")
  accepted = hop.station.write(flow, "blood test results")  // It may take only part.
  Console.print("acknowledged {accepted} bytes")
  hop.station.close(flow)

  var buffer = [u8(0); 4096]
  loop {
    hop.step()
    while hop.gateway.next_event() is some(event) {
      if event.change is not :readable { continue }
      while hop.gateway.undelivered(event.flow) > 0 {
        size = hop.gateway.peek(event.flow, edit buffer)
        Console.print("received {buffer[..size].utf8_lossy()}")
        hop.gateway.mark_delivered(event.flow, size)  // Only once the receiver really has them.
      }
    }

    while hop.station.next_event() is some(event) {
      match event.change {
        :close_confirmed => return Console.print("every byte arrived")
        :aborted(failure) => return Console.print("failed: {failure}")
        else => {}
      }
    }
  }
}
```

demo/main.stet is a fuller pair of hosts, with two downloads and a nurse typing. Build and run it with `stet build demo/main.stet -o tmp/demo && tmp/demo`. It fetches 20 MB in 20 simulated seconds, where a 64 KiB window would need 183, while a typical key still echoes in 620 ms.

## Calls
| For a local connection | |
|-|-|
| `open(destination)` | Starts a flow, which carries bytes both ways. Either end may open one. |
| `window(flow)` | How many bytes the sender is promised. Advertise this, or read this much from its socket. |
| `write(flow, bytes)` | Returns how many bytes the proxy took. If that isn't all, wait for `:writable`. |
| `close(flow)` | Ends this direction. Tell the sender that it was clean only at `:close_confirmed`. |
| `undelivered(flow)`, `peek(flow, edit out, skip)` | Count and copy the bytes that are ready for the receiver. |
| `mark_delivered(flow, size)` | Says that the receiver has them, which frees them in both proxies. |
| `abort(flow, failure)` | Drops the flow, and tells the far host why, as with `:reset` or `:refused`. |
| `next_event()` | Returns a flow and one of `:opened(destination)`, `:readable`, `:writable`, `:ended`, `:close_confirmed`, `:finished` and `:aborted(failure)`. |

An event isn't repeated, so after `:readable` keep going until nothing is undelivered. A flow's last event is `:finished` or `:aborted`, and its slot is free once both hosts have taken theirs.

| For the hop | |
|-|-|
| `Proxy.new(settings, end, session, now)` | Makes the `:station` or the `:gateway`. `session` must be greater at each start. |
| `receive_packet(bytes, now)` | Takes a datagram from the far proxy. If it fails, carry on with the next. |
| `next_packet(now, edit packet)` | Runs the timers, and writes a datagram if one is due. |
| `next_wake()` | When to call `next_packet` again. |

On a real hop, loop as `Simulation.step` does: pass in the datagrams, take the events, call `next_packet` until it returns false, and wait for input or `next_wake()`. `held`, `promised`, `free_space`, `used_space` and `is_hop_down` are for monitoring.

Both proxies need the same `Settings`. Only the rates have no default.

| Setting | Default | |
|-|-|-|
| `uplink_rate`, `downlink_rate` | | The bytes a second that each proxy may send. Leave a margin for your datagrams' headers. |
| `round_trip` | 600 ms | A first guess, which the proxies refine. |
| `pool_size` | 16 MiB | Each proxy's buffer. For full speed with loss, allow six round trips at both rates, plus about `4 * max_flows * min_window` of reserves. |
| `max_flows` | 64 | How many flows each end may have opened at a time. |
| `min_window` | 16 KiB | What any flow may have on its way, whatever the others hold. |
| `max_window` | 64 KiB | The most that a sender is promised and hasn't used. It has to cover the *local* round trip. |
| `packet_size` | 1400 | The largest datagram. |
| `give_up_after` | 2 min | How long the hop may be silent before flows are aborted. |

## How it works
- **Windows** (core/ledger.stet). Every flow has a reserve. Beyond that it may borrow four round trips' worth of what its receiver drains, and less as the pool fills.
- **The pool** (core/pool.stet) is allocated once, in blocks of 2 KiB. The far proxy holds only bytes that the near one is still keeping, so it needs no window of its own.
- **The hop** (relay.stet, core/link.stet, core/wire.stet) carries numbered, checksummed packets, and lost ones are sent again. They are paced at the hop's rate. Busy flows take turns, and quiet ones go first.

The hop is assumed to be yours alone, at the rates that you set: there's no congestion control. Packets aren't encrypted or authenticated, so on an open network put them in a tunnel. A receiver that stalls keeps the space that it had until it reads or is aborted. Several of those can slow other downloads, though never below `min_window` a round trip.

## What's proved, and what's tested
Proved, for every call that returns:
- The windows promised to senders never add up to more than the free space in the ledger, which is at most its capacity less the bytes that it holds. That the pool really has those blocks is tested, and checked on every write.
- `write` accepts at least the promised window, and takes back none of what's left. In the ledger, a confirmation never shrinks a window, and a change to one flow leaves the others alone.
- An open flow's held bytes and window together are at least `min_window`, whatever the others hold.
- The ledger lends a flow no more once it has four round trips' worth of its drain rate. Measuring that rate is only tested.
- A receiver is told `:ended` only when it has as many bytes as the far proxy said the stream has, and never once its proxy knows of a failure. The ledger marks a close as confirmed only when no byte is unconfirmed. Carrying those facts across the hop is only tested.

Only tested:
- Bytes are kept until they're delivered, and arrive intact, in order and once. Failures reach both hosts, and a flow that's over gives its space back. tests/storm.tests checks these against a plain record, with many flows under loss, reordering, duplicates, damage, outages and restarts.
- Throughput, shares by drain rate, and a keystroke's delay under load (tests/sharing.tests).
- A packet that breaks the protocol doesn't cause a panic (splitproxy.tests). For the decoder alone, that's proved.
- A stream of over 4 GiB, and 32,768 flows at once (test/volume.stet). One core moved about 1.3 GB/s on one flow, counting both proxies and the simulated hop.
