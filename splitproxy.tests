// A far proxy that breaks the protocol, though its checksums are good.
import ./core/spans { Span }
import ./core/wire { Receipt, Silence, Tag }

const small = Settings {
  uplink_rate: 1_000_000,
  downlink_rate: 1_000_000,
  pool_size: 32 << 10,
  max_flows: 1,
  min_window: 2048,
}

// A station that has sent a ping, and then "hello" on slot 0 in its packet number 2.
fn station_with_flow() -> (Proxy, FlowId) {
  var proxy = Proxy.new(small, :station, List.filled(16, 0), Clock.monotonic())
  proxy.forge_greeting(Greeting { from: 1, to: proxy.pairing.spare() })
  flow = proxy.open("db")
  expect proxy.write(flow, "hello") == 5
  _ = proxy.sent_acks(0s)
  (proxy, flow)
}

fn Proxy.forge_greeting(edit self, greeting: Greeting) {
  var packet = List<u8>()
  wire.write_greeting(edit packet, greeting, @receive_seed)
  @receive_packet(packet, @now)
}

// A head for this proxy that has nothing but its number.
fn Proxy.head(self, number: Size) -> Head {
  Head { to: pairing.tag_of(@pairing.ticket), number, silence: none, receipt: none, acks: [] }
}

fn Proxy.forge(edit self, head: Head, segment: Segment? = none) {
  var packet = List<u8>()
  wire.put_head(edit packet, head)
  if segment is some(Segment { status, destination, offset, payload }) {
    wire.put_segment(edit packet, status, destination, offset)
    packet.extend(payload)
  }

  wire.seal(edit packet, @receive_seed, head.to.folded)
  @receive_packet(packet, @now)
}

fn Proxy.forge_segment(edit self, status: Status, offset: Size = 0, payload: [u8] = "") {
  segment = Segment { status, destination: none, offset, payload }
  @forge(@head(7), segment)
}

// Waits, sends what's due, and returns the acknowledgments in it.
fn Proxy.sent_acks(edit self, wait: Duration) -> List<Span> {
  var packet = List<u8>(), acks = List<Span>()
  now = @now + wait
  while @next_packet(now, edit packet) {
    expect packet.size <= small.packet_size
    if not wire.is_greeting(packet) { acks.extend(wire.decode(packet, @send_seed).head.acks) }
  }

  acks
}

const quiet = Status { slot: 0, generation: 1 }

test "a status that can't be true is refused, and frees nothing" {
  var (proxy, flow) = station_with_flow()
  if each(false, true) { proxy.close(flow) }
  status = each(
    Status { ..quiet, delivered: 6 },
    Status { ..quiet, delivered: 4, confirms_end: true },
    Status { ..quiet, generation: 0 },
    Status { ..quiet, generation: 2 },
    Status { ..quiet, slot: 1 },
    Status { ..quiet, slot: 2 },
  )

  expect proxy.forge_segment(status) fails :malformed
  expect proxy.held(flow) == 5 and proxy.next_event() is none
}

test "a header that can't be true is refused" {
  var (proxy, _) = station_with_flow()
  head = proxy.head(1)
  expect proxy.forge(Head { ..head, number: 1 << 56 }) fails :malformed
  expect proxy.forge(Head { ..head, acks: [Span { start: 1, end: 4 }] }) fails :malformed
  expect proxy.forge(Head { ..head, acks: [Span { start: 1, end: 3 }] }) succeeds

  receipt = Receipt { number: 2, milliseconds: 0, total: 0 }
  expect proxy.forge(Head { ..head, receipt: Receipt { ..receipt, number: 3 } }) fails :malformed
  expect proxy.forge(Head { ..head, receipt }) succeeds
}

test "bytes after a stream's end are refused" {
  var (proxy, flow) = station_with_flow()
  proxy.forge_segment(Status { ..quiet, end: 2 })
  expect proxy.forge_segment(quiet, 0, "abc") fails :malformed
  expect proxy.undelivered(flow) == 0
}

test "bytes that there's no room for aren't acknowledged, and don't touch the senders' space" {
  var (proxy, _) = station_with_flow()
  free = proxy.free_space()
  proxy.forge_segment(quiet, 16 << 10, "x")
  expect proxy.sent_acks(100ms).is_empty()
  proxy.forge_segment(quiet, (16 << 10) - 1, "x")
  expect proxy.sent_acks(100ms) == [Span { start: 7, end: 8 }]
  expect proxy.free_space() == free
}

type Few = Int where 0 <= it <= 2
type Near = Int where 0 <= it <= 12
type Number = near(Near) | any_size(Size)

fn Number.value(self) -> Size {
  match self {
    :near(n) => n
    :any_size(n) => n
  }
}

data Forgery {
  to: Tag?,  // This is none for the proxy's own.
  number: Number,
  slot: Few,
  generation: Few,
  delivered: Number,
  end: Number?,
  flags: (Bool, Bool),
  failure: Failure?,
  offset: Number,
  size: Near,
  receipt: (Near, Receipt)?,  // With a number that the proxy may well have sent.
  silence: Silence?,
}

// `to` counts on from the proxy's ticket, so 1 is its spare.
data Hello { from: Few, to: Few, is_offer: Bool }

type Step = forge(Forgery) | greet(Hello) | write(u16) | close | serve | wait(u16)

test "no packet makes a proxy panic or overpromise" (steps: List<Step>) {
  var (proxy, flow) = station_with_flow()
  for step in steps {
    match step {
      :forge(it) => {
        status = Status {
          slot: Slot(it.slot),
          generation: it.generation,
          delivered: it.delivered.value(),
          end: it.end.map(end => end.value()),
          confirms_end: it.flags.0,
          failure: it.failure,
          is_retired: it.flags.1,
        }

        payload = List.filled(it.size, u8(1))
        segment = Segment { status, destination: "db".bytes, offset: it.offset.value(), payload }
        var head = proxy.head(it.number.value())
        head.to = it.to else head.to
        head.silence = it.silence
        head.receipt = it.receipt.map(((number, rest)) => Receipt { ..rest, number })
        proxy.forge(head, segment) catch e { expect e == :malformed }
      }
      :greet(Hello { from, to, is_offer }) =>
        proxy.forge_greeting(Greeting { from: from + 1, to: proxy.pairing.ticket + to, is_offer })
      :write(size) => _ = proxy.write(flow, List.filled(size, u8(2))) catch _ { continue }
      :close => proxy.close(flow) catch _ { continue }
      :serve => while proxy.next_event() is some(event) {
        if event.change is :readable {
          proxy.mark_delivered(event.flow, proxy.undelivered(event.flow))
        }
      }
      :wait(ms) => _ = proxy.sent_acks(1ms * Int(ms))
    }

    expect proxy.promised() <= proxy.free_space()
  }
}
