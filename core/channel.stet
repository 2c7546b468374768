// One direction of a simulated satellite hop.
import random { Rng }

import ./pacer { Rate }

pub type Chance = F64 where 0.0 <= it <= 1.0

// What the hop does to each packet. A loss of 1.0 is an outage.
pub data Weather {
  loss: Chance = 0.0,
  duplication: Chance = 0.0,
  damage: Chance = 0.0,   // One bit is flipped.
  jitter: Duration = 0s,  // Up to this much is added to the delay, which reorders packets.
}

type Transit {
  leaves_at: MonotonicTime,  // When the modem has transmitted its last byte.
  arrives_at: MonotonicTime,
  order: Size,
  bytes: List<u8>,
}

pub type Channel {
  pub weather: Weather = Weather {},
  pub delay: Duration,
  pub queue_limit: Size? = none,  // The most bytes that the modem holds and hasn't transmitted.
  pub readonly bytes_sent: Size = 0,  // This counts packets that were then dropped or lost.
  pub readonly dropped_packets: Size = 0,  // Those that didn't fit in the queue.
  pub readonly rate: Rate,
  rng: Rng,
  idle_at: MonotonicTime = MonotonicTime.distant_past(),
  remainder: Size = 0,  // The part of a microsecond that idle_at leaves out, times the rate.
  in_transit: Heap<Transit> = Heap(),
  launched: Size = 0,
}

// The same seed gives the same losses.
pub fn Channel.new(rate: Rate, delay: Duration, seed: Int) -> Channel {
  Channel { rate, delay, rng: random.new(seed) }
}

// Starts or lifts a fade. The bytes that are already in the modem go at the new rate too.
pub fn Channel.set_rate(edit self, rate: Rate, now: MonotonicTime) {
  if rate == @rate { return }

  var earlier = replace(edit @in_transit, Heap())
  while earlier.pop(arrives_first) is some(found) {
    var transit = found
    if transit.leaves_at > now {
      leaves_at = now + (transit.leaves_at - now) * @rate / rate
      transit.arrives_at += leaves_at - transit.leaves_at
      transit.leaves_at = leaves_at
    }

    @in_transit.push(transit, arrives_first)
  }

  if @idle_at > now { @idle_at = now + (@idle_at - now) * @rate / rate }
  @remainder = 0
  @rate = rate
}

fn Channel.queued_bytes(self, now: MonotonicTime) -> Int {
  if @idle_at < now { 0 } else { ((@idle_at - now).micros() * @rate + @remainder) / 1_000_000 }
}

// A packet waits in the modem for those before it to be transmitted, or is dropped if it doesn't
// fit there.
pub fn Channel.send(edit self, packet: [u8], now: MonotonicTime) {
  @bytes_sent += packet.size
  if @queue_limit is some(limit) and @queued_bytes(now) + packet.size > limit {
    @dropped_packets += 1
    return
  }

  cost = packet.size * 1_000_000 + @remainder
  @idle_at = max(@idle_at, now) + 1us * (cost / @rate)
  @remainder = cost % @rate
  if @rng.chance(@weather.loss) { return }

  @launch(copy packet)
  if @rng.chance(@weather.duplication) { @launch(copy packet) }
}

fn Channel.launch(edit self, take bytes: List<u8>) {
  if bytes.size > 0 and @rng.chance(@weather.damage) {
    at = @rng.below(bytes.size)
    bytes[at] ^= u8(1 << @rng.below(8))
  }

  arrives_at = @idle_at + @delay + 1us * @rng.below(@weather.jitter.abs().micros() + 1)
  @launched += 1
  transit = Transit { leaves_at: @idle_at, arrives_at, order: @launched, bytes }
  @in_transit.push(transit, arrives_first)
}

pub fn Channel.next_arrival(self) -> MonotonicTime {
  @in_transit.peek()?.arrives_at else MonotonicTime.distant_future()
}

pub fn Channel.receive(edit self, now: MonotonicTime) -> List<u8>? {
  if @next_arrival() > now { return none }
  transit = try @in_transit.pop(arrives_first)
  transit.bytes
}

fn arrives_first(a: Transit, b: Transit) -> Bool {
  (a.arrives_at, a.order) < (b.arrives_at, b.order)
}
