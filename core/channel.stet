// One direction of a simulated satellite hop.
import random { Rng }

import ./pacer { Rate }

pub type Chance = F64 where 0.0 <= it <= 1.0

// What the hop does to each packet. A loss of 1.0 is an outage.
pub data Weather {
  loss: Chance = 0.0,
  duplication: Chance = 0.0,
  damage: Chance = 0.0,   // One bit is flipped.
  jitter: Duration = 0s,  // Up to this much is added to the delay, which reorders packets.
}

type Transit { arrives_at: MonotonicTime, order: Size, bytes: List<u8> }

pub type Channel {
  pub weather: Weather = Weather {},
  pub readonly bytes_sent: Size = 0,
  rate: Rate,
  delay: Duration,
  rng: Rng,
  idle_at: MonotonicTime = MonotonicTime.distant_past(),
  remainder: Size = 0,  // The part of a microsecond that idle_at leaves out, times the rate.
  in_transit: Heap<Transit> = Heap(),
  launched: Size = 0,
}

// The same seed gives the same losses.
pub fn Channel.new(rate: Rate, delay: Duration, seed: Int) -> Channel {
  Channel { rate, delay, rng: random.new(seed) }
}

// A packet waits for those before it to be transmitted, as in a modem with an endless queue.
pub fn Channel.send(edit self, packet: [u8], now: MonotonicTime) {
  cost = packet.size * 1_000_000 + @remainder
  @idle_at = max(@idle_at, now) + 1us * (cost / @rate)
  @remainder = cost % @rate
  @bytes_sent += packet.size
  if @rng.chance(@weather.loss) { return }

  @launch(copy packet)
  if @rng.chance(@weather.duplication) { @launch(copy packet) }
}

fn Channel.launch(edit self, take bytes: List<u8>) {
  if bytes.size > 0 and @rng.chance(@weather.damage) {
    at = @rng.below(bytes.size)
    bytes[at] ^= u8(1 << @rng.below(8))
  }

  arrives_at = @idle_at + @delay + 1us * @rng.below(@weather.jitter.abs().micros() + 1)
  @launched += 1
  @in_transit.push(Transit { arrives_at, order: @launched, bytes }, arrives_first)
}

pub fn Channel.next_arrival(self) -> MonotonicTime {
  @in_transit.peek()?.arrives_at else MonotonicTime.distant_future()
}

pub fn Channel.receive(edit self, now: MonotonicTime) -> List<u8>? {
  if @next_arrival() > now { return none }
  transit = try @in_transit.pop(arrives_first)
  transit.bytes
}

fn arrives_first(a: Transit, b: Transit) -> Bool {
  (a.arrives_at, a.order) < (b.arrives_at, b.order)
}
