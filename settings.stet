// What both proxies have to agree on, and how that divides the pool.
import crc

import ./core/gauge { Bounds }
import ./core/ledger { Limits, reserve_for }
import ./core/pacer { Rate }
import ./core/pool { block_size }
import ./core/wire { min_packet_size }

// The station is the remote site. The gateway is on the rest of the network.
pub type End = station | gateway

internal fn End.other(self) -> End {
  if self is :station { :gateway } else { :station }
}

// Blocks are numbered in 30 bits, slots in 16, and a packet has to fit in a datagram.
pub type PoolSize = Int where 0 <= it <= block_size << 30
pub type FlowCount = Int where 1 <= it <= 1 << 15
pub type PacketSize = Int where min_packet_size <= it <= 65_535
pub type WindowSize = Int where 1 <= it <= 1 << 30

// Give both proxies the same settings.
pub data Settings {
  uplink_rate: Rate,  // Bytes a second, from the station to the gateway.
  downlink_rate: Rate,
  round_trip: Duration = 600ms,       // A first guess, which the proxies refine.
  pool_size: PoolSize = 16 << 20,     // The bytes of buffer in each proxy.
  max_flows: FlowCount = 64,          // How many flows each end may have opened at a time.
  min_window: WindowSize = 16 << 10,  // What any flow may have on its way, whatever the others do.
  max_window: WindowSize = 64 << 10,  // The most that a sender is promised and hasn't yet used.
  packet_size: PacketSize = 1400,
  give_up_after: Duration = 2m,  // How long the hop may be silent before flows are aborted.
}

pub type BadSettings = pool_too_small(Size) | windows_reversed | bad_times

BadSettings is Shown {
  fn text(self) -> Text {
    match self {
      :pool_too_small(needed) =>
        "pool_size has to be at least {needed} for max_flows and min_window"
      :windows_reversed => "max_window can't be less than min_window"
      :bad_times => "round_trip has to be at least 1ms, and give_up_after at least ten times that"
    }
  }
}

internal fn Settings.check(self) fails BadSettings {
  if @max_window < @min_window { fail :windows_reversed }

  // With less time, one or two lost pings would look like an outage.
  if @round_trip < 1ms or @give_up_after < @round_trip * 10 { fail :bad_times }

  needed = 2 * @reserved_blocks() * block_size
  if @pool_size < needed { fail :pool_too_small(needed) }
}

internal fn Settings.slots(self) -> Size { 2 * @max_flows }

internal fn Settings.rate_from(self, end: End) -> Rate {
  if end is :station { @uplink_rate } else { @downlink_rate }
}

// The floor is a little under the deepest fade, which is a fiftieth. On a very thin hop it's
// higher, since one packet's turn could otherwise last long enough to look like an outage.
internal fn Settings.bounds_from(self, end: End) -> Bounds {
  ceiling = @rate_from(end)
  lifeline = 4s * @packet_size / max(@give_up_after, 1us)
  floor = min(max(ceiling.ceil_div(64), lifeline), ceiling)
  Bounds { floor, ceiling, packet_size: u16(@packet_size) }
}

// The blocks for the bytes that one end sends. Both proxies set this many aside. The near one keeps
// each byte until it's delivered, so the far one always has room for it, with no credit to ask for.
internal fn Settings.blocks_from(self, end: End) -> Size {
  @reserved_blocks() + @shared_blocks_from(end)
}

internal fn Settings.limits_from(self, end: End) -> Limits {
  Limits {
    min_window: @min_window,
    max_window: @max_window,
    reserve: reserve_for(@min_window),
    shared: @shared_blocks_from(end),
    for_idling: @idle_blocks_from(end),
  }
}

// Idle flows leave the six round trips that a direction needs for full speed with loss. That's at
// least a third, since the round trip is a guess, and at most half, since busy senders need
// windows.
fn Settings.idle_blocks_from(self, end: End) -> Size {
  shared = @shared_blocks_from(end)
  needed = i128(@rate_from(end)) * @round_trip.micros() * 6 / 1_000_000 / block_size
  shared - Int(needed.clamp(shared / 3, shared / 2))
}

fn Settings.reserved_blocks(self) -> Size { @slots() * reserve_for(@min_window) }

// What the reserves leave is split by the rates, since a direction needs its rate times the delay.
fn Settings.shared_blocks_from(self, end: End) -> Size {
  shared = @pool_size / block_size - 2 * @reserved_blocks()
  uplink = Int(i128(shared) * @uplink_rate / (@uplink_rate + @downlink_rate))
  if end is :station { uplink } else { shared - uplink }
}

// The seed for the checksums of one end's packets. A proxy that divides its pool differently, or
// takes itself for the same end, is then rejected at once and not after it has overflowed.
internal fn Settings.seed_from(self, end: End) -> u32 {
  var bytes = List<u8>()
  for number in [Int(end), @slots(), @blocks_from(:station), @blocks_from(:gateway)] {
    bytes.put_le_i64(number)
  }

  crc.crc32c(0, bytes)
}
