// Spaces packets out to the hop's rate. Bytes then wait in the proxy, where a keystroke can
// overtake them, and not in the modem, where it couldn't.

// In bytes a second.
pub type Rate = Int where 1 <= it <= 1 << 40

// A host whose timer fires this late still gets the full rate.
const max_burst = 4ms

pub type Pacer {
  pub readonly rate: Rate,
  pub readonly ready_at: MonotonicTime = MonotonicTime.distant_past(),
  remainder: Size = 0,  // The part of a microsecond that ready_at leaves out, times the rate.
}
  claim @remainder < @rate

pub fn Pacer.new(rate: Rate) -> Pacer { Pacer { rate } }

pub fn Pacer.set_rate(edit self, rate: Rate) {
  if rate != @rate { @remainder = 0 }
  @rate = rate
}

pub fn Pacer.note_sent(edit self, size: u16, now: MonotonicTime) {
  spec turn_end = max(old @ready_at, now - max_burst) + 1s * size / (old @rate)

  claim turn_end <= @ready_at <= turn_end + 1us and @rate == old @rate

  cost = Int(size) * 1_000_000 + @remainder
  @ready_at = max(@ready_at, now - max_burst) + 1us * (cost / @rate)
  @remainder = cost % @rate
}
