// Tells messages from transfers, and keeps the allowance within which they go ahead of urgent ones.
import ./ledger { Slot }
import ./pacer { Rate }
import ./round { small_write }
import ./slot_queue { SlotQueue }

// The most bytes that a flow may have waiting, and be sending messages.
const max_message = 4000

// Messages are promised a twenty-fifth of the real rate in any 5 s. They get a little more, since a
// fade's rate may be measured too low, and lost packets go twice.
const rate_divisor = 23
const period = 5s

// The flows that may have a message, and when what they've used will have been made up.
type Allowance { line: SlotQueue, refilled_at: MonotonicTime = MonotonicTime.distant_past() }

pub type Messages {
  packet_size: u16,
  pub readonly is_messaging: List<Bool>,  // Whether each flow's latest write was a message.
  unmarked: Allowance,
  marked: Allowance,  // Marked flows have their own, or a stream of theirs would use up the other.
}
  claim @unmarked.line.slots() == @is_messaging.size and @marked.line.slots() == @is_messaging.size

pub spec fn Messages.slots(self) -> Int { @is_messaging.size }

pub fn Messages.new(slots: Size, packet_size: u16) -> Messages {
  full = Allowance { line: SlotQueue.new(slots) }
  Messages { packet_size, is_messaging: List.filled(slots, false), unmarked: full, marked: full }
}

// Messages are told by their writes, or the last bytes of each transfer would use up their
// allowance. A sender that has filled its window has more to come, and a few keys beside a full
// message don't make it a transfer.
pub fn Messages.note_write(edit self, slot: Slot, size: Size, unsent: Size, is_window_full: Bool) {
  proved require slot < @slots()

  is_short = size <= max_message and unsent <= max_message + small_write
  @is_messaging[slot] = is_short and not is_window_full
}

pub fn Messages.wake(edit self, slot: Slot, is_marked: Bool) {
  proved require slot < @slots()

  if not @is_messaging[slot] { return }
  if is_marked { @marked.line.add(slot) } else { @unmarked.line.add(slot) }
}

// Whether unmarked flows' messages have lately been taking a share of the hop.
pub fn Messages.are_taking_share(self, now: MonotonicTime) -> Bool { now < @unmarked.refilled_at }

// The next flow whose message is within its allowance, and how many bytes it has waiting.
pub fn Messages.next(
  edit self,
  now: MonotonicTime,
  rate: Rate,
  waiting: fn(Slot) -> Size?,
) -> (Slot, Size)? {
  claim @slots() == (old self).slots()
  claim if result is some((slot, _)) { slot < @slots() }

  @next_among(is_marked: false, now, rate, waiting)
    else @next_among(is_marked: true, now, rate, waiting)
}

fn Messages.next_among(
  edit self,
  is_marked: Bool,
  now: MonotonicTime,
  rate: Rate,
  waiting: fn(Slot) -> Size?,
) -> (Slot, Size)? {
  edit allowance = if is_marked { @marked } else { @unmarked }
  if allowance.refilled_at >= now + period { return none }
  (slot, size) =
    try allowance.line.find_sender(slot => if @is_messaging[slot] { waiting(slot) } else { none })
  allowance.line.rotate()
  cost = 1s * min(size, @packet_size) * rate_divisor / rate
  allowance.refilled_at = max(allowance.refilled_at, now) + cost
  (slot, size)
}
