// The order in which flows use the hop.
import ./ledger { Slot }
import ./pacer { Rate }
import ./slot_queue { SlotQueue }

// The most bytes that count as a small write. If a bulk transfer's lost packets did, a key would
// wait behind those.
const small_write = 256

// Urgent transfers send this many bytes for each one that the ordinary ones do. They need nine, and
// the rest allows for small writes and lost packets.
const urgent_weight = 19

// They send this many while messages are taking a share too, so as to keep their nine tenths.
const weight_beside_messages = 32

// How many packets that follow a pause may go ahead of the ordinary transfer that's next in line.
const max_advance = 8

type Advance = Int where 0 <= it <= max_advance

// The most bytes that a flow may have waiting, and be sending messages.
const max_message = 4000

// Messages are promised a twenty-fifth of the real rate in any 5 s. They get a little more, since a
// fade's rate may be measured too low, and lost packets go twice.
const message_divisor = 23
const message_period = 5s

// The flows that may have a message, and when their allowance will be whole again.
type Messages { line: SlotQueue, repaid_at: MonotonicTime = MonotonicTime.distant_past() }

// The next flow with a message and its size, if the allowance isn't used up.
fn Messages.next(
  edit self,
  now: MonotonicTime,
  rate: Rate,
  packet_size: u16,
  has_messages: [Bool],
  waiting: fn(Slot) -> Size?,
) -> (Slot, Size)? {
  if @repaid_at >= now + message_period { return none }
  (slot, size) =
    try @line.find_sender(slot => if has_messages[slot] { waiting(slot) } else { none })
  @line.rotate()
  @repaid_at = max(@repaid_at, now) + 1s * min(size, packet_size) * message_divisor / rate
  (slot, size)
}

pub data Turn { slot: Slot, is_status_only: Bool = false }

// Busy flows take turns, a packet each. One that has been quiet goes ahead of them for one packet,
// as in FQ-CoDel. But a round can last longer than the gap between two keys, so after each large
// packet, every busy flow with a small write goes ahead once too.
//
// A mark leaves that round as it is, so statuses and small writes go just as often. It only changes
// who sends in the turns of large packets: messages first, and then mostly urgent transfers.
pub type Turns {
  packet_size: u16,
  waking: SlotQueue,
  busy: SlotQueue,
  hurrying: SlotQueue,       // Busy flows that may have a small write.
  hurry_left: Size? = none,  // How many of those may still go. It's counted after a large packet.

  pub readonly marked: Set<Slot> = Set(),
  urgent: SlotQueue,          // Marked flows that may have bytes.
  ordinary: SlotQueue,        // Transfers in line for what those leave.
  owed: Size = 0,             // The bytes that urgent flows may send before the next of those.
  advanced: Advance = 0,      // The packets that have gone ahead of that one after a pause.
  passed_over: Slot? = none,  // The flow that has just given up its turn.

  messages: Messages,
  urgent_messages: Messages,  // These have their own allowance, or a stream would use up the other.
  has_messages: List<Bool>,   // Whether each flow's latest write was a message.
}
  claim @waking.slots() == @busy.slots()
  claim @hurrying.slots() == @busy.slots()
  claim @urgent.slots() == @busy.slots()
  claim @ordinary.slots() == @busy.slots()
  claim @messages.line.slots() == @busy.slots()
  claim @urgent_messages.line.slots() == @busy.slots()
  claim @has_messages.size == @busy.slots()
  claim if @passed_over is some(slot) { slot < @busy.slots() }

  // Ordinary transfers never run up a debt that would stop them for long.
  claim @owed <= (max_advance + 1) * urgent_weight * @packet_size

pub spec fn Turns.slots(self) -> Int { @busy.slots() }

pub fn Turns.new(slots: Size, packet_size: u16) -> Turns {
  empty = SlotQueue.new(slots)
  Turns {
    packet_size,
    waking: empty,
    busy: empty,
    hurrying: empty,
    urgent: empty,
    ordinary: empty,
    messages: Messages { line: empty },
    urgent_messages: Messages { line: empty },
    has_messages: List.filled(slots, false),
  }
}

pub fn Turns.is_empty(self) -> Bool { @waking.is_empty() and @busy.is_empty() }

// Notes that a flow has something to send.
pub fn Turns.wake(edit self, slot: Slot) {
  proved require slot < @slots()
  claim never panics

  if @busy.is_queued[slot] { @hurrying.add(slot) } else { @waking.add(slot) }
  is_marked = @marked.has(slot)
  if is_marked { @urgent.add(slot) }
  if @has_messages[slot] {
    if is_marked { @urgent_messages.line.add(slot) } else { @messages.line.add(slot) }
  }
}

// Notes that `size` bytes were written to a flow, which now has `unsent` waiting.
//
// Messages are told by their writes, or the last bytes of each transfer would use up their
// allowance. A sender that has filled its window has more to come, and a few keys beside a full
// message don't make it a transfer.
pub fn Turns.note_write(edit self, slot: Slot, size: Size, unsent: Size, is_window_full: Bool) {
  proved require slot < @slots()
  claim never panics

  is_short = size <= max_message and unsent <= max_message + small_write
  @has_messages[slot] = is_short and not is_window_full
  @wake(slot)
}

pub fn Turns.mark(edit self, slot: Slot) {
  proved require slot < @slots()

  @marked.add(slot)
  @urgent.add(slot)
}

pub fn Turns.unmark(edit self, slot: Slot) { @marked.swap_remove(slot) }

// `rate` is what the hop can carry. `waiting` gives how many bytes a flow would send next, or none
// if it has nothing to say.
//
// A flow stays among the busy until it has passed up a turn. Otherwise one that wrote a packet at a
// time would always go first.
pub fn Turns.next(
  edit self,
  now: MonotonicTime,
  rate: Rate,
  waiting: fn(Slot) -> Size?,
  has_status: fn(Slot) -> Bool,
) -> Turn? {
  claim @slots() == (old self).slots()
  claim if result is some(turn) { turn.slot < @slots() } else { @is_empty() }

  // A status with no bytes waits its turn, or many downloads' reports would crowd out an upload.
  var left = @hurry_left else @hurrying.size()
  while left > 0 and @hurrying.pop() is some(slot) {
    decreases left

    left -= 1
    if waiting(slot) is some(size) and 0 < size <= small_write {
      @hurry_left = left
      @hurrying.add(slot)  // It may have more, such as a new key after a lost one.
      return Turn { slot }
    }
  }

  @hurry_left = 0

  // A flow's status can't wait with its bytes, since the other direction's window depends on it.
  if @passed_over.take() is some(slot) and waiting(slot) is not none and has_status(slot) {
    return Turn { slot, is_status_only: true }
  }

  loop {
    decreases @waking.size() + @busy.size()

    was_quiet = not @waking.is_empty()
    slot = try (@waking.pop() else @busy.pop())
    size = waiting(slot) else continue
    @busy.add(slot)
    if size <= small_write { return Turn { slot } }

    @hurry_left = none
    if @marked.is_empty() { return Turn { slot } }
    if @next_message(now, rate, waiting) is some(sender) {
      @passed_over = slot
      return Turn { slot: sender }
    }

    return Turn { slot: @choose_sender(slot, size, was_quiet, now, waiting) }
  }
}

// The flow whose message goes in the turn of a large packet, if there's one within its allowance.
fn Turns.next_message(
  edit self,
  now: MonotonicTime,
  rate: Rate,
  waiting: fn(Slot) -> Size?,
) -> Slot? {
  claim @slots() == (old self).slots()
  claim if result is some(slot) { slot < @slots() }

  found = @messages.next(now, rate, @packet_size, @has_messages, waiting)
    else @urgent_messages.next(now, rate, @packet_size, @has_messages, waiting)
  (slot, size) = try found
  if @marked.has(slot) { @repay(size) }
  slot
}

// Which transfer sends in the turn of a flow that has a large packet.
fn Turns.choose_sender(
  edit self,
  owner: Slot,
  size: Size,
  was_quiet: Bool,
  now: MonotonicTime,
  waiting: fn(Slot) -> Size?,
) -> Slot {
  proved require owner < @slots()
  claim @slots() == (old self).slots() and result < @slots()

  if @marked.has(owner) {
    @repay(size)
    return owner
  }

  // A flow that has only sent statuses and small writes lately counts as having paused too.
  has_paused = was_quiet or not @ordinary.is_queued[owner]
  @ordinary.add(owner)

  next_urgent = @urgent.find_sender(slot => if @marked.has(slot) { waiting(slot) } else { none })
  if next_urgent is some((slot, urgent_size)) {
    @passed_over = owner
    if has_paused and @may_advance(owner) {
      @advanced += 1
      @owed += urgent_weight * @packet_of(size)
      return owner
    }

    if @owed > 0 {
      @urgent.rotate()
      @repay(urgent_size)
      return slot
    }
  } else if has_paused {
    @owed = 0
    return owner
  }

  (sender, sender_size) = @next_ordinary(waiting) else (owner, size)
  weight = if now < @messages.repaid_at { weight_beside_messages } else { urgent_weight }
  @owed = if next_urgent is none { 0 } else { weight * @packet_of(sender_size) }
  @advanced = 0
  sender
}

// Whether a flow that has paused may go ahead of the ordinary transfers' line. A message that's
// over its allowance may not, or enough of those would all but stop it.
fn Turns.may_advance(self, slot: Slot) -> Bool {
  not @has_messages[slot]
    and @advanced < max_advance
    and @owed <= max_advance * urgent_weight * Int(@packet_size)
}

// Ordinary transfers have their own line, or the same one's turn could be the lucky one each round.
fn Turns.next_ordinary(edit self, waiting: fn(Slot) -> Size?) -> (Slot, Size)? {
  found = @ordinary.find_sender(slot => if @marked.has(slot) { none } else { waiting(slot) })
  @ordinary.rotate()
  found
}

// About how many bytes go in the next packet of a flow with this many waiting.
fn Turns.packet_of(self, size: Size) -> Size { min(size, @packet_size) }

fn Turns.repay(edit self, size: Size) { @owed = max(@owed - @packet_of(size), 0) }
