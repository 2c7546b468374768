// The round in which flows take turns on the hop, whether or not they're marked.
//
// Busy flows take turns, a packet each. One that has been quiet goes ahead of them for one packet,
// as in FQ-CoDel. But a round can last longer than the gap between two keys, so after each large
// packet, every busy flow with a small write goes ahead once too.
import ./ledger { Slot }
import ./slot_queue { SlotQueue }

// The most bytes that count as a small write. If a bulk transfer's lost packets did, a key would
// wait behind those.
pub const small_write = 256

// The flow whose turn it is, and how many bytes it has waiting.
pub data Owner { slot: Slot, size: Size, was_quiet: Bool }

pub fn Owner.has_large_packet(self) -> Bool { @size > small_write }

pub type Round {
  waking: SlotQueue,
  busy: SlotQueue,
  hurrying: SlotQueue,       // Busy flows that may have a small write.
  hurry_left: Size? = none,  // How many of those may still go. It's counted after a large packet.
}
  claim @waking.slots() == @busy.slots() and @hurrying.slots() == @busy.slots()

pub spec fn Round.slots(self) -> Int { @busy.slots() }

pub fn Round.new(slots: Size) -> Round {
  empty = SlotQueue.new(slots)
  Round { waking: empty, busy: empty, hurrying: empty }
}

pub fn Round.is_empty(self) -> Bool { @waking.is_empty() and @busy.is_empty() }

pub fn Round.wake(edit self, slot: Slot) {
  proved require slot < @slots()

  if @busy.is_queued[slot] { @hurrying.add(slot) } else { @waking.add(slot) }
}

// The next busy flow whose small write goes ahead of the round. A status with no bytes waits its
// turn, or many downloads' reports would crowd out an upload.
pub fn Round.next_small_write(edit self, waiting: fn(Slot) -> Size?) -> Slot? {
  claim @slots() == (old self).slots()
  claim if result is some(slot) { slot < @slots() }

  var left = @hurry_left else @hurrying.size()
  while left > 0 and @hurrying.pop() is some(slot) {
    decreases left

    left -= 1
    if waiting(slot) is some(size) and 0 < size <= small_write {
      @hurry_left = left
      @hurrying.add(slot)  // It may have more, such as a new key after a lost one.
      return slot
    }
  }

  @hurry_left = 0
  none
}

// A flow stays among the busy until it has passed up a turn. Otherwise one that wrote a packet at a
// time would always go first.
pub fn Round.next_owner(edit self, waiting: fn(Slot) -> Size?) -> Owner? {
  claim @slots() == (old self).slots()
  claim if result is some(owner) { owner.slot < @slots() } else { @is_empty() }

  loop {
    decreases @waking.size() + @busy.size()

    was_quiet = not @waking.is_empty()
    slot = try (@waking.pop() else @busy.pop())
    size = waiting(slot) else continue
    @busy.add(slot)
    owner = Owner { slot, size, was_quiet }
    if owner.has_large_packet() { @hurry_left = none }
    return owner
  }
}
