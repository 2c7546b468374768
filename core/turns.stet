// Queues of slots, and the order in which flows use the hop.
import ./ledger { Slot }

pub type SlotQueue { order: Deque<Slot>, pub readonly is_queued: List<Bool> }
  // It has each slot at most once.
  claim every at, slot in @order.items() {
    slot < @is_queued.size
      and @is_queued[slot]
      and every earlier in 0..at { @order.items()[earlier] != slot }
  }

pub fn SlotQueue.new(slots: Size) -> SlotQueue {
  SlotQueue { order: Deque(), is_queued: List.filled(slots, false) }
}

pub fn SlotQueue.is_empty(self) -> Bool { @order.is_empty() }

pub fn SlotQueue.add(edit self, slot: Slot) {
  if not replace(edit @is_queued[slot], true) { @order.push_back(slot) }
}

pub fn SlotQueue.pop(edit self) -> Slot? {
  slot = try @order.pop_front()
  @is_queued[slot] = false
  slot
}

// The most bytes that count as a small write. If a bulk transfer's lost packets did, a key would
// wait behind those.
const small_write = 256

// Busy flows take turns, a packet each. One that has been quiet goes ahead of them for one packet,
// as in FQ-CoDel. But a round can last longer than the gap between two keys, so after each large
// packet, every busy flow with a small write goes ahead once too.
pub type Turns {
  waking: SlotQueue,
  busy: SlotQueue,
  hurrying: SlotQueue,  // Busy flows that may have a small write.
  hurry_left: Size? = none,  // How many of those may still go. It's counted after a large packet.
  pub readonly marked: Set<Slot> = Set(),  // The urgent flows.
}
  claim @waking.is_queued.size == @busy.is_queued.size
  claim @hurrying.is_queued.size == @busy.is_queued.size

pub spec fn Turns.slots(self) -> Int { @busy.is_queued.size }

pub fn Turns.new(slots: Size) -> Turns {
  Turns { waking: SlotQueue.new(slots), busy: SlotQueue.new(slots), hurrying: SlotQueue.new(slots) }
}

pub fn Turns.is_empty(self) -> Bool { @waking.is_empty() and @busy.is_empty() }

// Notes that a flow has something to send.
pub fn Turns.wake(edit self, slot: Slot) {
  proved require slot < @slots()
  claim never panics

  if @busy.is_queued[slot] { @hurrying.add(slot) } else { @waking.add(slot) }
}

pub fn Turns.mark(edit self, slot: Slot) { @marked.add(slot) }

pub fn Turns.unmark(edit self, slot: Slot) { @marked.swap_remove(slot) }

// `waiting` gives how many bytes a flow would send next, or none if it has nothing to say.
//
// A flow stays among the busy until it has passed up a turn. Otherwise one that wrote a packet at a
// time would always go first.
pub fn Turns.next(edit self, waiting: fn(Slot) -> Size?) -> Slot? {
  claim @slots() == (old self).slots()
  claim if result is some(slot) { slot < @slots() } else { @is_empty() }

  // A status with no bytes waits its turn, or many downloads' reports would crowd out an upload.
  var left = @hurry_left else @hurrying.order.size
  while left > 0 and @hurrying.pop() is some(slot) {
    decreases left

    left -= 1
    if waiting(slot) is some(size) and 0 < size <= small_write {
      @hurry_left = left
      @hurrying.add(slot)  // It may have more, such as a new key after a lost one.
      return slot
    }
  }

  @hurry_left = 0
  while (@waking.pop() else @busy.pop()) is some(slot) {
    decreases @waking.order.size + @busy.order.size

    size = waiting(slot) else continue
    @busy.add(slot)
    if size > small_write { @hurry_left = none }
    return slot
  }

  none
}
