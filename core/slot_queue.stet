// A first-in, first-out queue of flows, in which adding one that's already there does nothing.
import ./ledger { Slot }

pub type SlotQueue { order: Deque<Slot>, pub readonly is_queued: List<Bool> }
  // It has each slot at most once.
  claim every at, slot in @order.items() {
    slot < @is_queued.size
      and @is_queued[slot]
      and every earlier in 0..at { @order.items()[earlier] != slot }
  }

pub spec fn SlotQueue.slots(self) -> Int { @is_queued.size }

pub fn SlotQueue.new(slots: Size) -> SlotQueue {
  SlotQueue { order: Deque(), is_queued: List.filled(slots, false) }
}

pub fn SlotQueue.is_empty(self) -> Bool { @order.is_empty() }
pub fn SlotQueue.size(self) -> Size { @order.size }

pub fn SlotQueue.add(edit self, slot: Slot) {
  if not replace(edit @is_queued[slot], true) { @order.push_back(slot) }
}

pub fn SlotQueue.pop(edit self) -> Slot? {
  slot = try @order.pop_front()
  @is_queued[slot] = false
  slot
}

// Moves the first flow to the back.
pub fn SlotQueue.rotate(edit self) {
  if @pop() is some(slot) { @add(slot) }
}

// The first flow with bytes to send, and how many. Those before it leave the queue.
pub fn SlotQueue.find_sender(edit self, waiting: fn(Slot) -> Size?) -> (Slot, Size)? {
  claim @slots() == (old self).slots()
  claim if result is some((slot, _)) { slot < @slots() }

  while @order.first() is some(slot) {
    decreases @order.size

    if waiting(slot) is some(size) and size > 0 { return (slot, size) }
    _ = @pop()
  }

  none
}
