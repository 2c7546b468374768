// Queues of slots, and the order in which flows use the hop.
import ./ledger { Slot }

pub type SlotQueue { order: Deque<Slot>, pub readonly is_queued: List<Bool> }
  // It has each slot at most once.
  claim every at, slot in @order.items() {
    slot < @is_queued.size
      and @is_queued[slot]
      and every earlier in 0..at { @order.items()[earlier] != slot }
  }

pub fn SlotQueue.new(slots: Size) -> SlotQueue {
  SlotQueue { order: Deque(), is_queued: List.filled(slots, false) }
}

pub fn SlotQueue.is_empty(self) -> Bool { @order.is_empty() }

pub fn SlotQueue.add(edit self, slot: Slot) {
  if not replace(edit @is_queued[slot], true) { @order.push_back(slot) }
}

pub fn SlotQueue.pop(edit self) -> Slot? {
  slot = try @order.pop_front()
  @is_queued[slot] = false
  slot
}

// Busy flows take turns, a packet each. One that has been quiet goes ahead of them for one packet,
// as in FQ-CoDel, so a keystroke doesn't wait for a round of bulk transfers.
pub type Turns { waking: SlotQueue, busy: SlotQueue }
  claim @waking.is_queued.size == @busy.is_queued.size

pub spec fn Turns.slots(self) -> Int { @busy.is_queued.size }

pub fn Turns.new(slots: Size) -> Turns {
  Turns { waking: SlotQueue.new(slots), busy: SlotQueue.new(slots) }
}

pub fn Turns.is_empty(self) -> Bool { @waking.is_empty() and @busy.is_empty() }

// Notes that a flow has something to send.
pub fn Turns.wake(edit self, slot: Slot) {
  proved require slot < @slots()
  claim never panics

  if not @busy.is_queued[slot] { @waking.add(slot) }
}

// A flow stays among the busy until it has passed up a turn. Otherwise one that wrote a packet at a
// time would always go first.
pub fn Turns.next(edit self, wants_turn: fn(Slot) -> Bool) -> Slot? {
  claim @slots() == (old self).slots()
  claim if result is some(slot) { slot < @slots() }

  while (@waking.pop() else @busy.pop()) is some(slot) {
    decreases @waking.order.size + @busy.order.size

    if wants_turn(slot) {
      @busy.add(slot)
      return slot
    }
  }

  none
}
