// The order in which flows use the hop.
//
// core/round.stet says whose turn it is. A mark leaves that round as it is, so statuses and small
// writes go just as often. It only changes who sends in the turns of large packets: messages first
// (core/messages.stet), and then mostly urgent transfers (core/urgent_share.stet).
import ./ledger { Slot }
import ./messages { Messages }
import ./pacer { Rate }
import ./round { Owner, Round }
import ./urgent_share { UrgentShare }

pub data Turn { slot: Slot, is_status_only: Bool = false }

pub type Turns {
  round: Round,
  messages: Messages,
  pub readonly share: UrgentShare,
  passed_over: Slot? = none,  // The flow whose turn a message or an urgent transfer just wanted.
}
  claim @messages.slots() == @round.slots() and @share.slots() == @round.slots()
  claim if @passed_over is some(slot) { slot < @round.slots() }

pub spec fn Turns.slots(self) -> Int { @round.slots() }

pub fn Turns.new(slots: Size, packet_size: u16) -> Turns {
  Turns {
    round: Round.new(slots),
    messages: Messages.new(slots, packet_size),
    share: UrgentShare.new(slots, packet_size),
  }
}

pub fn Turns.is_empty(self) -> Bool { @round.is_empty() }

pub fn Turns.is_marked(self, slot: Slot) -> Bool { @share.marked.has(slot) }

pub fn Turns.mark(edit self, slot: Slot) {
  proved require slot < @slots()

  @share.mark(slot)
}

pub fn Turns.unmark(edit self, slot: Slot) { @share.unmark(slot) }

// Notes that a flow has something to send.
pub fn Turns.wake(edit self, slot: Slot) {
  proved require slot < @slots()
  claim never panics

  @round.wake(slot)
  is_marked = @is_marked(slot)
  if is_marked { @share.wake_urgent(slot) }
  @messages.wake(slot, is_marked)
}

// Notes that `size` bytes were written to a flow, which now has `unsent` waiting.
pub fn Turns.note_write(edit self, slot: Slot, size: Size, unsent: Size, is_window_full: Bool) {
  proved require slot < @slots()
  claim never panics

  @messages.note_write(slot, size, unsent, is_window_full)
  @wake(slot)
}

// `rate` is what the hop can carry. `waiting` gives how many bytes a flow would send next, or none
// if it has nothing to say.
pub fn Turns.next(
  edit self,
  now: MonotonicTime,
  rate: Rate,
  waiting: fn(Slot) -> Size?,
  has_status: fn(Slot) -> Bool,
) -> Turn? {
  claim @slots() == (old self).slots()
  claim if result is some(turn) { turn.slot < @slots() } else { @is_empty() }

  if @round.next_small_write(waiting) is some(slot) { return Turn { slot } }

  // A flow's status can't wait with its bytes, since the other direction's window depends on it.
  if @passed_over.take() is some(slot) and waiting(slot) is not none and has_status(slot) {
    return Turn { slot, is_status_only: true }
  }

  owner = try @round.next_owner(waiting)
  if not owner.has_large_packet() or @share.marked.is_empty() { return Turn { slot: owner.slot } }
  Turn { slot: @choose_sender(owner, now, rate, waiting) }
}

// Who sends in the turn of a large packet, while some flow is marked.
fn Turns.choose_sender(
  edit self,
  owner: Owner,
  now: MonotonicTime,
  rate: Rate,
  waiting: fn(Slot) -> Size?,
) -> Slot {
  proved require owner.slot < @slots()
  claim @slots() == (old self).slots() and result < @slots()

  if @messages.next(now, rate, waiting) is some((sender, size)) {
    if @is_marked(sender) { @share.repay(size) }
    @passed_over = owner.slot
    return sender
  }

  if @is_marked(owner.slot) {
    @share.repay(owner.size)
    return owner.slot
  }

  rival = @share.find_urgent(waiting) else return @share.give_spare_turn(owner, waiting)
  @passed_over = owner.slot
  is_owner_messaging = @messages.is_messaging[owner.slot]
  is_beside_messages = @messages.are_taking_share(now)
  @share.give_contested_turn(owner, rival, is_owner_messaging, is_beside_messages, waiting)
}
